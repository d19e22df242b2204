// The review that's in progress, and the ways to change it.
import ./formats/plain
import ./rules/review { Review }
import ./sample

const sample_review = Review(plain.read(sample.live_text), plain.read(sample.proposed_text))

pub var current = sample_review
