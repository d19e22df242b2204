// The review that's in progress, and the ways to change it.
import ./formats/notation { Sources }
import ./formats/plain
import ./rules/companions
import ./rules/review { Refusal, Review, Verdict }
import ./sample

// A decision that didn't go through, and any other edits with which it would.
pub data Refused {
  positions: List<Size>,
  verdict: Verdict,
  refusal: Refusal,
  companions: List<Size>?,
}

fn sample_review() -> Review {
  Review(plain.read(sample.sources.live), plain.read(sample.sources.proposed)) catch _ {
    panic("the sample is valid")
  }
}

pub var sources = sample.sources
pub var current = sample_review()
pub var refused: Refused? = none

pub fn decide(positions: [Size], verdict: Verdict) {
  @current.decide(positions, verdict) catch refusal {
    found = companions.find(@current, positions, verdict)
    @refused = Refused { positions, verdict, refusal, companions: found }
    return
  }

  @refused = none
}

pub fn dismiss_refusal() { @refused = none }

pub fn toggle_lock(chest: Str, item: Str) {
  if @current.is_locked(chest, item) {
    @current.unlock(chest, item)
  } else {
    @current.lock(chest, item)
  }
}

pub fn replace(pasted: Sources, revised: Review) { (@sources, @current) = (pasted, revised) }
