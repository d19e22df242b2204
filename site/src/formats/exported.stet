// The merged tables as a file to take away.
import ../rules/edits
import ../rules/review { Review }
import ./notation { Notation, Sources }
import ./patch
import ./plain

// `before` is what the file is compared with.
pub data Exported { before: Text, text: Text }

// `sources` are what the review was read from.
pub fn Exported.new(sources: Sources, current: Review, chosen: Notation) -> Exported {
  (live, merged) = (current.live.tables, current.merged.tables)
  if chosen == :json or Notation.used_in(sources.live) == :json {
    return Exported { before: chosen.write(live), text: chosen.write(merged) }
  }

  proposed = match Notation.used_in(sources.proposed) {
    :text => sources.proposed
    :json => plain.write(merged)
  }

  text = patch.write(sources.live, proposed, edits.between(live, merged))
  Exported { before: sources.live, text }
}
