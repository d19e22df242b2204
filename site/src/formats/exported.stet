// The merged tables as a file to take away.
import ../rules/edits
import ../rules/review { Review }
import ./notation { Notation, Sources }
import ./patch
import ./plain

// `before` is what the file is compared with.
pub data Exported { before: Text, text: Text, leaves_out_comments: Bool = false }

// `sources` are what the review was read from.
pub fn Exported.new(sources: Sources, current: Review, chosen: Notation) -> Exported {
  (live, merged) = (current.live.tables, current.merged.tables)
  if chosen == :json or Notation.used_in(sources.live) == :json {
    return Exported {
      before: chosen.write(live),
      text: chosen.write(merged),
      leaves_out_comments: has_comments(sources.live) or has_comments(sources.proposed),
    }
  }

  proposed = match Notation.used_in(sources.proposed) {
    :text => sources.proposed
    :json => plain.write(merged)
  }

  text = patch.write(sources.live, proposed, edits.between(live, merged))
  Exported { before: sources.live, text }
}

fn has_comments(text: Str) -> Bool { Notation.used_in(text) == :text and plain.has_comments(text) }
