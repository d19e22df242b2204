// The merged tables as a file to take away.
import ../rules/review { Review }
import ./notation { Notation, Sources }

// `before` is what the file is compared with.
pub data Exported { before: Text, text: Text }

pub fn Exported.new(_sources: Sources, current: Review, chosen: Notation) -> Exported {
  Exported { before: chosen.write(current.live.tables), text: chosen.write(current.merged.tables) }
}
