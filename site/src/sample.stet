// The tables that the page opens with.
import ./formats/notation { Sources }

const live_text: Str = embed "sample/live.txt"
const proposed_text: Str = embed "sample/proposed.txt"

pub const sources = Sources { live: live_text, proposed: proposed_text }
