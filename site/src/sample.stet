// The tables that the page opens with.
pub const live_text: Str = embed "sample/live.txt"
pub const proposed_text: Str = embed "sample/proposed.txt"
