// The number that's being typed on an edit's card, and why the last one was refused. actions.stet
// says when a number is applied.
import browser
import ./formats/saved { Saved }
import ./rules/edits { Edit }
import ./session

// This lasts for as long as that edit is at that position.
pub data Typed { position: Size, one: Edit, text: Text }

// Why a number was refused, for the card at this position.
pub data Reason { position: Size, text: Text }

var typed: Typed? = none
var has_left = false
var is_pointer_down = false

// A reason lasts for as long as the review is as it was when the reason was shown.
var reason: Reason? = none
var shown_with: Saved? = none

// Whether a number is typed in a field that has been left, by a click that's over or by a key.
pub live is_left_behind = @typed is not none and @has_left and not @is_pointer_down

pub fn text_at(position: Size) -> Text? {
  if @typed is some(it) and it.position == position { it.text } else { none }
}

pub fn reason_at(position: Size) -> Text? {
  if @reason is some(it) and it.position == position { it.text } else { none }
}

task forget_stale {
  restart on session.snapshot

  // Another tab may put a different edit on the card while someone is typing.
  if @typed is some(it) and session.current.edits.get(it.position) != it.one { @typed = none }
  if @shown_with != session.snapshot { @reason = none }
}

// The list of edits scrolls, and the field may be at its edge.
task scroll_to_reason {
  run while @reason is not none
  restart on @reason

  await next_draw()
  Window.scroll_into_view("objection")
}

task follow_pointer {
  loop {
    await Window.wait_for(["pointerdown"])
    @is_pointer_down = true
    await Window.wait_for(["pointerup", "pointercancel", "contextmenu"])
    @is_pointer_down = false
  }
}

pub fn set(position: Size, text: Str) {
  @typed = Typed { position, one: session.current.edits[position], text }
  @has_left = false
}

// Going to another window doesn't count, since the number may be half typed.
pub fn leave() {
  if document.has_focus() { @has_left = true }
}

pub fn drop() { (@typed, @reason) = (none, none) }

// Returns what's typed, if anything is, and then puts its field back to the edit's own number.
pub fn hand_over() -> Typed? {
  entered = copy @typed else return none
  drop()
  entered
}

pub fn show(reason: Reason) { (@reason, @shown_with) = (reason, session.snapshot) }
