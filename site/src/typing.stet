// The number that's being typed on an edit's card. Enter or leaving the field applies it, and a
// button that changes the review applies it first.
import browser
import unicode
import widgets/toasts
import ./drafts
import ./formats/saved { Saved }
import ./formats/wording
import ./looking
import ./rules/edits { Edit }
import ./rules/measure { Measure }
import ./rules/review { Objection, Verdict }
import ./session

// What a card shows besides its edit, for as long as that edit is at that position.
data OnCard { position: Size, one: Edit, text: Text }

var typed: OnCard? = none
var has_left = false
var is_pointer_down = false

// Why the last number was refused, and the review as that keystroke or click left it.
var objection: OnCard? = none
var objected_at: Saved? = none

pub fn text_at(position: Size) -> Text? { shown_at(@typed, position) }
pub fn objection_at(position: Size) -> Text? { shown_at(@objection, position) }

fn shown_at(note: OnCard?, position: Size) -> Text? {
  if note is some(it) and it.position == position { it.text } else { none }
}

fn has_its_edit(note: OnCard?) -> Bool {
  note is some(it) and session.current.edits.get(it.position) == it.one
}

// Another tab may put a different edit on the card while someone is typing.
task forget_stale {
  restart on session.snapshot

  if not has_its_edit(@typed) { @typed = none }
  if not has_its_edit(@objection) or @objected_at != session.snapshot { @objection = none }
}

// The list of edits scrolls, and the field may be at its edge.
task show_objection {
  run while @objection is not none
  restart on @objection

  await next_draw()
  Window.scroll_into_view("objection")
}

task follow_pointer {
  loop {
    await Window.wait_for(["pointerdown"])
    @is_pointer_down = true
    await Window.wait_for(["pointerup", "pointercancel", "contextmenu"])
    @is_pointer_down = false
  }
}

// This lets the click that left the field land first. A new number can move the button from under
// the pointer, and a refused one has to be there to stop that click's verdict.
task apply_once_left {
  run while @typed is not none and @has_left and not @is_pointer_down

  await sleep(0s)
  if not apply() and looking.screen != :review and @objection is some(reason) {
    toasts.show(reason.text, kind: :error, duration: 10s)
  }
}

pub fn set(position: Size, text: Str) {
  if text_at(position) is none { _ = apply() }
  @typed = OnCard { position, one: session.current.edits[position], text }
  @has_left = false
}

// Going to another window doesn't count, since the number may be half typed.
pub fn leave() {
  if document.has_focus() { @has_left = true }
}

pub fn drop() { (@typed, @objection) = (none, none) }

// Returns false if a number was typed and is refused.
pub fn apply() -> Bool {
  entered = copy @typed else return true
  drop()
  text = unicode.trim(entered.text)
  wanted = text.to_int() else return refuse(entered, text, :out_of_range)
  drafts.renumber(entered.position, wanted) catch objected {
    return refuse(entered, text, objected)
  }

  true
}

fn refuse(entered: OnCard, text: Str, objected: Objection) -> Bool {
  @objection = OnCard { ..entered, text: wording.objection(entered.one, text, objected) }
  @objected_at = session.snapshot
  false
}

pub fn decide(positions: [Size], verdict: Verdict) {
  // No verdict is given while a number is typed, or by the click that has one refused.
  claim before session.decide(_, _) { apply() returned true }

  if apply() { session.decide(positions, verdict) }
}

// A lock goes ahead after a refused number, and leaves the reason on the card.
pub fn toggle_lock(chest: Str, item: Str, measure: Measure) {
  is_refused = not apply()
  session.toggle_lock(chest, item, measure)
  if is_refused { @objected_at = session.snapshot }
}
