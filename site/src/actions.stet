// The way from a click or a key to the review, and what each does about a number that's typed on an
// edit's card. Only Escape drops that number. Everything here applies it first.
import unicode
import widgets/toasts
import ./drafts
import ./formats/wording
import ./looking
import ./rules/measure { Measure }
import ./rules/review { Objection, Verdict }
import ./session
import ./typing { Reason, Typed }

pub type Action =
  | decide(positions: List<Size>, verdict: Verdict)
  | toggle_lock(chest: Text, item: Text, measure: Measure)
  | undo
  | redo

// A refused number mustn't be followed by a verdict, and an undo or a redo can bring one back.
table is_stopped_by_refused_number(wanted: Action) -> Bool {
  :decide(_, _)         => true
  :undo or :redo        => true
  :toggle_lock(_, _, _) => false
}

pub fn perform(wanted: Action) {
  // No verdict is given while a number is typed, or by the click that has one refused.
  claim before session.decide(_, _) { apply_typed() returned none }

  refused = apply_typed()
  if refused is none or not is_stopped_by_refused_number(wanted) { carry_out(wanted) }

  // This comes last, since any later change to the review clears the reason.
  if refused is some(reason) { typing.show(reason) }
}

pub fn enter_number() {
  if apply_typed() is some(reason) { typing.show(reason) }
}

// Typing on one card applies what was typed on another.
pub fn type_number(position: Size, text: Str) {
  if typing.text_at(position) is none { enter_number() }
  typing.set(position, text)
}

// Any other control does its own work whatever is typed, and the number follows. Waiting lets the
// click that left the field land first. A new number can move the button from under the pointer,
// and a refused one has to be there to stop that click's verdict.
task apply_once_left {
  run while typing.is_left_behind

  await sleep(0s)
  reason = apply_typed() else return
  typing.show(reason)
  if looking.screen != :review { toasts.show(reason.text, kind: :error, duration: 10s) }
}

// Returns the reason if a number was typed and is refused.
fn apply_typed() -> Reason? {
  typed = try typing.hand_over()
  text = unicode.trim(typed.text)
  number = text.to_int() else return reason_for(typed, text, :out_of_range)
  drafts.renumber(typed.position, number) catch objected {
    return reason_for(typed, text, objected)
  }

  none
}

fn reason_for(typed: Typed, text: Str, objected: Objection) -> Reason {
  Reason { position: typed.position, text: wording.objection(typed.one, text, objected) }
}

fn carry_out(wanted: Action) {
  match wanted {
    :decide(positions, verdict) => session.decide(positions, verdict)
    :toggle_lock(chest, item, measure) => session.toggle_lock(chest, item, measure)
    :undo => in_sight(() => session.step_back())
    :redo => in_sight(() => session.step_forward())
  }
}

// The Paste screen has no verdicts or locks, so a step there could lose one without anyone seeing.
fn in_sight(step: fn()) {
  (was, pasted) = (copy session.snapshot, copy drafts.typed)
  step()
  if looking.screen == :paste and drafts.typed == pasted and session.snapshot != was {
    looking.go_to(:review)
  }
}
