// Sentences about edits and their effects.
import ../rules/comparison { Shift }
import ../rules/edits { Edit }
import ../rules/loot { Loot }
import ../rules/measure { Measure }
import ../rules/review { Lock, Objection, Verdict }
import ../rules/revision { Revision }
import ../rules/tables { Roll, Table }
import ./builder
import ./figures { Style, change }

// The fault follows this.
pub const broken_merge = "The merged tables wouldn't work."

// People count edits from 1.
pub fn edit_numbers(positions: [Size]) -> Text {
  numbers = listed(positions.map(at => "{at + 1}"))
  if positions.size == 1 { "edit {numbers}" } else { "edits {numbers}" }
}

pub fn edit_title(one: Edit) -> Text {
  match one.change {
    :entry(target, some(from), some(to)) =>
      "{if to > from { "Raise" } else { "Lower" }} {target.label()} from {from} to {to}"
    :entry(target, none, some(to)) => "Add {target.label()} at weight {to}"
    :entry(target, _, none) => "Remove {target.label()}"
    :rolls(some(from), some(to)) => "Change the rolls from {from} to {to}"
    :rolls(none, some(to)) => "Make it a chest with {to.with_noun("roll", "rolls")}"
    :rolls(_, none) => "Stop it being a chest"
    :always(target, some(from), some(to)) =>
      "{if to > from { "Raise" } else { "Lower" }} always {target.label()} from {from} to {to}"
    :always(target, none, some(to)) => "Add always {to} {target.label()}"
    :always(target, _, none) => "Remove always {target.label()}"
    :add_table(table) => "Add this {kind_of(table)}: {lines_of(table).join(", ")}"
    :remove_table(table) => "Remove this {kind_of(table)}"
  }
}

pub fn edit_in_table(one: Edit) -> Text { "{one.table}: {edit_title(one)}" }

fn kind_of(table: Table) -> Text {
  if table.rolls is some(rolls) { "chest with {rolls.with_noun("roll", "rolls")}" } else { "table" }
}

fn lines_of(table: Table) -> List<Text> {
  table.always.map((target, count) => "always {count} {target.label()}")
    + table.entries.map((target, weight) => "{weight} {target.label()}")
}

pub fn headline(shifts: [Shift]) -> Text {
  match shifts.count(shift => shift.effect == :side_effect) {
    0 if shifts.all(shift => shift.effect == :unchanged) => "No odds changed"
    0 if shifts.all(shift => shift.before == shift.after) => "Only average counts changed"
    0 if shifts.any(shift => shift.effect == :count_changed) =>
      "Only edited items and average counts changed"
    0 => "Only edited items changed"
    count => "{count.with_noun("item", "items")} changed without being edited"
  }
}

// Follows a chest's name. A version that doesn't have the chest gives it no rolls.
pub fn rolls(live: Size, proposed: Size) -> Text {
  match (live, proposed) {
    (0, _) => "is a new chest, with {proposed.with_noun("roll", "rolls")}"
    (_, 0) => "is no longer a chest in the proposal"
    _ if live == proposed => "has {live.with_noun("roll", "rolls")}"
    else => "goes from {live.with_noun("roll", "rolls")} to {proposed}"
  }
}

pub fn roll_name(roll: Roll) -> Text {
  match roll.always {
    none => "The chest's own rolls"
    some(:table(name)) => "Guaranteed rolls on {name}"
    some(:item(name)) => "Guaranteed {name}"
  }
}

pub fn count_change(before: Size, after: Size) -> Text {
  if before == after { "{before}" } else { "{before} → {after}" }
}

// `chests` says whether each has always lines. The others have several rolls.
pub fn inner_chests(chests: Map<Text, Bool>) -> Text {
  plain = chests.keys().filter(name => not chests[name])
  promising = chests.keys().filter(name => chests[name])
  var sentences = List<Text>()
  if not plain.is_empty() { sentences.push(rolled_once(plain)) }
  if not promising.is_empty() { sentences.push(without_always(promising)) }
  sentences.join(" ")
}

fn without_always(chests: [Text]) -> Text {
  if chests.size == 1 {
    "{chests[0]} is rolled once here, without its always lines."
  } else {
    "{listed(chests)} are each rolled once here, without their always lines."
  }
}

fn rolled_once(chests: [Text]) -> Text {
  if chests.size == 1 {
    "{chests[0]} is rolled once here, though it has several rolls when it's opened by itself."
  } else {
    "{listed(chests)} are each rolled once here, though they have several rolls when they're opened by themselves."
  }
}

// What a lock is on.
pub fn locked(item: Str, measure: Measure) -> Text {
  if measure == :average { "the average of {item}" } else { item }
}

// What a lock holds, in words that tell an average from a chance.
pub fn locked_at(lock: Lock, style: Style) -> Text {
  figure = style.write(lock.measure, lock.value)
  if lock.measure == :average { "an average of {figure}" } else { figure }
}

pub table measure_title(measure: Measure) -> Str {
  :chance  => "Chance of at least one per chest"
  :average => "Average count per chest"
}

pub table verb(verdict: Verdict) -> Str {
  :accepted  => "Accept"
  :rejected  => "Reject"
  :undecided => "Take back"
}

// Why the edit can't have the number that was typed.
pub fn objection(one: Edit, typed: Str, objected: Objection) -> Text {
  reason = match objected {
    :out_of_range => if one.change is :entry(target, _, _) {
      builder.weight_rule(target)
    } else {
      builder.count_rule()
    }
    :live_number => "That's the live number. To keep it, reject the edit."
    :invalid_proposal(fault) => fault.text()
    :refused(:invalid(fault)) => "{broken_merge} {fault.text()}"
    :refused(:locked(_)) => "The edit is accepted, so that would change locked odds."
  }

  "{if typed.is_empty() { "An empty field" } else { "“{typed}”" }} is refused. {reason}"
}

pub fn tally(verdicts: [Verdict]) -> Text {
  [Verdict.accepted, :rejected, :undecided]
    .map(kind => "{verdicts.count(it => it == kind)} {kind.name}")
    .join(", ")
}

// Returns none if nothing would be lost.
pub fn losses(revised: Revision) -> Text? {
  claim (result is none) == (revised.lost_locks.is_empty() and revised.lost_verdicts <= 0)

  var lost =
    revised.lost_locks.map(lock => "the lock on {locked(lock.item, lock.measure)} in {lock.chest}")
  if revised.lost_verdicts > 0 {
    lost.insert(0, revised.lost_verdicts.with_noun("verdict", "verdicts"))
  }

  if lost.is_empty() { return none }
  moves = revised.lost_locks.map(lock => move_of(lock, revised.review.merged))
  (["This would lose {listed(lost)}."] + moves).join(" ")
}

// The two figures may round alike, so the change is given too.
fn move_of(lock: Lock, merged: Loot) -> Text {
  value = lock.measure.of(merged, lock.chest, lock.item)
  from = Style.rounded.write(lock.measure, lock.value)
  to = Style.rounded.write(lock.measure, value)
  "In {lock.chest}, {locked(lock.item, lock.measure)} would go from {from} to {to} ({change(lock.value, value)})."
}

// A rough time, rounded up.
pub fn wait(seconds: F64) -> Text {
  if seconds <= 90.0 {
    return "about {((seconds / 10.0).ceil() * 10.0).to_fixed(0)} seconds"
  }

  "about {(seconds / 60.0).ceil().to_fixed(0)} minutes"
}

// Such as "a, b and 7 more".
pub fn some_of(names: [Text]) -> Text {
  if names.size <= 3 { listed(names) } else { "{names[..2].join(", ")} and {names.size - 2} more" }
}

// Such as "a, b and c".
fn listed(names: [Text]) -> Text {
  if names.size < 2 { return names.join("") }
  "{names[..names.size - 1].join(", ")} and {names[names.size - 1]}"
}
