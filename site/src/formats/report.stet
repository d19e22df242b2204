// A summary of a review in Markdown, to go with the merged tables.
import ../rules/comparison { Shift }
import ../rules/diff { Diff }
import ../rules/measure { Measure }
import ../rules/review { Lock, Review, Verdict }
import ./figures { Style, average, change, percent }
import ./wording

const marks = ascii_set("\\`*_[]<>~&")
const word_bytes = ascii_set_where(byte => byte is 'a'..='z' | 'A'..='Z' | '0'..='9')

pub fn write(current: Review) -> Text {
  var text = "# Loot table review\n"
  text.add(section("Accepted", edit_lines(current, :accepted)))
  text.add(section("Rejected", edit_lines(current, :rejected)))
  text.add(section("Undecided, and so left out", edit_lines(current, :undecided)))
  text.add(section("Locked odds", current.locks.map(lock_line)))
  exported = Diff(current.live, current.merged)
  for chest in current.chests() {
    shifts = comparison.compare(exported, chest).filter(shift => shift.effect != :unchanged)
    ending = "per {escaped(chest)}, from live to merged"
    text.add(section("Chances {ending}", chance_lines(shifts)))
    text.add(section("Average counts {ending}", average_lines(shifts, exported, chest)))
  }

  text
}

fn edit_lines(current: Review, verdict: Verdict) -> List<Text> {
  current.positions_of(verdict).map(at => escaped(wording.edit_in_table(current.edits[at])))
}

fn lock_line(lock: Lock) -> Text {
  rounded = Style.rounded.write(lock.measure, lock.value)
  "{escaped(lock.item)} in {escaped(lock.chest)}: {wording.locked_at(lock, :exact)} ({rounded})"
}

fn chance_lines(shifts: [Shift]) -> List<Text> {
  shifts.filter(shift => shift.before != shift.after).map(shift => {
    (was, now) = (shift.before, shift.after)
    "{escaped(shift.item)}: {percent(was)} → {percent(now)} ({change(was, now)}, {shift.effect.label.lower_ascii()})"
  })
}

fn average_lines(shifts: [Shift], exported: Diff, chest: Str) -> List<Text> {
  var lines = List<Text>()
  for shift in shifts {
    was = Measure.average.of(exported.before, chest, shift.item)
    now = Measure.average.of(exported.after, chest, shift.item)
    if was == now { continue }
    note = if shift.effect == :count_changed { ", {shift.effect.label.lower_ascii()}" } else { "" }
    lines.push("{escaped(shift.item)}: {average(was)} → {average(now)} ({change(was, now)}{note})")
  }

  lines
}

fn section(title: Str, lines: [Text]) -> Text {
  if lines.is_empty() { return "" }
  "\n## {title}\n\n{lines.map(line => "- {line}\n").join("")}"
}

// Markdown leaves an underscore inside a word alone, so a name such as fire_axe stays readable.
fn escaped(text: Str) -> Text {
  var written = "", start = 0
  for at, byte in text.bytes {
    is_in_word =
      0 < at < text.size - 1 and word_bytes.has(text[at - 1]) and word_bytes.has(text[at + 1])
    if marks.has(byte) and not (byte == '_' and is_in_word) {
      written.add("{text[start..at]}\\")
      start = at
    }
  }

  written + text[start..]
}
