// A summary of a review in Markdown, to go with the merged tables.
import ../rules/comparison
import ../rules/diff { Diff }
import ../rules/review { Review, Verdict }
import ./figures { change, percent }
import ./wording

pub fn write(current: Review) -> Text {
  var text = "# Loot table review\n"
  text.add(section("Accepted", edit_lines(current, :accepted)))
  text.add(section("Rejected", edit_lines(current, :rejected)))
  text.add(section("Undecided, and so left out", edit_lines(current, :undecided)))
  locks = current.locks.map(
    lock => "{lock.item} in {lock.chest}: {lock.chance.text()} ({percent(lock.chance)})"
  )
  text.add(section("Locked odds", locks))
  exported = Diff(current.live, current.merged)
  for chest in current.chests() {
    text.add(section("Chances per {chest}, from live to merged", shift_lines(exported, chest)))
  }

  text
}

fn edit_lines(current: Review, verdict: Verdict) -> List<Text> {
  current.positions_of(verdict).map(at => wording.edit_in_table(current.edits[at]))
}

fn shift_lines(exported: Diff, chest: Str) -> List<Text> {
  shifts = comparison.compare(exported, chest)
  shifts.filter(shift => shift.effect != :unchanged).map(shift => {
    (was, now) = (shift.before, shift.after)
    "{shift.item}: {percent(was)} → {percent(now)} ({change(was, now)}, {shift.effect.label.lower_ascii()})"
  })
}

fn section(title: Str, lines: [Text]) -> Text {
  if lines.is_empty() { return "" }
  "\n## {title}\n\n{lines.map(line => "- {line}\n").join("")}"
}
