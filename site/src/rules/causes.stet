// Finds the edits to name for an item: those that can change its chance in a chest, or its average.
//
// That's more than have a share in blame.stet. If one edit adds a sword to a table and another
// makes that table likelier, the first has the whole share, but the sword's chance depends on both.
import ./diff { Diff }
import ./edits { Edit }
import ./fraction
import ./loot { Loot }
import ./measure { Measure }
import ./proofs/versions { have_same_odds }
import ./review { Verdict, is_merge }
import ./tables { Aspect, Roll, Target, count_in, setting_in, weight_in }

part proofs/causes

pub type Causes {
  pub readonly diff: read Diff,
  pub readonly chest: Str,
  rolls: List<Roll>,
  reached: Set<Text>,
}
  claim are_all_rolls(@rolls, @diff, @chest) and has_all_reached(@reached, @diff, @chest)

// Whatever is decided about the other edits, the item keeps its live odds if none of the named
// ones is accepted, and has its proposed odds if they all are.
pub spec fn are_all_causes(
  named: [Size],
  diff: Diff,
  chest: Str,
  item: Str,
  measure: Measure,
) -> Bool {
  opaque

  every merged: Loot {
    every verdicts: List<Verdict> {
      if is_merge(merged.tables, diff.before.tables, diff.after.tables, diff.edits, verdicts) {
        is_settled_by(named, verdicts, merged, diff, chest, item, measure)
      }
    }
  }
}

spec fn is_settled_by(
  named: [Size],
  verdicts: [Verdict],
  merged: Loot,
  diff: Diff,
  chest: Str,
  item: Str,
  measure: Measure,
) -> Bool {
  has_none = every at in named { verdicts.get(at) != :accepted }
  has_all = every at in named { verdicts.get(at) == :accepted }
  (if has_none { have_same_odds(measure, diff.before, merged, chest, item) })
    and if has_all { have_same_odds(measure, diff.after, merged, chest, item) }
}

pub fn Causes.new(diff: Diff, chest: Str) -> Causes {
  rolls = loot.kinds_in_either(diff.before, diff.after, chest)
  Causes { diff, chest, rolls, reached: reached_from(diff, chest, rolls) }
}

// Returns the positions of the edits.
pub fn Causes.behind(self, item: Str, measure: Measure) -> List<Size> {
  claim are_all_causes(result, @diff, @chest, item, measure)

  // Every shift is traced to at least one edit.
  claim if result.is_empty() {
    have_same_odds(measure, @diff.before, @diff.after, @chest, item)
  }

  var found = List<Size>()
  for position, one in @diff.edits {
    if @moves(@diff.full_before, one, item, measure)
        or @moves(@diff.full_after, one, item, measure) {
      found.push(position)
    }
  }

  proof names_are_enough(self, found, item, measure)
  found
}

// Whether the edit can change what some kind of roll gives of the item, if its own table and those
// inside it are otherwise as in this version.
fn Causes.moves(self, version: Loot, one: Edit, item: Str, measure: Measure) -> Bool {
  claim result == @can_move(version, one, item, measure)

  if one.change is :entry(target, from, to) {
    (from else 0) != (to else 0)
      and @reached.has(one.table)
      and not version.is_neutral(one.table, target, item)
  } else {
    @rolls.any(roll => one.recounts(roll) and @does_count_matter(version, roll, item, measure))
  }
}

// An item gains nothing from a roll that never gives it, and its chance only needs one that always
// does.
fn Causes.does_count_matter(self, version: Loot, roll: Roll, item: Str, measure: Measure) -> Bool {
  claim result == @can_count_matter(version, roll, item, measure)

  (was, now) = (@diff.before.count(roll), @diff.after.count(roll))
  chance = version.chance_through(roll.source(), item)
  proof fraction.compares_as(
    chance,
    version.held(roll.source(), item),
    version.tickets(roll.source()),
    fraction.one,
    1,
    1,
  )
  was != now
    and not chance.is_zero()
    and (measure == :average or chance != fraction.one or min(was, now) == 0)
}

// The tables that the chest's rolls can get to, by entries that have weight in either version.
fn reached_from(diff: Diff, chest: Str, rolls: [Roll]) -> Set<Text> {
  proved require are_all_rolls(rolls, diff, chest)
  claim has_all_reached(result, diff, chest)

  var reached = Set<Text>(), waiting = List<Text>()
  for at, roll in rolls {
    invariant every done in rolls[..at] {
      if is_made_in(diff, done) and done.source() is :table(start) { waiting.has(start) }
    }

    is_made = diff.before.count(roll) > 0 or diff.after.count(roll) > 0
    if is_made and roll.source() is :table(name) { waiting.push(name) }
  }

  while waiting.pop() is some(name) {
    invariant every roll in rolls {
      if is_made_in(diff, roll) and roll.source() is :table(start) {
        reached.has(start) or waiting.has(start)
      }
    }

    invariant every outer in reached {
      every inner: Text {
        if can_roll_on(diff, outer, inner) { reached.has(inner) or waiting.has(inner) }
      }
    }

    if reached.has(name) { continue }
    reached.add(name)
    waiting.append(rolled_on(diff.before, name) + rolled_on(diff.after, name))
  }

  reached
}

fn rolled_on(version: Loot, name: Str) -> List<Text> {
  claim every inner: Text {
    result.has(inner) == (weight_in(version.tables, name, :table(inner)) > 0)
  }

  table = version.tables.get(name) else return []
  table.inner_tables().filter(inner => table.weight_of(:table(inner)) > 0)
}
