// Finds the edits to name for an item: those that can change its chance in a chest.
//
// That's more than have a share in blame.stet. If one edit adds a sword to a table and another
// makes that table likelier, the first has the whole share, but the sword's chance depends on both.
import ./diff { Diff }
import ./edits { Edit }
import ./fraction
import ./loot { Loot }
import ./proofs/versions { have_same_odds }
import ./review { Verdict, is_merge }
import ./tables { Aspect, Target, rolls_in, setting_in, weight_in }

part proofs/causes

pub type Causes { pub readonly diff: read Diff, pub readonly chest: Str, reached: Set<Text> }
  claim has_all_reached(@reached, @diff, @chest)

// Whatever is decided about the other edits, the item keeps its live odds if none of the named
// ones is accepted, and has its proposed odds if they all are.
pub spec fn are_all_causes(named: [Size], diff: Diff, chest: Str, item: Str) -> Bool {
  opaque

  every merged: Loot {
    every verdicts: List<Verdict> {
      if is_merge(merged.tables, diff.before.tables, diff.after.tables, diff.edits, verdicts) {
        is_settled_by(named, verdicts, merged, diff, chest, item)
      }
    }
  }
}

spec fn is_settled_by(
  named: [Size],
  verdicts: [Verdict],
  merged: Loot,
  diff: Diff,
  chest: Str,
  item: Str,
) -> Bool {
  has_none = every at in named { verdicts.get(at) != :accepted }
  has_all = every at in named { verdicts.get(at) == :accepted }
  (if has_none { have_same_odds(diff.before, merged, chest, item) })
    and if has_all { have_same_odds(diff.after, merged, chest, item) }
}

pub fn Causes.new(diff: Diff, chest: Str) -> Causes {
  Causes { diff, chest, reached: reached_from(diff, chest) }
}

// Returns the positions of the edits.
pub fn Causes.behind(self, item: Str) -> List<Size> {
  claim are_all_causes(result, @diff, @chest, item)

  // Every shift is traced to at least one edit.
  claim if result.is_empty() { have_same_odds(@diff.before, @diff.after, @chest, item) }

  var found = List<Size>()
  for position, one in @diff.edits {
    if @moves(@diff.full_before, one, item) or @moves(@diff.full_after, one, item) {
      found.push(position)
    }
  }

  proof names_are_enough(self, found, item)
  found
}

// Whether the edit can change the item's chance, if its own table and those inside it are
// otherwise as in this version.
fn Causes.moves(self, version: Loot, one: Edit, item: Str) -> Bool {
  claim result == @can_move(version, one, item)

  if one.change is :entry(target, from, to) {
    (from else 0) != (to else 0)
      and @reached.has(one.table)
      and not version.is_average(one.table, target, item)
  } else {
    one.table == @chest and one.change is not :always(_, _, _) and @do_rolls_matter(version, item)
  }
}

// An item that never drops gains nothing from any roll, and one that always does only needs one.
fn Causes.do_rolls_matter(self, version: Loot, item: Str) -> Bool {
  claim result == @can_rolls_matter(version, item)

  (was, now) = (@diff.before.rolls(@chest), @diff.after.rolls(@chest))
  chance = version.chance_per_roll(@chest, item)
  proof fraction.compares_as(
    chance,
    version.held(:table(@chest), item),
    version.tickets(:table(@chest)),
    fraction.one,
    1,
    1,
  )
  was != now and not chance.is_zero() and (chance != fraction.one or min(was, now) == 0)
}

// The tables that a roll of the chest can get to, by entries that have weight in either version.
fn reached_from(diff: Diff, chest: Str) -> Set<Text> {
  claim has_all_reached(result, diff, chest)

  var reached = Set<Text>(), waiting = List<Text>()
  if diff.before.rolls(chest) > 0 or diff.after.rolls(chest) > 0 { waiting.push(chest) }
  while waiting.pop() is some(name) {
    invariant if is_opened(diff, chest) { reached.has(chest) or waiting.has(chest) }
    invariant every outer in reached {
      every inner: Text {
        if can_roll_on(diff, outer, inner) { reached.has(inner) or waiting.has(inner) }
      }
    }

    if reached.has(name) { continue }
    reached.add(name)
    waiting.append(rolled_on(diff.before, name) + rolled_on(diff.after, name))
  }

  reached
}

fn rolled_on(version: Loot, name: Str) -> List<Text> {
  claim every inner: Text {
    result.has(inner) == (weight_in(version.tables, name, :table(inner)) > 0)
  }

  table = version.tables.get(name) else return []
  table.inner_tables().filter(inner => table.weight_of(:table(inner)) > 0)
}
