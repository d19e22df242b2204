// Finds the edits to name for an item: those that can change its chance in a chest.
//
// That's more than have a share in blame.stet. If one edit adds a sword to a table and another
// makes that table likelier, the first has the whole share, but the sword's chance depends on both.
import ./diff { Diff }
import ./edits { Edit }
import ./fraction
import ./loot { Loot }

pub type Causes { diff: read Diff, chest: Str, reached: Set<Text> }

pub fn Causes.new(diff: Diff, chest: Str) -> Causes {
  Causes { diff, chest, reached: reached_from(diff, chest) }
}

// Returns the positions of the edits.
pub fn Causes.behind(self, item: Str) -> List<Size> {
  var found = List<Size>()
  for position, one in @diff.edits {
    if @moves(@diff.full_before, one, item) or @moves(@diff.full_after, one, item) {
      found.push(position)
    }
  }

  found
}

// Whether the edit can change the item's chance, if its own table and those inside it are
// otherwise as in this version.
fn Causes.moves(self, version: Loot, one: Edit, item: Str) -> Bool {
  if one.change is :entry(target, from, to) {
    (from else 0) != (to else 0)
      and @reached.has(one.table)
      and not version.is_average(one.table, target, item)
  } else {
    one.table == @chest and @do_rolls_matter(version, item)
  }
}

// An item that never drops gains nothing from any roll, and one that always does only needs one.
fn Causes.do_rolls_matter(self, version: Loot, item: Str) -> Bool {
  (was, now) = (@diff.before.rolls(@chest), @diff.after.rolls(@chest))
  chance = version.chance_per_roll(@chest, item)
  was != now and not chance.is_zero() and (chance != fraction.one or min(was, now) == 0)
}

// The tables that a roll of the chest can get to, by entries that have weight in either version.
fn reached_from(diff: Diff, chest: Str) -> Set<Text> {
  var reached = Set<Text>(), waiting = List<Text>()
  if diff.before.rolls(chest) > 0 or diff.after.rolls(chest) > 0 { waiting.push(chest) }
  while waiting.pop() is some(name) {
    if reached.has(name) { continue }
    reached.add(name)
    waiting.append(rolled_on(diff.before, name) + rolled_on(diff.after, name))
  }

  reached
}

fn rolled_on(version: Loot, name: Str) -> List<Text> {
  table = version.tables.get(name) else return []
  table.inner_tables().filter(inner => table.weight_of(:table(inner)) > 0)
}
