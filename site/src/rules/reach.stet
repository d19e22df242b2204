// The tables that a chest's rolls can pass through. An entry that's switched off leads nowhere.
import ./fraction { Fraction }
import ./loot { Loot }
import ./tables { Roll }

// An entry of one table that rolls on another, with its weight out of its table's total.
data Link { outer: Str, inner: Str, weight: Int, total: Int }

// The tables that any of the rolls can pass through. This is far quicker than finding the chances.
pub fn tables_crossed(version: Loot, rolls: [Roll]) -> List<Text> {
  walk(version, rolls, _ => {})
}

// The tables that one such roll can pass through, each with the chance that it does.
pub fn chances(version: Loot, roll: Roll) -> Map<Text, Fraction> {
  var found = Map.of(starts(version, [roll]), name => (name, fraction.one))
  _ = walk(version, [roll], link => {
    by_link = found[link.outer].times(Fraction.of(link.weight, link.total))
    found[link.inner] = by_link.plus(found.get(link.inner) else fraction.zero)
  })

  found
}

// The tables on the paths that a player can take from the chest to the item.
pub fn tables_toward(version: Loot, chest: Str, item: Str) -> List<Text> {
  tables_crossed(version, version.kinds_of_roll(chest))
    .filter(name => version.odds_of(name).gives(item))
}

// The other chests that this one's rolls can reach, and that give more than one roll when they're
// opened by themselves.
pub fn chests_rolled_once(version: Loot, chest: Str) -> List<Text> {
  tables_crossed(version, version.kinds_of_roll(chest))
    .filter(name => name != chest and version.tables[name].total_rolls() > 1)
}

// Visits each link that the rolls can take, with all of those into a table before any out of it.
// Returns the tables, in the order that they were first reached.
fn walk(version: Loot, rolls: [Roll], visit: fn(Link)) -> List<Text> {
  var reached = Set.of(starts(version, rolls))
  for outer in version.outermost_first() {
    if not reached.has(outer) { continue }
    total = version.tables[outer].total_weight()
    for target, weight in version.tables[outer].entries {
      if target is :table(inner) and weight > 0 {
        reached.add(inner)
        visit(Link { outer, inner, weight, total })
      }
    }
  }

  reached.keys()
}

// The tables that the rolls are made on, leaving out a roll that this version doesn't have.
fn starts(version: Loot, rolls: [Roll]) -> List<Text> {
  rolls.filter_map(roll => if version.count(roll) > 0 and roll.source() is :table(name) {
    some(name)
  } else {
    none
  })
}
