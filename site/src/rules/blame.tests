import ./causes { Causes }
import ./helpers { Stroke, loot_of, sketch, sketched_items, sketched_tables, table_of, tables_of }

fn shares_of(before: Loot, after: Loot, item: Str, chest: Str = "Box") -> List<Text> {
  found = Blame(Diff(before, after), chest).shares(item)
  found.map(share => "{share.position}: {share.amount.text()}")
}

test "a new sword takes from its neighbors, and from nothing else" {
  before = loot_of("Box: 1 @Gear, 1 Coin; Gear: 1 Egg, 3 Hat")
  after = loot_of("Box: 1 @Gear, 1 Coin; Gear: 1 Egg, 3 Hat, 1 Sword")
  expect shares_of(before, after, "Sword") == ["0: 1/10"]
  expect shares_of(before, after, "Egg") == ["0: -1/40"]
  expect shares_of(before, after, "Hat") == ["0: -3/40"]
  expect shares_of(before, after, "Coin").is_empty()
}

test "edits that cancel out each have a share" {
  (before, after) = (loot_of("Box: 1 Egg, 9 Coin"), loot_of("Box: 1 Egg, 7 Coin, 2 Sword"))
  expect shares_of(before, after, "Egg") == ["0: 1/50", "1: -1/50"]
}

test "an extra roll has a share of its own" {
  (before, after) =
    (loot_of("Box: 1 Egg, 1 Coin", rolls: 2), loot_of("Box: 1 Egg, 3 Coin", rolls: 3))

  // The coins take it from 3/4 to 7/16, and the third roll from there to 37/64.
  expect shares_of(before, after, "Egg") == ["0: 9/64", "1: -5/16"]
}

test "a new chest answers for all of its own odds" {
  (before, after) = (loot_of("Box: 1 Egg, 1 Coin"), loot_of("New: 1 @Box; Box: 1 Egg, 3 Coin"))
  expect shares_of(before, after, "Egg", chest: "New") == ["0: 1/4"]
  expect shares_of(before, after, "Egg") == ["1: -1/2"]
}

test "a new table can roll on one that used to nest to the limit" {
  var deep = tables_of("Box: 1 @T2; T50: 1 Egg")
  for at in 2..50 { deep["T{at}"] = table_of("1 @T{at + 1}") }
  expect shares_of(Loot(deep), loot_of("New: 1 @Box; Box: 1 Egg"), "Egg", chest: "New") == ["0: 1"]
}

test "the shares add up to the whole shift" (a: List<Stroke>, b: List<Stroke>, is_related: Bool) {
  before = Loot(sketch(a))
  after = Loot(if is_related { sketch(a + b) } else { sketch(b, is_reversed: true) })
  compared = Diff(before, after)
  for chest in sketched_tables {
    traced = Blame(compared, chest)
    for item in sketched_items {
      shift = after.chance_per_chest(chest, item).minus(before.chance_per_chest(chest, item))
      expect fraction.sum(traced.shares(item).map(share => share.amount)) == shift
      expect traced.shares(item).all(share => not share.amount.is_zero())
      named = Causes(compared, chest).behind(item)
      expect traced.shares(item).all(share => named.has(share.position))
    }
  }
}
