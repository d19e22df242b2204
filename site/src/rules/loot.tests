import ./helpers { Stroke, loot_of, sketch, sketched_items, table_of, tables_of }

test "chances multiply along a path, and add up across paths" {
  loot = loot_of("Box: 3 Coin, 2 @Gear, 1 @Rare; Gear: 4 Hat, 1 @Rare; Rare: 1 Egg, 6 Coin")
  expect loot.chance_per_chest("Box", "Egg").text() == "1/30"
  expect loot.chance_per_chest("Box", "Hat").text() == "4/15"
  expect loot.chance_per_chest("Box", "Coin").text() == "7/10"
}

test "a chest with several rolls gives the chance of at least one" {
  loot = loot_of("Box: 1 Egg, 3 Coin", rolls: 3)
  expect loot.chance_per_roll("Box", "Egg").text() == "1/4"
  expect loot.chance_per_chest("Box", "Egg").text() == "37/64"
}

test "an entry that rolls on a chest rolls on it once" {
  loot = loot_of("Box: 1 Egg, 3 Coin; Crate: 1 @Box, 1 Hat", rolls: 3)
  expect loot.chance_per_roll("Crate", "Egg").text() == "1/8"
}

expect loot_of("Box: 1 @Gear; Gear: 1 Hat").chance_per_chest("Gear", "Hat") == fraction.zero

expect loot_of("Box: 1 Coin, 1 @Box") fails Fault.cycle(["Box", "Box"])

expect loot_of("Box: 1 @A; A: 1 @B; B: 1 @Ok, 1 @C; C: 1 @A; Ok: 1 Hat") fails Fault.cycle([
  "A", "B", "C", "A",
])

test "a cycle is rejected even if it's switched off or out of reach" {
  expect loot_of("Box: 1 Coin, 0 @Box") fails Fault.cycle(["Box", "Box"])
  expect loot_of("Box: 1 Coin; A: 1 @B; B: 1 @A") fails Fault.cycle(["A", "B", "A"])
}

expect loot_of("Box: 1 @Gear") fails Fault.missing_table("Box", "Gear")
expect loot_of("Box: 0 Coin") fails Fault.no_weight("Box")
expect Loot(Tables()) fails Fault.no_chest

fn chain(length: Int) -> Tables {
  var made = tables_of("T1: 1 Coin, 9 @T2")
  for at in 2..length { made["T{at}"] = table_of("9 Coin, 1 @T{at + 1}") }
  made["T{length}"] = table_of("1 Egg")
  made
}

test "tables can nest up to the limit, and stay exact" {
  expect Loot(chain(50)).chance_per_chest("T1", "Egg").text() == "9/1{"0".repeat(49)}"
  expect Loot(chain(51)) fails Fault.too_deep("T1")
}

test "always lines count for depth, even in a chest that's inside another" {
  var made = chain(50)
  made["T50"] = table_of("always 1 @Last, 1 Egg", rolls: 1)
  made["Last"] = table_of("1 Hat")
  expect Loot(made) fails Fault.too_deep("T1")
}

// The slow, plain model, which follows every path.
fn walked_chance(made: Tables, name: Str, item: Str) -> Fraction {
  var sum = fraction.zero
  for target, weight in made[name].entries {
    picked = Fraction.of(weight, made[name].total_weight())
    match target {
      :item(found) => if found == item { sum = sum.plus(picked) }
      :table(inner) => sum = sum.plus(picked.times(walked_chance(made, inner, item)))
    }
  }

  sum
}

test "chances match a walk of every path, and add up to one" (strokes: List<Stroke>) {
  made = sketch(strokes)
  loot = Loot(made)
  for name, _ in made {
    for item in sketched_items {
      chance = walked_chance(made, name, item)
      expect loot.chance_per_roll(name, item) == chance
      expect loot.items(name).has(item) == not chance.is_zero()
    }

    expect fraction.sum(loot.items(name).map(item => loot.chance_per_roll(name, item)))
      == fraction.one
  }
}

test "sound tables are let in, whatever their order" (strokes: List<Stroke>) {
  made = sketch(strokes)
  (forward, backward) =
    (Loot(made), Loot(Map.of(made.keys().reversed(), name => (name, made[name]))))
  for item in sketched_items {
    expect backward.chance_per_chest("T0", item) == forward.chance_per_chest("T0", item)
  }
}
