import ./helpers { loot_of }

const box = Roll { chest: "Box" }

test "a table's chance adds up over the ways to it, however the tables are listed" {
  version = loot_of(
    "Box: 1 @Rare, 1 @Gear, 0 @Off; Rare: 1 @Pets; Gear: 1 @Rare, 3 Hat; Pets: 1 Cat; Off: 1 Egg"
  )
  expect chances(version, box).map((name, chance) => "{name} {chance.text()}")
    == ["Box 1", "Rare 5/8", "Gear 1/2", "Pets 5/8"]
  expect tables_crossed(version, [box]) == ["Box", "Rare", "Gear", "Pets"]
  expect tables_toward(version, "Box", "Hat") == ["Box", "Gear"]
}

test "a roll that a version doesn't have reaches nothing" {
  version = loot_of("Box: 1 Coin; Rare: 1 Egg")
  missing = Roll { chest: "Box", always: :table("Rare") }
  expect chances(version, missing).is_empty() and tables_crossed(version, [missing]).is_empty()
}
