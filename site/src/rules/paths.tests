import ./helpers { Stroke, loot_of, sketch, sketched_items, table_of, tables_of }

fn described(found: [DropPath]) -> List<Text> {
  found.map(path => "{path.text()}: {path.before.text()} to {path.after.text()}")
}

test "only the path through the edited table is responsible" {
  before = loot_of("Box: 1 @Gear, 3 @Pets; Gear: 1 Egg, 1 Hat; Pets: 1 Egg, 2 Cat")
  after = loot_of("Box: 1 @Gear, 3 @Pets; Gear: 1 Egg, 1 Hat, 2 Sword; Pets: 1 Egg, 2 Cat")
  expect described(responsible(before, after, "Box", "Egg")) == ["Box → Gear → Egg: 1/8 to 1/16"]
  expect described(all(before, after, "Box", "Egg"))
    == ["Box → Pets → Egg: 1/4 to 1/4", "Box → Gear → Egg: 1/8 to 1/16"]
}

test "every path is responsible when the rolls change" {
  (before, after) = (loot_of("Box: 1 Egg, 1 Hat"), loot_of("Box: 1 Egg, 1 Hat", rolls: 2))
  expect described(responsible(before, after, "Box", "Egg")) == ["Box → Egg: 1/2 to 1/2"]
}

test "a search of a trillion paths stops at the limit" {
  var made = tables_of("Box: 1 @A0, 1 @B0; A40: 1 Egg; B40: 1 Egg")
  for at in 0..40 {
    for side in ["A", "B"] { made["{side}{at}"] = table_of("1 @A{at + 1}, 1 @B{at + 1}") }
  }

  expect all(Loot(made), Loot(made), "Box", "Egg").size == 8
}

test "the paths add up to the chance, and to its change" (a: List<Stroke>, b: List<Stroke>) {
  (before, after) = (Loot(sketch(a)), Loot(sketch(b, is_reversed: true)))
  for item in sketched_items {
    (was, now) = (before.chance_per_roll("T0", item), after.chance_per_roll("T0", item))
    listed = all(before, after, "T0", item)
    if listed.size < max_paths {
      expect fraction.sum(listed.map(path => path.before)) == was
      expect fraction.sum(listed.map(path => path.after)) == now
    }

    changed = responsible(before, after, "T0", item)
    if changed.size < max_paths {
      expect fraction.sum(changed.map(path => path.after.minus(path.before))) == now.minus(was)
    }
  }
}

test "paths that cancel out don't crowd out the one that's responsible" {
  eggs = "1 @W, 1 @X, 1 @Y, 1 @Z"
  pools = "A: {eggs}; B: {eggs}; W: 1 Egg; X: 1 Egg; Y: 1 Egg; Z: 1 Egg"
  before = loot_of("Box: 5 @A, 5 @B, 1 @Gear; Gear: 1 Egg; {pools}")
  after = loot_of("Box: 8 @A, 2 @B, 1 @Gear; Gear: 1 Egg, 1 Sword; {pools}")
  expect described(responsible(before, after, "Box", "Egg")).has("Box → Gear → Egg: 1/11 to 1/22")
}
