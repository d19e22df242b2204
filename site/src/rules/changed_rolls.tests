import ./helpers { loot_of }

// Each kind of roll, as its counts and the positions of the edits that it shows.
fn described(before: Loot, after: Loot) -> List<Text> {
  all = edits.between(before.tables, after.tables)
  find(before, after, "Box", "Egg", Set.of(all.map(one => one.table)).keys()).map(changed => {
    blamed = all.filter(one => changed.blames(one)).map(one => "{all.find(one) else -1}")
    listed = changed.listed
    "{listed.roll.source().name()} {listed.before} to {listed.after}: {blamed.join(" ")}"
  })
}

test "each kind of roll has its own edits" {
  before = loot_of("Box: always 1 @Rare, always 1 Key, 1 Egg, 1 Coin; Rare: 1 Egg, 1 Hat")
  after = loot_of("Box: always 2 @Rare, always 2 Key, 1 Egg, 2 Coin; Rare: 1 Egg, 2 Hat", rolls: 2)
  expect described(before, after) == ["Box 1 to 2: 0 3", "Rare 1 to 2: 1 4"]
}

test "a table that no changed roll reaches still has its edits shown" {
  before = loot_of("Box: always 1 @Rare, 1 Egg, 1 Coin; Rare: 1 Egg; Far: 1 Egg")
  after = loot_of("Box: always 2 @Rare, 1 Egg, 2 Coin; Rare: 1 Egg; Far: 1 Egg, 1 Hat")
  expect described(before, after) == ["Box 1 to 1: 1 2", "Rare 1 to 2: 0 2"]
}

test "a removed chest's one edit is shown under each of its kinds of roll" {
  expect described(loot_of("Box: always 2 Egg, 1 Egg"), loot_of("Bag: 1 Hat"))
    == ["Box 1 to 0: 1", "Egg 2 to 0: 1"]
}

test "each kind of roll has up to eight paths, and its own last line" {
  links = List.filled_by(10, at => "1 @P{at}").join(", ")
  pools = List.filled_by(10, at => "P{at}: 1 Egg").join("; ")
  box = "Box: always 1 @Rare, 1 @Rare, 3 Coin; {pools}; Rare: {links}"
  found = find(loot_of(box), loot_of("{box}, 10 Sword"), "Box", "Egg", ["Rare"])
  expect found.map(changed => "{changed.listed.paths.size} and {changed.rest.text()}")
    == ["8 and -1/40", "8 and -1/10"]
}
