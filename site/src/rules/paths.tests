import ./helpers { Stroke, loot_of, route, sketch, sketched_items, table_of, tables_of }
import ./reach

const box = Roll { chest: "Box" }

fn described(found: [DropPath]) -> List<Text> {
  found.map(path => "{route(path)}: {path.before.text()} to {path.after.text()}")
}

test "only the path through the edited table is responsible" {
  before = loot_of("Box: 1 @Gear, 3 @Pets; Gear: 1 Egg, 1 Hat; Pets: 1 Egg, 2 Cat")
  after = loot_of("Box: 1 @Gear, 3 @Pets; Gear: 1 Egg, 1 Hat, 2 Sword; Pets: 1 Egg, 2 Cat")
  expect described(responsible(before, after, box, "Egg")) == ["Box → Gear → Egg: 1/8 to 1/16"]
  expect described(all(before, after, box, "Egg"))
    == ["Box → Pets → Egg: 1/4 to 1/4", "Box → Gear → Egg: 1/8 to 1/16"]
}

test "every path is responsible when the rolls change" {
  (before, after) = (loot_of("Box: 1 Egg, 1 Hat"), loot_of("Box: 1 Egg, 1 Hat", rolls: 2))
  expect described(responsible(before, after, box, "Egg")) == ["Box → Egg: 1/2 to 1/2"]
}

fn trillion_paths() -> Tables {
  var made = tables_of("Box: 1 @A0, 1 @B0; A40: 1 Egg; B40: 1 Egg")
  for at in 0..40 {
    for side in ["A", "B"] { made["{side}{at}"] = table_of("1 @A{at + 1}, 1 @B{at + 1}") }
  }

  made
}

test "a search of a trillion paths stops at the limit" {
  made = trillion_paths()
  expect all(Loot(made), Loot(made), box, "Egg").size == 8
}

test "a search through a table ends, though none of its paths has changed" {
  var before = trillion_paths(), after = trillion_paths()
  before["Box"] = table_of("1 @A0, 1 Egg, 2 Hat", rolls: 1)
  after["Box"] = table_of("1 @A0, 2 Egg, 1 Hat", rolls: 1)
  expect described(responsible(Loot(before), Loot(after), box, "Egg", through: before.keys()))
    == ["Box → Egg: 1/4 to 1/2"]
}

test "the paths add up to the chance, and to its change" (a: List<Stroke>, b: List<Stroke>) {
  (before, after) = (Loot(sketch(a)), Loot(sketch(b, is_reversed: true)))
  for roll in loot.kinds_in_either(before, after, "T0") {
    for item in sketched_items {
      (was, now) = (chance_in(before, roll, item), chance_in(after, roll, item))
      listed = all(before, after, roll, item)
      if listed.size < max_paths {
        expect fraction.sum(listed.map(path => path.before)) == was
        expect fraction.sum(listed.map(path => path.after)) == now
      }

      changed = responsible(before, after, roll, item)
      if changed.size < max_paths {
        expect fraction.sum(changed.map(path => path.after.minus(path.before))) == now.minus(was)
      }
    }
  }
}

test "each kind of roll that gives the item has its own paths" {
  rare = "Rare: 9 Hat, 1 Egg"
  before = loot_of("Box: always 1 @Rare, always 1 Key, 9 Coin, 1 @Rare; {rare}", rolls: 3)
  after = loot_of("Box: always 2 Egg, always 1 Key, 9 Coin, 1 @Rare; {rare}", rolls: 3)
  expect by_roll(before, after, "Box", "Egg")
      .map(kind => "{kind.before} to {kind.after} of {described(kind.paths).join(", ")}")
    == [
      "3 to 3 of Box → Rare → Egg: 1/100 to 1/100",
      "1 to 0 of Box → Rare → Egg: 1/10 to 0",
      "0 to 2 of Box → Egg: 0 to 1",
    ]
}

test "the chest's own paths leave room for the other kinds" {
  var made = trillion_paths()
  made["Box"] = table_of("always 1 @A0, always 1 Egg, 1 @B0", rolls: 1)
  expect by_roll(Loot(made), Loot(made), "Box", "Egg").map(kind => kind.paths.size) == [6, 1, 1]
}

test "paths that cancel out don't crowd out the one that's responsible" {
  eggs = "1 @W, 1 @X, 1 @Y, 1 @Z"
  pools = "A: {eggs}; B: {eggs}; W: 1 Egg; X: 1 Egg; Y: 1 Egg; Z: 1 Egg"
  before = loot_of("Box: 5 @A, 5 @B, 1 @Gear; Gear: 1 Egg; {pools}")
  after = loot_of("Box: 8 @A, 2 @B, 1 @Gear; Gear: 1 Egg, 1 Sword; {pools}")
  expect described(responsible(before, after, box, "Egg")).has("Box → Gear → Egg: 1/11 to 1/22")
}

// An entry of the chest, with how many paths it has to the egg, and its weight in each version.
type Pool { paths: PathCount, before: u8, after: u8 }
type Pools = List<Pool> where it.size <= 8
type PathCount = Int where 1 <= it <= 10

fn with_pools(pools: [Pool], weight_of: fn(Pool) -> u8) -> Loot {
  var made = tables_of("Box: 1 Coin")
  for at, pool in pools {
    made["Box"].entries[:table("P{at}")] = weight_of(pool)
    made["P{at}"] = table_of(List.filled_by(pool.paths, nest => "1 @N{nest}").join(", "))
  }

  for nest in 0..10 { made["N{nest}"] = table_of("1 Egg") }
  Loot(made)
}

test "each entry that moves the item gets a path, however many the others have" (pools: Pools) {
  (before, after) = (with_pools(pools, it => it.before), with_pools(pools, it => it.after))
  found = responsible(before, after, box, "Egg")
  var changed_paths = 0
  for at, pool in pools {
    has_moved = reach.chances(before, box).get("P{at}") != reach.chances(after, box).get("P{at}")
    expect found.any(path => path.steps[1].table == "P{at}") == has_moved
    if has_moved { changed_paths += pool.paths }
  }

  expect found.size == min(changed_paths, 8)
}
