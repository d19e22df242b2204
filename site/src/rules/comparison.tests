import ./helpers { Stroke, loot_of, sketch }
import ./tables { Tables }

fn effects(live: Str, proposed: Str) -> Text {
  (before, after) = (loot_of(live), loot_of(proposed))
  shifts = compare(Diff(before, after), "Box")
  shifts.map(shift => "{shift.item} {shift.effect.name}").sorted().join(", ")
}

test "the neighbors of a new sword are side effects" {
  found = effects("Box: 1 Coin, 1 @Gear; Gear: 1 Hat", "Box: 1 Coin, 1 @Gear; Gear: 1 Hat, 1 Sword")
  expect found == "Coin unchanged, Hat side_effect, Sword edited"
}

test "an item that gains weight and still gets rarer has backfired" {
  expect effects("Box: 1 Egg, 1 Coin", "Box: 2 Egg, 9 Coin") == "Coin edited, Egg backfired"
}

test "scaling every weight changes nothing" {
  expect effects("Box: 1 Egg, 2 Coin", "Box: 10 Egg, 20 Coin") == "Coin unchanged, Egg unchanged"
}

test "an edit in a table that the chest never reaches doesn't excuse a shift" {
  found = effects("Box: 1 Egg, 1 Coin; Far: 1 Egg", "Box: 1 Egg, 2 Coin; Far: 2 Egg")
  expect found == "Coin edited, Egg side_effect"
}

test "an item that leaks in through an old table is a side effect" {
  found = effects("Box: 1 Coin; Old: 1 Egg", "Box: 1 Coin, 1 @Old, 1 @New; Old: 1 Egg; New: 1 Cat")
  expect found == "Cat edited, Coin side_effect, Egg side_effect"
}

test "an item that only a partial merge could drop is listed" {
  found = effects("Box: 1 Coin, 1 @Gear; Gear: 1 Coin", "Box: 1 Coin; Gear: 1 Coin, 1 Sword")
  expect found == "Coin unchanged, Sword unchanged"
}

test "an item is edited if its table is removed, but not if that's only cut off" {
  live = "Box: 1 Coin, 1 @Gear, 1 @Pets; Gear: 1 Hat; Pets: 1 Cat"
  expect effects(live, "Box: 1 Coin; Gear: 1 Hat")
    == "Cat edited, Coin side_effect, Hat side_effect"
}

test "another roll has side effects, and an edit's victims leave out what's edited" {
  compared = Diff(loot_of("Box: 1 Egg, 1 Coin"), loot_of("Box: 1 Egg, 2 Coin", rolls: 2))
  found = victims(compare(compared, "Box"))
  expect found.map((position, items) => "{position}: {items.join(", ")}") == ["0: Egg", "1: Egg"]
}

test "an item that had a table to itself can backfire" {
  found = effects("Box: 1 Coin, 1 @Gear; Gear: 1 Egg", "Box: 1 Coin, 1 @Gear; Gear: 2 Egg, 9 Sword")
  expect found == "Coin unchanged, Egg backfired, Sword edited"
}

test "an item that's moved to a likelier new table hasn't backfired" {
  found = effects("Box: 9 Coin, 1 Egg", "Box: 9 Coin, 5 @Pets; Pets: 1 Egg")
  expect found == "Coin side_effect, Egg edited"
}

test "an entry that's switched off doesn't excuse a shift" {
  found =
    effects("Box: 1 Egg, 1 @Gear; Gear: 1 Axe", "Box: 1 Egg, 1 @Gear, 8 Axe; Gear: 1 Axe, 0 Egg")
  expect found == "Axe edited, Egg side_effect"
}

test "the neighbors of a new sword are side effects even if their table is renamed" {
  found = effects("Box: 1 @Gear; Gear: 1 Egg, 1 Hat", "Box: 1 @Kit; Kit: 1 Egg, 1 Hat, 8 Sword")
  expect found == "Egg side_effect, Hat side_effect, Sword edited"
}

test "an item's own always line counts as one of its weights" {
  compared = Diff(loot_of("Box: 1 Egg, 1 Coin", rolls: 2), loot_of("Box: always 1 Egg, 1 Coin"))
  expect compare(compared, "Box")
      .map(it => "{it.item} {it.before.text()} {it.after.text()} {it.effect.name}")
    == ["Egg 3/4 1 edited", "Coin 3/4 1 side_effect"]
  expect effects("Box: always 1 Egg, 1 Egg, 1 Coin", "Box: 3 Egg, 1 Coin")
    == "Coin side_effect, Egg edited"
}

test "an item whose average alone moves names the edits behind that, and no others" {
  before = loot_of("Box: always 1 Key, 1 Coin, 1 @Gear; Gear: 1 Key, 1 Hat; Far: 1 Key")
  after = loot_of("Box: always 1 Key, 1 Coin, 1 @Gear; Gear: 1 Key, 3 Hat; Far: 1 Key, 1 Hat")
  key = compare(Diff(before, after), "Box")[0]
  expect key.item == "Key" and key.effect == :count_changed and key.causes == [0]
}

test "more rolls of a chest that only gives gold change its count" {
  [gold] = compare(Diff(loot_of("Box: 1 Gold"), loot_of("Box: 1 Gold", rolls: 20)), "Box")
    else panic("there's one item")
  expect gold.effect == :count_changed and gold.causes == [0]
}

test "the tables that an always line rolls on are the chest's own" {
  found = effects(
    "Box: always 1 @Rare, 1 Coin; Rare: 1 Egg",
    "Box: always 1 @Rare, 1 Coin; Rare: 2 Egg, 1 Hat",
  )
  expect found == "Coin unchanged, Egg backfired, Hat edited"
}

// Whether the item's always count moves this way, or its weight does in a table that the chest
// reaches in either version.
fn weight_moves(compared: Diff, item: Str, direction: Int) -> Bool {
  [old_count, new_count] = [compared.before, compared.after].map(
    version => version.tables["T0"].always.get(:item(item)) else 0
  ) else panic("there are two")
  reached = [compared.before, compared.after].flat_map(
    version => version.kinds_of_roll("T0").flat_map(roll => reach.chances(version, roll).keys())
  )
  (new_count - old_count) * direction > 0 or reached.any(name => {
    was = compared.before.tables.get(name)?.weight_of(:item(item)) else 0
    now = compared.after.tables.get(name)?.weight_of(:item(item)) else 0
    (Int(now) - was) * direction > 0
  })
}

test "each label is true of the item's weights" (
  a: List<Stroke>,
  b: List<Stroke>,
  is_related: Bool,
) {
  compared = Diff(Loot(sketch(a)), Loot(sketch(if is_related { a + b } else { b })))
  for shift in compare(compared, "T0") {
    went = shift.amount().sign()
    is_helped = weight_moves(compared, shift.item, went)
    is_hindered = weight_moves(compared, shift.item, -went)
    is_recounted = Measure.average.of(compared.before, "T0", shift.item)
      != Measure.average.of(compared.after, "T0", shift.item)
    expect match (is_helped, is_hindered) {
      (false, false) if went == 0 => shift.effect
        == if is_recounted { Effect.count_changed } else { :unchanged }
      (false, false) => shift.effect == :side_effect
      (false, true) => shift.effect == :backfired
      (true, false) => shift.effect == :edited
      // Renaming its table looks like this too, and the next test covers that.
      (true, true) => shift.effect is :edited | :side_effect
    }
  }
}

fn renamed(all: Tables, from: Text) -> Tables {
  Map.of_pairs(all.map((name, table) => {
    var changed = copy table
    if changed.entries.swap_remove(:table(from)) is some(weight) {
      changed.entries[:table("Renamed")] = weight
    }

    if changed.always.swap_remove(:table(from)) is some(count) {
      changed.always[:table("Renamed")] = count
    }

    (if name == from { "Renamed" } else { name }, changed)
  }))
}

test "renaming a table hides no side effect" (a: List<Stroke>, b: List<Stroke>) {
  every_table: List<Stroke> = [:link(0, 1, 1), :link(1, 2, 1), :link(2, 3, 1)]
  (before, after) = (Loot(sketch(a + every_table)), sketch(a + b + every_table))
  plain = compare(Diff(before, Loot(after)), "T0").filter(shift => shift.effect == :side_effect)
  for at in 1..=3 {
    shifts = compare(Diff(before, Loot(renamed(after, "T{at}"))), "T0")
    found = shifts.filter(shift => shift.effect == :side_effect)
    expect found.map(shift => shift.item).sorted() == plain.map(shift => shift.item).sorted()
  }
}
