import ./helpers { Stroke, loot_of, sketch, sketched_items, sketched_tables, table_of, tables_of }

fn named(before: Loot, after: Loot, item: Str, chest: Str = "Box") -> List<Size> {
  compared = Diff(before, after)
  Causes(compared, chest).behind(item, :chance)
}

test "an edit that makes a new sword's table likelier is named for the sword" {
  before = loot_of("Box: 1 Coin, 1 @Gear; Gear: 1 Hat")
  after = loot_of("Box: 1 Coin, 9 @Gear; Gear: 1 Hat, 1 Sword")
  expect named(before, after, "Sword") == [0, 1]
  expect named(before, after, "Hat") == [0, 1]
  expect named(before, after, "Coin") == [0]
}

test "an edit is named even if another one cuts its table off" {
  before = loot_of("Box: 1 Coin, 1 @Gear; Gear: 1 Hat")
  expect named(before, loot_of("Box: 1 Coin; Gear: 1 Hat, 1 Sword"), "Hat") == [0, 1]
}

test "fewer rolls are named for a new item, but not for a certain one" {
  before = loot_of("Box: 1 Coin", rolls: 3)
  expect named(before, loot_of("Box: 1 Coin, 1 Sword"), "Sword") == [0, 1]
  expect named(before, loot_of("Box: 5 Coin"), "Coin").is_empty()
}

test "the entry for a new or a removed table is named, and not the table" {
  (without, having) = (loot_of("Box: 1 Coin"), loot_of("Box: 1 Coin, 1 @Pets; Pets: 1 Cat"))
  expect named(without, having, "Cat") == [0] and named(having, without, "Cat") == [0]
}

test "a new chest's items are traced to the edits of the old tables in it" {
  (before, after) = (loot_of("Box: 1 Egg, 1 Coin"), loot_of("New: 1 @Box; Box: 1 Egg, 3 Coin"))

  // The edit at 1 stops Box being a chest, which is nothing to New.
  expect named(before, after, "Egg", chest: "New") == [0, 2]
}

test "an edit that only matters if others are split up isn't named" {
  before = loot_of("Box: 1 Coin, 1 @Gear; Gear: 1 Coin")
  after = loot_of("Box: 2 Coin; Gear: 1 Coin, 1 Sword")

  // The coins only dilute the sword if it's added and Gear isn't cut off.
  expect named(before, after, "Sword") == [1, 2]
}

test "an always line is named for what it gives, and only in its own chest" {
  before = tables_of("Box: 1 Coin, 1 @Bag; Bag: 1 Hat; Rare: 1 Egg")
  var after = tables_of("Box: always 1 @Rare, 1 Coin, 1 @Bag; Bag: 1 Hat; Rare: 1 Egg")
  after["Bag"] = table_of("always 1 Egg, 1 Hat", rolls: 1)
  expect named(Loot(before), Loot(after), "Egg") == [0]
  expect named(Loot(before), Loot(after), "Coin").is_empty()
}

test "an edit that only moves a guaranteed item's average is named too" {
  before = loot_of("Box: 1 Coin; Bag: 1 Key")
  after = loot_of("Bag: always 1 @New, 1 Key; Box: 1 Coin; New: 1 Key")
  expect named(before, after, "Key", chest: "Bag") == [0, 1]
}

// Each stroke makes at most three edits, and every choice of those is tried.
type FewStrokes = List<Stroke> where it.size <= 4

// There's a merge for each choice of edits, whose bits say which are made. It's none if it's
// invalid.
fn every_merge(compared: Diff) -> List<Loot?> {
  List.filled_by(1 << compared.edits.size, choice => {
    var chosen = List<Edit>()
    for at, one in compared.edits {
      if (choice >> at) & 1 == 1 { chosen.push(one) }
    }

    some(Loot(edits.applied(compared.before.tables, chosen))) catch _ { none }
  })
}

// The choices that lack the edit, and to which adding it would change the chance or average.
fn moved_by(merges: [Loot?], position: Int, chest: Str, item: Str, measure: Measure) -> List<Int> {
  var found = List<Int>()
  for choice in 0..merges.size {
    if merges[choice] is some(without) and merges[choice | (1 << position)] is some(having) {
      if measure.of(without, chest, item) != measure.of(having, chest, item) { found.push(choice) }
    }
  }

  found
}

// Whether the chest has always lines, and is sure to hold the item in either version.
fn is_guaranteed(compared: Diff, chest: Str, item: Str) -> Bool {
  loot.kinds_in_either(compared.before, compared.after, chest).size > 1
    and [compared.before, compared.after].any(
      it => it.chance_per_chest(chest, item) == fraction.one
    )
}

test "the named edits agree with trying every merge" (
  start: List<Stroke>,
  more: FewStrokes,
  is_undone: Bool,
) {
  (plain, edited) = (Loot(sketch(start)), Loot(sketch(start + more)))
  compared = if is_undone { Diff(edited, plain) } else { Diff(plain, edited) }
  merges = every_merge(compared)
  measure = each(Measure.chance, Measure.average)
  for chest in sketched_tables {
    for item in sketched_items {
      found = Causes(compared, chest).behind(item, measure)
      for at in 0..compared.edits.size {
        moved = moved_by(merges, at, chest, item, measure)
        all_others = merges.size - 1 - (1 << at)
        if moved.has(0) or moved.has(all_others) { expect found.has(at) }
        if moved.is_empty() and found.has(at) {
          // Only a guaranteed item can have an edit named for its average's sake.
          expect is_guaranteed(compared, chest, item)
          expect not moved_by(merges, at, chest, item, :average).is_empty()
        }
      }
    }
  }
}
