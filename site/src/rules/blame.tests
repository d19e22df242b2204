import ./causes { Causes }
import ./edits { Edit }
import ./helpers { Stroke, loot_of, sketch, sketched_items, sketched_tables, table_of, tables_of }
import ./tables { Table, Tables }

fn shares_of(before: Loot, after: Loot, item: Str, chest: Str = "Box") -> List<Text> {
  found = Blame(Diff(before, after), chest).shares(item)
  found.map(share => "{share.position}: {share.amount.text()}")
}

test "a new sword takes from its neighbors, and from nothing else" {
  before = loot_of("Box: 1 @Gear, 1 Coin; Gear: 1 Egg, 3 Hat")
  after = loot_of("Box: 1 @Gear, 1 Coin; Gear: 1 Egg, 3 Hat, 1 Sword")
  expect shares_of(before, after, "Sword") == ["0: 1/10"]
  expect shares_of(before, after, "Egg") == ["0: -1/40"]
  expect shares_of(before, after, "Hat") == ["0: -3/40"]
  expect shares_of(before, after, "Coin").is_empty()
}

test "edits that cancel out each have a share" {
  (before, after) = (loot_of("Box: 1 Egg, 9 Coin"), loot_of("Box: 1 Egg, 7 Coin, 2 Sword"))
  expect shares_of(before, after, "Egg") == ["0: 1/50", "1: -1/50"]
}

test "edits that cancel out over several rolls have the slope's share" {
  before = loot_of("Box: 1 Egg, 9 Coin", rolls: 3)
  after = loot_of("Box: 1 Egg, 7 Coin, 2 Sword", rolls: 3)

  // That's 1/50 for one roll, times 3 × (9/10)².
  expect shares_of(before, after, "Egg") == ["0: 243/5000", "1: -243/5000"]
}

test "an extra roll has a share of its own" {
  (before, after) =
    (loot_of("Box: 1 Egg, 1 Coin", rolls: 2), loot_of("Box: 1 Egg, 3 Coin", rolls: 3))

  // The coins take it from 3/4 to 7/16, and the third roll from there to 37/64.
  expect shares_of(before, after, "Egg") == ["0: 9/64", "1: -5/16"]
}

test "a new chest answers for all of its own odds" {
  (before, after) = (loot_of("Box: 1 Egg, 1 Coin"), loot_of("New: 1 @Box; Box: 1 Egg, 3 Coin"))
  expect shares_of(before, after, "Egg", chest: "New") == ["0: 1/4"]
  expect shares_of(before, after, "Egg") == ["1: -1/2"]
}

test "a new table can roll on one that used to nest to the limit" {
  var deep = tables_of("Box: 1 @T2; T50: 1 Egg")
  for at in 2..50 { deep["T{at}"] = table_of("1 @T{at + 1}") }
  expect shares_of(Loot(deep), loot_of("New: 1 @Box; Box: 1 Egg"), "Egg", chest: "New") == ["0: 1"]
}

test "the shares add up to the whole shift" (a: List<Stroke>, b: List<Stroke>, is_related: Bool) {
  before = Loot(sketch(a))
  after = Loot(if is_related { sketch(a + b) } else { sketch(b, is_reversed: true) })
  compared = Diff(before, after)
  for chest in sketched_tables {
    traced = Blame(compared, chest)
    for item in sketched_items {
      shift = after.chance_per_chest(chest, item).minus(before.chance_per_chest(chest, item))
      expect fraction.sum(traced.shares(item).map(share => share.amount)) == shift
      expect traced.shares(item).all(share => not share.amount.is_zero())
      named = Causes(compared, chest).behind(item, :chance)
      expect traced.shares(item).all(share => named.has(share.position))
    }
  }
}

test "an edit to a table that two kinds of roll reach has one share" {
  pack = "Box: always 1 @Rare, 9 Coin, 1 @Rare; Rare: 9 Hat, 1 Egg"
  (before, after) = (loot_of(pack, rolls: 3), loot_of("{pack}, 10 Sword", rolls: 3))

  // That's from 1267309/10000000 to 10268619/160000000.
  expect shares_of(before, after, "Egg") == ["0: -400333/6400000"]
}

test "an always line has a share of its own, which can cancel out the rolls'" {
  before = loot_of("Box: 1 @Pool; Pool: 1 Egg, 3 Coin", rolls: 2)
  after = loot_of("Box: always 1 @Pool, 1 @Pool; Pool: 1 Egg, 3 Coin")
  expect shares_of(before, after, "Egg") == ["0: -3/16", "1: 3/16"]
}

test "always lines split a shift by what each adds to the average" {
  pools = "A: 1 Egg, 1 Hat; B: 1 Egg, 3 Hat"
  after = loot_of("Box: always 1 @A, always 1 @B, 1 Coin; {pools}")

  // The chance goes from 0 to 5/8.
  expect shares_of(loot_of("Box: 1 Coin; {pools}"), after, "Egg") == ["0: 5/12", "1: 5/24"]
}

test "kinds of roll that move opposite ways each have a share that goes their way" {
  before = loot_of("Box: always 1 @A, 1 Egg, 1 Coin; A: 1 Egg, 1 Hat")
  after = loot_of("Box: always 1 @A, 1 Egg, 3 Coin; A: 3 Egg, 1 Hat")

  // The average stays at 1. The coins take the chance from 3/4 to 5/8, and A takes it to 13/16.
  expect shares_of(before, after, "Egg") == ["0: -1/8", "1: 3/16"]
}

test "an edit's share adds up over kinds of roll that move opposite ways" {
  box = "Box: always 1 @Bonus, 3 @A, 1 @B; Bonus: 1 @A, 3 @B"
  before = loot_of("{box}; A: 1 Egg, 1 Hat; B: 1 Egg, 1 Hat")
  after = loot_of("{box}; A: 3 Egg, 1 Hat; B: 1 Egg, 3 Hat")

  // The bonus falls, at a rate of 1/2, and then the own roll rises, at 5/8. A adds 1/16 and 3/16 to
  // them, and B takes 3/16 and 1/16.
  expect shares_of(before, after, "Egg") == ["0: 19/128", "1: -17/128"]
}

test "no edit has a share in an item that's guaranteed throughout" {
  before = loot_of("Box: always 1 Key, 1 Key, 1 Coin")
  expect shares_of(before, loot_of("Box: always 2 Key, 1 Key, 5 Coin", rolls: 2), "Key").is_empty()
}

fn backward(all: Tables) -> Tables {
  Map.of(
    all.keys().reversed(),
    name => (
      name,
      Table {
        rolls: all[name].rolls,
        always: Map.of(all[name].always.keys().reversed(), it => (it, all[name].always[it])),
        entries: Map.of(all[name].entries.keys().reversed(), it => (it, all[name].entries[it])),
      },
    ),
  )
}

test "the shares don't depend on the order of the edits" (
  a: List<Stroke>,
  b: List<Stroke>,
  is_related: Bool,
) {
  (before, after) = (sketch(a), sketch(if is_related { a + b } else { b }))
  forward = Diff(Loot(before), Loot(after))
  reversed = Diff(Loot(backward(before)), Loot(backward(after)))
  for item in sketched_items {
    shares = Blame(forward, "T0").shares(item).map(it => (forward.edits[it.position], it.amount))
    others = Blame(reversed, "T0").shares(item).map(it => (reversed.edits[it.position], it.amount))
    expect shares.size == others.size and shares.all(share => others.has(share))
  }
}

// Makes the edits a table at a time, from the outside in. That needs no formula, and each table's
// edits should have all that their turn changes, and each should push the way that it would alone.
test "each share belongs to the right edit" (a: List<Stroke>, b: List<Stroke>) {
  every_table: List<Stroke> = [:link(0, 1, 1), :link(1, 2, 1), :link(2, 3, 1)]
  start = every_table + a.filter(stroke => stroke is :item(_, _, _) | :link(_, _, _))
  end = start + b.filter(stroke => stroke is :item(_, _, _) | :link(_, _, _))
  compared = Diff(Loot(sketch(start)), Loot(sketch(end)))
  for item in sketched_items {
    shares = Map.of(Blame(compared, "T0").shares(item), share => (share.position, share.amount))
    var current = copy compared.before
    for table in sketched_tables {
      var together = fraction.zero
      for at, one in compared.edits {
        if one.table != table { continue }
        share = shares.get(at) else fraction.zero
        expect share.sign() == shift_by([one], current, item).sign()
        together = together.plus(share)
      }

      turn = compared.edits.filter(one => one.table == table)
      expect together == shift_by(turn, current, item)
      current = Loot(edits.applied(current.tables, turn))
    }
  }
}

fn shift_by(chosen: [Edit], version: Loot, item: Str) -> Fraction {
  edited = Loot(edits.applied(version.tables, chosen))
  edited.chance_per_chest("T0", item).minus(version.chance_per_chest("T0", item))
}
