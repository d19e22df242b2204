// Why a chest's total depends neither on the order of its rolls, nor on how its fractions are
// written.
part of measure

proof fn kinds_are_complete(version: Loot, chest: Text) {
  spec rolls = kinds_in(version.tables, chest)
  claim rolls.all_distinct(roll => roll) and every roll in rolls { roll.chest == chest }
  claim every roll: Roll {
    if roll.chest == chest and count_in(version.tables, roll) != 0 { rolls.has(roll) }
  }
}

proof fn equal_values(a: Ratio, b: Ratio, value: Fraction) {
  require a.equals(b) and a.is_value_of(value)

  claim b.is_value_of(value)
}

proof fn equal_parts(measure: Measure, a: Ratio, b: Ratio, count: Int) {
  require a.equals(b) and count >= 0

  claim measure.part(a, count).equals(measure.part(b, count))

  versions.misses_are_alike(a.top, a.bottom, b.top, b.bottom, count)
}

proof fn equal_joins(measure: Measure, a: Ratio, other_a: Ratio, b: Ratio, other_b: Ratio) {
  require a.equals(other_a) and b.equals(other_b)

  claim measure.join(a, b).equals(measure.join(other_a, other_b))
}

proof fn total_goes_on(
  measure: Measure,
  version: Loot,
  rolls: [Roll],
  item: Str,
  so_far: Fraction,
  chance: Fraction,
  next: Fraction,
) {
  require rolls.size > 0

  spec roll = rolls[rolls.size - 1]
  spec earlier = measure.total(version, rolls[..rolls.size - 1], item)
  spec count = count_in(version.tables, roll)
  spec joined = measure.join(so_far.ratio(), measure.part(chance.ratio(), count))

  require earlier.is_value_of(so_far) and joined.is_value_of(next)
  require chance.equals(version.held(roll.source(), item), version.tickets(roll.source()))

  claim measure.total(version, rolls, item).is_value_of(next)

  equal_parts(measure, chance.ratio(), per_roll(version, roll, item), count)
  equal_joins(
    measure,
    so_far.ratio(),
    earlier,
    measure.part(chance.ratio(), count),
    measure.part_of(version, roll, item),
  )
}

proof fn idle_part(measure: Measure, version: Loot, roll: Roll, item: Str) {
  require not version.can_give(roll, item)

  claim measure.part_of(version, roll, item).top == 0
}

spec fn Measure.has_same_part(self, a: Loot, b: Loot, roll: Roll, item: Str) -> Bool {
  (a_part, b_part) = (@part_of(a, roll, item), @part_of(b, roll, item))
  a_part.equals(b_part)
    and if count_in(a.tables, roll) == 0 or count_in(b.tables, roll) == 0 {
      a_part.top == 0 and b_part.top == 0
    }
}

proof fn parts_agree(measure: Measure, a: Loot, b: Loot, roll: Roll, item: Str) {
  require versions.roll_adds_alike(measure, a, b, roll, item)

  claim measure.has_same_part(a, b, roll, item)

  if not (a.can_give(roll, item) or b.can_give(roll, item)) {
    idle_part(measure, a, roll, item)
  } else if count_in(a.tables, roll) == count_in(b.tables, roll) {
    equal_parts(measure, per_roll(a, roll, item), per_roll(b, roll, item), count_in(a.tables, roll))
  } else {
    prove b.held(roll.source(), item) == b.tickets(roll.source())
  }
}

// Any roll can be taken last.
proof fn total_without(measure: Measure, version: Loot, rolls: [Roll], at: Int, item: Str) {
  require 0 <= at < rolls.size
  decreases rolls.size

  claim measure.total(version, rolls, item) == measure.join(
    measure.total(version, rolls.without(at), item),
    measure.part_of(version, rolls[at], item),
  )

  (earlier, last) = (rolls[..rolls.size - 1], rolls[rolls.size - 1])
  if at < earlier.size {
    total_without(measure, version, earlier, at, item)
    prove rolls.without(at)[..earlier.size - 1] == earlier.without(at)
  }
}

// The two lists may differ in their order, and by rolls that give nothing.
proof fn totals_agree(measure: Measure, a: Loot, b: Loot, xs: [Roll], ys: [Roll], item: Str) {
  require xs.all_distinct(x => x) and ys.all_distinct(y => y)
  require every x in xs {
    if ys.has(x) {
      measure.part_of(a, x, item).equals(measure.part_of(b, x, item))
    } else {
      measure.part_of(a, x, item).top == 0
    }
  }

  require every y in ys { xs.has(y) or measure.part_of(b, y, item).top == 0 }
  decreases xs.size + ys.size

  claim measure.total(a, xs, item).equals(measure.total(b, ys, item))

  if xs.last() is some(last) {
    earlier = xs[..xs.size - 1]
    (so_far, part) = (measure.total(a, earlier, item), measure.part_of(a, last, item))
    if ys.find(last) is some(at) {
      totals_agree(measure, a, b, earlier, ys.without(at), item)
      total_without(measure, b, ys, at, item)
      equal_joins(
        measure,
        so_far,
        measure.total(b, ys.without(at), item),
        part,
        measure.part_of(b, last, item),
      )
    } else {
      totals_agree(measure, a, b, earlier, ys, item)
    }
  } else if ys.last() is some(last) {
    earlier = ys[..ys.size - 1]
    totals_agree(measure, a, b, xs, earlier, item)
  }
}

spec fn all_tickets(version: Loot, rolls: [Roll]) -> Int {
  last = rolls.last() else return 1
  all_tickets(version, rolls[..rolls.size - 1]) * version.tickets(last.source())
}

proof fn counts_add_up(version: Loot, chest: Text) {
  claim kinds_in(version.tables, chest).sum(roll => count_in(version.tables, roll))
    == total_rolls_in(version.tables, chest)

  if version.tables.get(chest) is some(table) {
    lines = table.always.keys().map(target => Roll { chest, always: target })
    prove lines.map(roll => count_in(version.tables, roll))
      == table.always.values().map(count => Int(count))
  }
}

// One roll's chances add up to one, whatever its kind.
proof fn tickets_add_up(version: Loot, roll: Roll, items: [Text]) {
  require count_in(version.tables, roll) > 0 and items.all_distinct(item => item)
  require every item: Text {
    if version.can_give(roll, item) { items.has(item) }
  }

  claim items.sum(item => version.held(roll.source(), item)) == version.tickets(roll.source())

  source = roll.source()
  match source {
    :item(name) => versions.scaled_sums_agree(
      items,
      [name],
      item => version.held(source, item),
      item => version.held(source, item),
      1,
      1,
    )
    :table(name) => {
      prove version.tables.has(name)
      versions.scaled_sums_agree(
        items,
        version.items(name),
        item => version.held(source, item),
        item => version.held(source, item),
        1,
        1,
      )
    }
  }
}

proof fn tops_add_up(version: Loot, rolls: [Roll], items: [Text]) {
  require items.all_distinct(item => item)
  require every roll in rolls {
    every item: Text {
      if version.can_give(roll, item) { items.has(item) }
    }
  }

  decreases rolls.size

  claim every item in items {
    Measure.average.total(version, rolls, item).bottom == all_tickets(version, rolls)
  }

  claim items.sum(item => Measure.average.total(version, rolls, item).top)
    == rolls.sum(roll => count_in(version.tables, roll)) * all_tickets(version, rolls)

  if rolls.last() is some(last) {
    earlier = rolls[..rolls.size - 1]
    tops_add_up(version, earlier, items)
    if count_in(version.tables, last) > 0 { tickets_add_up(version, last, items) }
    versions.sum_is_linear(
      items,
      item => Measure.average.total(version, rolls, item).top,
      item => Measure.average.total(version, earlier, item).top,
      item => version.held(last.source(), item),
      version.tickets(last.source()),
      -count_in(version.tables, last) * all_tickets(version, earlier),
    )
  }
}
