// What all of a chest's rolls together give of an item.
import big
import json { Json }
import ./fraction { Fraction, Ratio }
import ./loot { Loot }
import ./proofs/versions { have_same_odds }
import ./tables { Roll, count_in, kinds_in, total_rolls_in }

part proofs/measure

// The chance of at least one per chest, or the average count per chest.
pub type Measure = chance | average
pub Measure is Json

pub fn Measure.of(self, version: Loot, chest: Str, item: Str) -> Fraction {
  claim @is_of(version, chest, item, result)

  var total = fraction.zero
  rolls = version.kinds_of_roll(chest)
  for at, roll in rolls {
    // The total is that of the kinds so far.
    invariant @total(version, rolls[..at], item).is_value_of(total)

    chance = version.chance_through(roll.source(), item)
    next = @with_rolls(total, chance, version.count(roll))
    proof total_goes_on(self, version, rolls[..at + 1], item, total, chance, next)
    total = next
  }

  total
}

// What some rolls give, along with so many more that each have this chance.
pub fn Measure.with_rolls(self, so_far: Fraction, chance: Fraction, count: Size) -> Fraction {
  claim @join(so_far.ratio(), @part(chance.ratio(), count)).is_value_of(result)

  match self {
    :chance => so_far.or_at_least_once(chance, count)
    :average => {
      more = chance.times(Fraction.of(count, 1))
      total = if so_far.is_zero() {
        more
      } else if more.is_zero() {
        so_far
      } else {
        so_far.plus(more)
      }

      prove @part(chance.ratio(), count).is_value_of(more)
      prove so_far.ratio().plus(more.ratio()).is_value_of(total)
      proof fraction.sums_agree(so_far, so_far.ratio(), more, @part(chance.ratio(), count), total)
      total
    }
  }
}

// Says that `value` is the item's chance or average, over every kind of roll in the chest.
pub spec fn Measure.is_of(self, version: Loot, chest: Str, item: Str, value: Fraction) -> Bool {
  opaque

  @total(version, kinds_in(version.tables, chest), item).is_value_of(value)
}

pub proof fn is_unique(
  measure: Measure,
  version: Loot,
  chest: Str,
  item: Str,
  a: Fraction,
  b: Fraction,
) {
  require measure.is_of(version, chest, item, a)

  about measure.is_of(version, chest, item, a), measure.is_of(version, chest, item, b)
  claim measure.is_of(version, chest, item, b) == (a == b)

  total = measure.total(version, kinds_in(version.tables, chest), item)
  fraction.compares_as(a, total.top, total.bottom, b, b.top(), b.bottom())
}

// If no kind of roll has changed for the item, then neither has the whole chest.
pub proof fn same_odds_are_same_value(measure: Measure, a: Loot, b: Loot, chest: Str, item: Str) {
  claim every value: Fraction {
    if have_same_odds(measure, a, b, chest, item) and measure.is_of(a, chest, item, value) {
      measure.is_of(b, chest, item, value)
    }
  } by {
    (a_rolls, b_rolls) = (kinds_in(a.tables, chest), kinds_in(b.tables, chest))
    kinds_are_complete(a, chest)
    kinds_are_complete(b, chest)
    prove every roll: Roll {
      if roll.chest == chest { measure.has_same_part(a, b, roll, item) }
    } by {
      parts_agree(measure, a, b, roll, item)
    }

    totals_agree(measure, a, b, a_rolls, b_rolls, item)
    equal_values(measure.total(a, a_rolls, item), measure.total(b, b_rolls, item), value)
  }
}

// The averages of all the items that a chest can give add up to its rolls plus its always counts.
// They all have the same bottom, so their tops can be added.
pub proof fn averages_add_up(version: Loot, chest: Text, items: [Text]) {
  require items.all_distinct(item => item)
  require every roll: Roll {
    every item: Text {
      if roll.chest == chest and version.can_give(roll, item) { items.has(item) }
    }
  }

  spec rolls = kinds_in(version.tables, chest)
  claim every item in items {
    Measure.average.total(version, rolls, item).bottom == all_tickets(version, rolls)
  }

  claim items.sum(item => Measure.average.total(version, rolls, item).top)
    == total_rolls_in(version.tables, chest) * all_tickets(version, rolls)

  counts_add_up(version, chest)
  tops_add_up(version, rolls, items)
}

spec fn Measure.total(self, version: Loot, rolls: [Roll], item: Str) -> Ratio {
  claim result.bottom > 0

  last = rolls.last() else return Ratio { top: 0, bottom: 1 }
  @join(@total(version, rolls[..rolls.size - 1], item), @part_of(version, last, item))
}

spec fn Measure.part_of(self, version: Loot, roll: Roll, item: Str) -> Ratio {
  opaque

  claim result.bottom > 0

  @part(per_roll(version, roll, item), count_in(version.tables, roll))
}

spec fn per_roll(version: Loot, roll: Roll, item: Str) -> Ratio {
  Ratio { top: version.held(roll.source(), item), bottom: version.tickets(roll.source()) }
}

// For n rolls with a chance of p each, the chance is 1 - (1 - p)^n, and the average is n × p.
pub spec fn Measure.part(self, chance: Ratio, count: Int) -> Ratio {
  if self == :average {
    return Ratio { top: count * chance.top, bottom: chance.bottom }
  }

  outcomes = big.power(chance.bottom, count)
  Ratio { top: outcomes - big.power(chance.bottom - chance.top, count), bottom: outcomes }
}

// Averages add up, and independent chances give a + b - a × b.
pub spec fn Measure.join(self, a: Ratio, b: Ratio) -> Ratio {
  both = if self == :chance { a.top * b.top } else { 0 }
  Ratio { top: a.top * b.bottom + b.top * a.bottom - both, bottom: a.bottom * b.bottom }
}
