// Splits each shift in a chest's odds among the edits behind it.
//
// Giving an entry more weight pulls its table toward whatever that entry gives. So for one roll,
// an edit's share of an item's shift is
//
//     reach × (change in weight / the table's total weight) × (entry's chance - table's chance)
//
// where the reach, which is the chance of getting to the table, and the total weight are those
// after the edits, and the item's two chances are those before them. These shares add up to the
// whole shift exactly, and don't depend on any order of the edits.
//
// Times the number of rolls, that's what the edit adds to the item's average count. A recount adds
// the change in count times the chance per roll. The chance per chest then moves in the stages
// below, and each stage's shift is split in proportion to what its edits add to the average.
import ./diff { Diff }
import ./fraction { Fraction }
import ./loot { Loot }
import ./reach
import ./tables { Roll, Target }
import ./terms { Amounts, Term }

// `position` is the edit's place in the list of edits.
pub data Share { position: Size, amount: Fraction }

// Rolls are taken away, then the entries are edited for the kinds whose chance per roll stays,
// falls and rises, and then rolls are added. So the kinds in one stage never pull against each
// other.
type Stage = fewer | steady | rarer | likelier | more

// An edit of an entry, and the first two factors of its shares.
internal data Lever { position: Size, table: Text, target: Target, strength: Fraction }

// One kind of roll, with its two counts and the position of the edit that changes them.
internal data Kind {
  source: Target,
  before: Size,
  after: Size,
  recount: Size?,
  levers: List<Lever>,
}

// So many rolls, each with this chance of the item.
type Draw { count: Size, chance: Fraction }

pub type Blame {
  // This also has the tables that the edits add, so that an entry for one has chances to give.
  internal readonly before: Loot,
  internal readonly after: Loot,
  internal readonly kinds: List<Kind>,
}

pub fn Blame.new(diff: Diff, chest: Str) -> Blame {
  kinds = loot.kinds_in_either(diff.before, diff.after, chest).map(roll => Kind(diff, roll))
  Blame { before: diff.full_before, after: diff.after, kinds }
}

fn Kind.new(diff: Diff, roll: Roll) -> Kind {
  after = diff.after
  chances = reach.chances(after, roll)
  var levers = List<Lever>(), recount: Size? = none
  for position, one in diff.edits {
    if one.change is :entry(target, from, to) {
      reached = chances.get(one.table) else continue
      growth = Fraction.of(Int(to else 0) - (from else 0), after.tables[one.table].total_weight())
      if growth.is_zero() { continue }
      levers.push(Lever { position, table: one.table, target, strength: reached.times(growth) })
    } else if one.recounts(roll) {
      recount = position
    }
  }

  Kind {
    source: roll.source(),
    before: diff.before.count(roll),
    after: after.count(roll),
    recount,
    levers,
  }
}

// Each edit's share of the shift in the item's chance per chest, leaving out those of zero.
pub fn Blame.shares(self, item: Str) -> List<Share> {
  var draws = @kinds.map(kind => Draw {
    count: kind.before,
    chance: @before.chance_through(kind.source, item),
  })

  goals =
    @kinds.map(kind => Draw { count: kind.after, chance: @after.chance_through(kind.source, item) })

  // Each term has what some edits add to the average in one stage, and that stage's rate.
  var found = List<Term>()
  for stage in Stage.all {
    var next = copy draws, gains = Amounts()
    for at, kind in @kinds {
      next[at] = stage.moved(draws[at], goals[at]) else continue
      own = @gains(kind, draws[at], next[at], item)
      if stage != :steady {
        add(edit gains, own)
      } else if not own.is_empty() {
        found.push(Term { gains: own, rate: slope(draws, at) })
      }
    }

    if not gains.is_empty() { found.push(Term { gains, rate: rate(draws, next) }) }
    draws = next
  }

  terms.total(found)
    .map((position, amount) => Share { position, amount })
    .filter(share => not share.amount.is_zero())
    .sorted_by(share => share.position)
}

// Where the stage leaves a kind of roll, or none if it isn't about that kind.
fn Stage.moved(self, draw: Draw, goal: Draw) -> Draw? {
  direction = goal.chance.compare(draw.chance)
  is_moved = match self {
    :fewer => goal.count < draw.count
    :rarer => direction < 0
    :steady => direction == 0 and draw.chance != fraction.one
    :likelier => direction > 0
    :more => goal.count > draw.count
  }

  if not is_moved { return none }
  if self is :fewer | :more {
    Draw { ..draw, count: goal.count }
  } else {
    Draw { ..draw, chance: goal.chance }
  }
}

// What each edit adds to the item's average count, as one kind of roll changes its count or else
// its chance.
fn Blame.gains(self, kind: Kind, from: Draw, to: Draw, item: Str) -> Amounts {
  var found = Amounts()
  if from.count != to.count {
    position = kind.recount else panic("only an edit changes a count")
    found[position] = from.chance.times(Fraction.of(Int(to.count) - from.count, 1))
  } else if from.count > 0 {
    for lever in kind.levers {
      if @before.is_neutral(lever.table, lever.target, item) { continue }
      found[lever.position] = @pull(lever, item).times(Fraction.of(from.count, 1))
    }
  }

  found
}

// A share of the shift in one roll, by the formula at the top of this file.
fn Blame.pull(self, lever: Lever, item: Str) -> Fraction {
  through = @before.chance_through(lever.target, item)
  lever.strength.times(through.minus(@before.chance_per_roll(lever.table, item)))
}

fn add(edit total: Amounts, more: Amounts) {
  for position, amount in more {
    total[position] = if total.get(position) is some(so_far) { so_far.plus(amount) } else { amount }
  }
}

// How far the chance per chest moves for each unit that the average does.
fn rate(from: [Draw], to: [Draw]) -> Fraction {
  per_unit = fraction.one.over(average_of(to).minus(average_of(from))) else return fraction.zero
  chance_of(to).minus(chance_of(from)).times(per_unit)
}

// The rate for a kind whose edits cancel out, which is the chance that all the other rolls miss.
fn slope(draws: List<Draw>, at: Int) -> Fraction {
  var others = copy draws
  others[at].count -= 1
  chance_of(others).complement()
}

fn chance_of(draws: [Draw]) -> Fraction {
  var total = fraction.zero
  for draw in draws { total = total.or_at_least_once(draw.chance, draw.count) }
  total
}

fn average_of(draws: [Draw]) -> Fraction {
  fraction.sum(draws.map(draw => draw.chance.times(Fraction.of(draw.count, 1))))
}
