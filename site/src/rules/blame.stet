// Splits each shift in a chest's odds among the edits behind it.
//
// Giving an entry more weight pulls its table toward whatever that entry gives. So for one roll,
// an edit's share of an item's shift is
//
//     reach × (change in weight / the table's total weight) × (entry's chance - table's chance)
//
// where the reach, which is the chance of getting to the table, and the total weight are those
// after the edits, and the item's two chances are those before them. These shares add up to the
// whole shift exactly, and don't depend on any order of the edits.
import ./diff { Diff }
import ./fraction { Fraction }
import ./loot { Loot }
import ./tables { Roll, Target }

// `position` is the edit's place in the list of edits.
pub data Share { position: Size, amount: Fraction }

// An edit of an entry, and the first two factors of its shares.
type Lever { position: Size, table: Text, target: Target, strength: Fraction }

pub type Blame {
  chest: Text,
  rolls_before: Size,
  // This also has the tables that the edits add, so that an entry for one has chances to give.
  before: Loot,
  after: Loot,
  levers: List<Lever>,
  // The position of the edit that adds or removes the chest, or changes its rolls.
  rolls_edit: Size?,
}

pub fn Blame.new(diff: Diff, chest: Str) -> Blame {
  after = diff.after
  reach = after.reach(Roll { chest })
  var levers = List<Lever>(), rolls_edit: Size? = none
  for position, one in diff.edits {
    if one.change is :entry(target, from, to) {
      reached = reach.get(one.table) else continue
      growth = Fraction.of(Int(to else 0) - (from else 0), after.tables[one.table].total_weight())
      if growth.is_zero() { continue }
      levers.push(Lever { position, table: one.table, target, strength: reached.times(growth) })
    } else if one.table == chest and one.change is not :always(_, _, _) {
      rolls_edit = position
    }
  }

  rolls_before = diff.before.rolls(chest)
  Blame { chest, rolls_before, before: diff.full_before, after, levers, rolls_edit }
}

// Each edit's share of the shift in the item's chance per chest, leaving out those of zero.
pub fn Blame.shares(self, item: Str) -> List<Share> {
  (was, now) = @chances_per_roll(item)
  scale = per_chest_scale(was, now, @shared_rolls())
  var found = @levers_on(item)
    .map(lever => Share { position: lever.position, amount: @pull(lever, item).times(scale) })
  if @rolls_edit is some(position) {
    (from, to) = @chances_by_rolls(item)
    if from != to { found.push(Share { position, amount: to.minus(from) }) }
  }

  found.sorted_by(share => share.position)
}

fn Blame.levers_on(self, item: Str) -> List<Lever> {
  is_certain = @chances_per_roll(item) == (fraction.one, fraction.one)
  if @shared_rolls() == 0 or is_certain { return [] }
  @levers.filter(lever => not @before.is_average(lever.table, lever.target, item))
}

// A share of the shift in one roll, by the formula at the top of this file.
fn Blame.pull(self, lever: Lever, item: Str) -> Fraction {
  through = @before.chance_through(lever.target, item)
  lever.strength.times(through.minus(@before.chance_per_roll(lever.table, item)))
}

fn Blame.chances_per_roll(self, item: Str) -> (Fraction, Fraction) {
  (@before.chance_per_roll(@chest, item), @after.chance_per_roll(@chest, item))
}

// The entries answer for the rolls that both versions have, and `rolls_edit` for the others.
fn Blame.shared_rolls(self) -> Size { min(@rolls_before, @after.rolls(@chest)) }

// The chance per chest with the old and the new rolls, in the tables of the version that has more.
fn Blame.chances_by_rolls(self, item: Str) -> (Fraction, Fraction) {
  (was, now) = @chances_per_roll(item)
  rolls_after = @after.rolls(@chest)
  chance = if rolls_after > @rolls_before { now } else { was }
  (chance.at_least_once(@rolls_before), chance.at_least_once(rolls_after))
}

// How far the chance per chest moves for each unit that the chance per roll does. If edits cancel
// out, so that neither moves, it's the slope at that point.
fn per_chest_scale(was: Fraction, now: Fraction, rolls: Size) -> Fraction {
  if rolls == 0 { return fraction.zero }
  now.at_least_once(rolls).minus(was.at_least_once(rolls)).over(now.minus(was))
    else Fraction.of(rolls, 1).times(fraction.one.minus(was.at_least_once(rolls - 1)))
}
