// Splits each shift in a chest's odds among the edits behind it.
//
// Giving an entry more weight pulls its table toward whatever that entry gives. So for one roll,
// an edit's share of an item's shift is
//
//     reach × (change in weight / the table's total weight) × (entry's chance - table's chance)
//
// where the reach, which is the chance of getting to the table, and the total weight are those
// after the edits, and the item's two chances are those before them. These shares add up to the
// whole shift exactly, and don't depend on any order of the edits.
import ./edits { Edit }
import ./fraction { Fraction }
import ./loot { Loot }
import ./tables { Target }

// `position` is the edit's place in the list of edits.
pub data Share { position: Size, amount: Fraction }

// An edit of an entry, and the first two factors of its shares.
type Lever { position: Size, table: Text, target: Target, strength: Fraction }

pub type Blame {
  chest: Text,
  rolls_before: Size,
  // This also has the tables that the edits add, so that an entry for one has chances to give.
  before: Loot,
  after: Loot,
  levers: List<Lever>,
  // The position of the edit that adds or removes the chest, or changes its rolls.
  rolls_edit: Size?,
}

pub fn Blame.new(before: Loot, after: Loot, all: [Edit], chest: Str) -> Blame {
  reach = after.reach(chest)
  var levers = List<Lever>(), rolls_edit: Size? = none
  for position, one in all {
    if one.change is :entry(target, from, to) {
      reached = reach.get(one.table) else continue
      growth = Fraction.of(Int(to else 0) - (from else 0), after.tables[one.table].total_weight())
      levers.push(Lever { position, table: one.table, target, strength: reached.times(growth) })
    } else if one.table == chest {
      rolls_edit = position
    }
  }

  extended = with_new_tables(before, all)
  Blame { chest, rolls_before: before.rolls(chest), before: extended, after, levers, rolls_edit }
}

// A chain of new tables can lead into a chain of old ones, so these may nest twice as deep.
fn with_new_tables(before: Loot, all: [Edit]) -> Loot {
  additions = all.filter(one => one.change is :add_table(_))
  Loot(edits.applied(before.tables, additions), nesting_limit: 2 * loot.max_nesting) catch _ {
    panic("no old table rolls on a new one, so these are valid")
  }
}

// Each edit's share of the shift in the item's chance per chest, leaving out those of zero.
pub fn Blame.shares(self, item: Str) -> List<Share> {
  (was, now) = (@before.chance_per_roll(@chest, item), @after.chance_per_roll(@chest, item))
  rolls_after = @after.rolls(@chest)
  scale = per_chest_scale(was, now, min(@rolls_before, rolls_after))
  var found = List<Share>()
  for lever in @levers {
    through = @before.chance_through(lever.target, item)
    average = @before.chance_per_roll(lever.table, item)
    if through == average { continue }
    amount = lever.strength.times(through.minus(average)).times(scale)
    found.push(Share { position: lever.position, amount })
  }

  // The entries answer for the rolls that both versions have, and this edit for the others.
  if @rolls_edit is some(position) {
    shift = now.at_least_once(rolls_after).minus(was.at_least_once(@rolls_before))
    found.push(Share { position, amount: shift.minus(now.minus(was).times(scale)) })
  }

  found.filter(share => not share.amount.is_zero()).sorted_by(share => share.position)
}

// How far the chance per chest moves for each unit that the chance per roll does. If edits cancel
// out, so that neither moves, it's the slope at that point.
fn per_chest_scale(was: Fraction, now: Fraction, rolls: Size) -> Fraction {
  if rolls == 0 { return fraction.zero }
  now.at_least_once(rolls).minus(was.at_least_once(rolls)).over(now.minus(was))
    else Fraction.of(rolls, 1).times(fraction.one.minus(was.at_least_once(rolls - 1)))
}
