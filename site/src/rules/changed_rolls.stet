// The kinds of roll that a decision would change for one item, which is what a refusal goes
// through.
import ./edits { Edit }
import ./fraction { Fraction }
import ./loot { Loot }
import ./paths { RollPaths }
import ./proofs/versions { roll_alike }
import ./reach
import ./tables { Roll, count_in }

pub data ChangedRoll {
  listed: RollPaths,
  // The tables with a refused edit, where one roll would give the item a different chance.
  shifted: List<Text>,
  // What the listed paths leave of the change per roll.
  rest: Fraction,
}

pub fn ChangedRoll.tables_crossed(self) -> List<Text> {
  @listed.paths.flat_map(path => path.steps.map(step => step.table))
}

// Whether a refused edit is one to show under this kind of roll.
pub fn ChangedRoll.blames(self, one: Edit) -> Bool {
  match one.change {
    :always(target, _, _) => @listed.roll == Roll { chest: one.table, always: target }
    :add_table(_) | :remove_table(_) if one.table == @listed.roll.chest => true
    else => @shifted.has(one.table) or @tables_crossed().has(one.table)
  }
}

// It has the right counts and a real path or more, which add up with its rest to the change per
// roll.
spec fn ChangedRoll.is_true_of(self, before: Loot, after: Loot, item: Str) -> Bool {
  opaque

  roll = @listed.roll
  (@listed.before == count_in(before.tables, roll)
      and @listed.after == count_in(after.tables, roll))
    and not @listed.paths.is_empty()
    and paths.is_rest(@rest, @listed.paths, before, after, roll, item)
    and every path in @listed.paths { path.is_real(before.tables, after.tables, roll, item) }
}

// These are just the chest's rolls that can give the item, and whose count or chance has changed.
pub spec fn are_changed_rolls(
  found: [ChangedRoll],
  before: Loot,
  after: Loot,
  chest: Str,
  item: Str,
) -> Bool {
  (every one in found { one.is_true_of(before, after, item) }) and every roll: Roll {
    found.map(one => one.listed.roll).has(roll)
      == (roll.chest == chest and not roll_alike(before, after, roll, item))
  }
}

// `edited` are the tables with a refused edit.
pub fn find(before: Loot, after: Loot, chest: Str, item: Str, edited: [Text]) -> List<ChangedRoll> {
  claim are_changed_rolls(result, before, after, chest, item)

  rolls = loot.kinds_in_either(before, after, chest)
    .filter(roll => has_changed(before, after, roll, item))
  all_shifted = edited.filter(
    table => before.chance_per_roll(table, item) != after.chance_per_roll(table, item)
  )
  found = rolls.map(roll => {
    shifted = without_others(all_shifted, before, after, roll, rolls)
    traced(before, after, roll, item, shifted)
  })

  prove found.map(one => one.listed.roll) == rolls
  found
}

fn traced(before: Loot, after: Loot, roll: Roll, item: Str, shifted: [Text]) -> ChangedRoll {
  proved require not roll_alike(before, after, roll, item)
  claim result.listed.roll == roll and result.is_true_of(before, after, item)

  found = paths.responsible(before, after, roll, item, through: shifted)
  ChangedRoll {
    listed: RollPaths { roll, before: before.count(roll), after: after.count(roll), paths: found },
    shifted,
    rest: paths.rest(before, after, roll, item, found),
  }
}

fn has_changed(before: Loot, after: Loot, roll: Roll, item: Str) -> Bool {
  claim result == not roll_alike(before, after, roll, item)

  source = roll.source()
  (was, now) = (before.chance_through(source, item), after.chance_through(source, item))
  proof fraction.compares_as(
    was,
    before.held(source, item),
    before.tickets(source),
    now,
    after.held(source, item),
    after.tickets(source),
  )
  (before.gives(roll, item) or after.gives(roll, item))
    and (before.count(roll) != after.count(roll) or was != now)
}

// Leaves out the tables that this roll can't reach, if another of the rolls can.
fn without_others(
  tables: [Text],
  before: Loot,
  after: Loot,
  roll: Roll,
  all: [Roll],
) -> List<Text> {
  if all.size == 1 or tables.is_empty() { return tables }
  own = reach.tables_crossed(before, [roll]) + reach.tables_crossed(after, [roll])
  reached = reach.tables_crossed(before, all) + reach.tables_crossed(after, all)
  tables.filter(table => own.has(table) or not reached.has(table))
}
