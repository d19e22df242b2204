// Tables that have been checked, and the chance that a roll on one gives an item. loot/solving.stet
// works those chances out, and loot/rolls.stet counts a chest's rolls.
import ./checks
import ./faults { Fault, is_chain, is_sound, max_nesting, nests_deeper, rolls_on }
import ./fraction { Fraction }
import ./measure { Measure }
import ./odds { Choice, Odds, is_mix, mix }
import ./tables {
  Roll, Table, Tables, Target, count_in, kinds_in, promised_max_rolls, rolls_in, total_in,
  total_rolls_in, weight_in,
}

part loot/rolls, loot/solving, proofs/loot

// `height` is the most tables in a chain of entries and always lines that starts at this one.
type Solved { odds: Odds, height: Int, choices: ProofOnly<List<Choice>> }
  claim is_mix(@odds, @choices) and @height >= 1

pub type Loot { pub readonly tables: Tables, solved: Map<Text, Solved> }
  // Each table's odds are the weighted average of what its entries give.
  claim every name, table in @tables {
    @solved.get(name) is some(own) and is_solution(own, table, @solved)
  }
  claim every name, _ in @solved { @tables.has(name) }
  claim every _, table in @tables { table.rolls is not none or table.always.is_empty() }

spec fn is_solution(own: Solved, table: Table, solved: Map<Text, Solved>) -> Bool {
  has_choices(own, table, solved) and every name: Text {
    if table.always.has(:table(name)) {
      solved.get(name) is some(inner) and inner.height < own.height
    }
  }
}

// There's a choice for each entry, with its weight and the odds of its target.
spec fn has_choices(own: Solved, table: Table, solved: Map<Text, Solved>) -> Bool {
  own.choices.size == table.entries.size and every at, choice in own.choices {
    choice.weight == table.entries.value_at(at) and match table.entries.key_at(at) {
      :item(item) => choice.odds.is_certain(item)
      :table(name) => solved.get(name) is some(inner)
        and inner.height < own.height
        and identical(choice.odds, inner.odds)
    }
  }
}

// Once a target is picked, the chance of an item is `held` out of `tickets`. A table that doesn't
// exist gives nothing.
pub spec fn Loot.held(self, target: Target, item: Str) -> Int {
  claim result >= 0

  match target {
    :item(name) => if name == item { 1 } else { 0 }
    :table(name) => if @solved.get(name) is some(own) { own.odds.held_by(item) } else { 0 }
  }
}

pub spec fn Loot.tickets(self, target: Target) -> Int {
  claim result > 0

  if target is :table(name) and @solved.get(name) is some(own) {
    own.odds.ticket_count()
  } else {
    1
  }
}

pub spec fn Loot.can_give(self, roll: Roll, item: Str) -> Bool {
  count_in(@tables, roll) > 0 and @held(roll.source(), item) > 0
}

// How many of a table's tickets the item holds by way of one entry.
pub spec fn Loot.held_through(self, name: Text, target: Target, item: Str) -> Int {
  @tickets(:table(name)) / max(total_in(@tables, name), 1) / @tickets(target)
    * weight_in(@tables, name, target) * @held(target, item)
}

// An item's chance in a table is the sum, over its entries, of the chance that the entry is picked
// times the chance that it gives the item.
pub proof fn chances_are_weighted_averages(loot: Loot, name: Text, item: Str) {
  require loot.tables.has(name)

  claim total_in(loot.tables, name) > 0
  claim loot.held(:table(name), item)
    == loot.tables[name].entries.keys().sum(target => loot.held_through(name, target, item))
  claim every target: Target {
    loot.held_through(name, target, item) * total_in(loot.tables, name) * loot.tickets(target)
      == loot.tickets(:table(name)) * weight_in(loot.tables, name, target) * loot.held(target, item)
  }

  unit_is_known(loot, name)
  held_is_a_sum(loot, name, item)
  prove every target: Target {
    loot.held_through(name, target, item) * total_in(loot.tables, name) * loot.tickets(target)
      == loot.tickets(:table(name)) * weight_in(loot.tables, name, target) * loot.held(target, item)
  } by {
    entry_gets_its_part(loot, name, target, item)
  }
}

pub spec fn Loot.height(self, name: Text) -> Int {
  claim result >= 0

  if @solved.get(name) is some(own) { own.height } else { 0 }
}

pub proof fn inner_tables_are_lower(loot: Loot, outer: Text, inner: Text) {
  require rolls_on(loot.tables, outer, inner)

  claim loot.tables.has(inner) and loot.height(inner) < loot.height(outer)
}

// However a player goes from table to table, they never come back to where they started.
pub proof fn no_table_rolls_on_itself(loot: Loot, path: [Text]) {
  require path.size >= 2
  require every at in 1..path.size { rolls_on(loot.tables, path[at - 1], path[at]) }

  claim path[0] != path[path.size - 1]

  paths_descend(loot, path, path.size - 1)
}

// What one roll on the table gives. The table has to exist.
pub fn Loot.odds_of(self, table: Str) -> read Odds { @solved[table].odds }

// The items that a roll on the table can give.
pub fn Loot.items(self, table: Str) -> List<Text> {
  claim result.all_distinct(item => item)
  claim every item: Text { result.has(item) or @held(:table(table), item) == 0 }

  // Their chances add up to one.
  claim if @tables.has(table) {
    result.sum(item => @held(:table(table), item)) == @tickets(:table(table))
  }

  @solved.get(table)?.odds.items() else []
}

pub fn Loot.chance_per_roll(self, table: Str, item: Str) -> Fraction {
  claim result.equals(@held(:table(table), item), @tickets(:table(table)))

  @solved.get(table)?.odds.chance(item) else fraction.zero
}

// The chance that a chest holds at least one of the item.
pub fn Loot.chance_per_chest(self, chest: Str, item: Str) -> Fraction {
  claim Measure.chance.is_of(self, chest, item, result)

  Measure.chance.of(self, chest, item)
}

// The chance of the item, once an entry with this target has been picked.
pub fn Loot.chance_through(self, target: Target, item: Str) -> Fraction {
  claim result.equals(@held(target, item), @tickets(target))

  match target {
    :item(name) => if name == item { fraction.one } else { fraction.zero }
    :table(name) => @chance_per_roll(name, item)
  }
}

pub fn Loot.gives(self, roll: Roll, item: Str) -> Bool {
  claim result == @can_give(roll, item)

  @count(roll) > 0 and match roll.source() {
    :item(name) => name == item
    :table(name) => @solved[name].odds.gives(item)
  }
}

// Whether the target gives the item exactly as often as the whole table does. If so, no weight
// for it there could change the item's chance.
pub fn Loot.is_neutral(self, table: Str, target: Target, item: Str) -> Bool {
  claim result == @gives_like_its_table(table, target, item)

  whole = @solved[table].odds
  match target {
    :item(name) => whole.gives_as_often(Odds.certain(name), item)
    :table(name) => whole.gives_as_often(@solved[name].odds, item)
  }
}

pub spec fn Loot.gives_like_its_table(self, table: Str, target: Target, item: Str) -> Bool {
  @held(target, item) * @tickets(:table(table)) == @held(:table(table), item) * @tickets(target)
}

// The names of the tables, with each before all of those that it rolls on.
pub fn Loot.outermost_first(self) -> List<Text> {
  @tables.keys().sorted_by(name => -@solved[name].height)
}
