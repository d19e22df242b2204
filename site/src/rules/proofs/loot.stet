// The steps from how each table was solved to what loot.stet says of its chances and its faults.
part of loot

// The tickets that a table deals for each point of weight.
spec fn unit_of(loot: Loot, name: Text) -> Int {
  loot.tickets(:table(name)) / max(total_in(loot.tables, name), 1)
}

proof fn unit_is_known(loot: Loot, name: Text) {
  require loot.tables.has(name)

  claim total_in(loot.tables, name) > 0
  claim loot.tickets(:table(name)) == unit_of(loot, name) * total_in(loot.tables, name)
  claim odds.is_dealt(loot.solved[name].odds, loot.solved[name].choices, unit_of(loot, name))

  own = loot.solved[name]
  prove own.choices.map(choice => Int(choice.weight))
    == loot.tables[name].entries.values().map(weight => Int(weight))
}

proof fn held_is_a_sum(loot: Loot, name: Text, item: Str) {
  require loot.tables.has(name)

  claim loot.held(:table(name), item)
    == loot.tables[name].entries.keys().sum(target => loot.held_through(name, target, item))

  unit_is_known(loot, name)
  (own, targets) = (loot.solved[name], loot.tables[name].entries.keys())
  prove every at, choice in own.choices {
    odds.dealt(choice, unit_of(loot, name), item) == loot.held_through(name, targets[at], item)
  } by {
    choice_is_the_entry(loot, name, at, item)
  }

  prove own.choices.map(choice => odds.dealt(choice, unit_of(loot, name), item))
    == targets.map(target => loot.held_through(name, target, item))
}

proof fn choice_is_the_entry(loot: Loot, name: Text, at: Int, item: Str) {
  require loot.tables.has(name) and 0 <= at < loot.tables[name].entries.size

  spec choice = loot.solved[name].choices[at]
  spec target = loot.tables[name].entries.keys()[at]
  claim choice.weight == weight_in(loot.tables, name, target)
  claim choice.odds.ticket_count() == loot.tickets(target)
  claim choice.odds.held_by(item) == loot.held(target, item)
}

proof fn entry_gets_its_part(loot: Loot, name: Text, target: Target, item: Str) {
  require loot.tables.has(name)

  claim loot.held_through(name, target, item) * total_in(loot.tables, name) * loot.tickets(target)
    == loot.tickets(:table(name)) * weight_in(loot.tables, name, target) * loot.held(target, item)

  unit_is_known(loot, name)
  if loot.tables[name].entries.position(target) is some(at) {
    prove unit_of(loot, name) % loot.tickets(target) == 0
  }
}

proof fn paths_descend(loot: Loot, path: [Text], end: Int) {
  require 1 <= end < path.size
  require every at in 1..path.size { rolls_on(loot.tables, path[at - 1], path[at]) }

  claim loot.solved.get(path[0]) is some(first)
    and loot.solved.get(path[end]) is some(last)
    and last.height < first.height

  prove rolls_on(loot.tables, path[end - 1], path[end])

  if end > 1 { paths_descend(loot, path, end - 1) }
}

proof fn height_is_enough(loot: Loot, name: Text, limit: Int) {
  require loot.solved.get(name) is some(own) and own.height <= limit
  decreases limit

  claim not nests_deeper(loot.tables, name, limit)

  prove every inner: Text {
    if rolls_on(loot.tables, name, inner) { not nests_deeper(loot.tables, inner, limit - 1) }
  } by {
    height_is_enough(loot, inner, limit - 1)
  }
}

proof fn solved_is_sound(loot: Loot, limit: Int) {
  require every _, own in loot.solved { own.height <= limit }
  require any _, table in loot.tables { table.rolls is not none }
  require every name, _ in loot.tables { total_rolls_in(loot.tables, name) <= promised_max_rolls }

  claim is_sound(loot.tables, limit)

  prove every fault: Fault { not fault.is_true_of(loot.tables, limit) } by {
    match fault {
      :no_weight(table) if loot.tables.has(table) => unit_is_known(loot, table)
      :cycle(path) if path.size >= 2 and is_chain(loot.tables, path) =>
        no_table_rolls_on_itself(loot, path)
      :too_deep(table) if loot.tables.has(table) => height_is_enough(loot, table, limit)
      else => {}
    }
  }
}
