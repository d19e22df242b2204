// The steps from how each table was solved to what loot.stet says of its chances.
part of loot

// The tickets that a table deals for each point of weight.
spec fn unit_of(loot: Loot, name: Text) -> Int {
  loot.tickets(:table(name)) / max(total_in(loot.tables, name), 1)
}

proof fn unit_is_known(loot: Loot, name: Text) {
  require loot.tables.has(name)

  claim total_in(loot.tables, name) > 0
  claim loot.tickets(:table(name)) == unit_of(loot, name) * total_in(loot.tables, name)
  claim odds.is_dealt(loot.solved[name].odds, loot.solved[name].choices, unit_of(loot, name))

  own = loot.solved[name]
  prove own.choices.map(choice => Int(choice.weight))
    == loot.tables[name].entries.values().map(weight => Int(weight))
  prove own.choices.sum(choice => Int(choice.weight)) == total_in(loot.tables, name)
}

proof fn held_is_a_sum(loot: Loot, name: Text, item: Str) {
  require loot.tables.has(name)

  claim loot.held(:table(name), item)
    == loot.tables[name].entries.keys().sum(target => loot.held_through(name, target, item))

  unit_is_known(loot, name)
  (own, targets) = (loot.solved[name], loot.tables[name].entries.keys())
  prove every at, choice in own.choices {
    odds.dealt(choice, unit_of(loot, name), item) == loot.held_through(name, targets[at], item)
  } by {
    choice_is_the_entry(loot, name, at, item)
  }

  prove own.choices.map(choice => odds.dealt(choice, unit_of(loot, name), item))
    == targets.map(target => loot.held_through(name, target, item))
}

proof fn choice_is_the_entry(loot: Loot, name: Text, at: Int, item: Str) {
  require loot.tables.has(name) and 0 <= at < loot.tables[name].entries.size

  spec choice = loot.solved[name].choices[at]
  spec target = loot.tables[name].entries.keys()[at]
  claim choice.weight == weight_in(loot.tables, name, target)
  claim choice.odds.ticket_count() == loot.tickets(target)
  claim choice.odds.held_by(item) == loot.held(target, item)
}

proof fn entry_gets_its_part(loot: Loot, name: Text, target: Target, item: Str) {
  require loot.tables.has(name)

  claim loot.held_through(name, target, item) * total_in(loot.tables, name) * loot.tickets(target)
    == loot.tickets(:table(name)) * weight_in(loot.tables, name, target) * loot.held(target, item)

  unit_is_known(loot, name)
  if loot.tables[name].entries.position(target) is some(at) {
    choice_is_the_entry(loot, name, at, item)
    prove unit_of(loot, name) % loot.tickets(target) == 0
    prove unit_of(loot, name) / loot.tickets(target) * loot.tickets(target) == unit_of(loot, name)
  }
}

proof fn at_least_once_in_tickets(chance: Fraction, held: Int, tickets: Int, rolls: Int) {
  require chance.equals(held, tickets) and rolls >= 0

  claim big.power(chance.bottom() - chance.top(), rolls) * big.power(tickets, rolls)
    == big.power(tickets - held, rolls) * big.power(chance.bottom(), rolls)

  if rolls > 0 { at_least_once_in_tickets(chance, held, tickets, rolls - 1) }
}
