// What one roll can give, as a raffle: each item holds some of the tickets, and one is drawn.
import big { Integer }
import ./fraction { Fraction }
import ./integers { divide_exactly, least_common_multiple }

pub type Odds { tickets: Map<Text, Integer>, pub readonly total: Integer }
  // The chances of a single roll add up to exactly one, and none is negative.
  claim @total.value() > 0
  claim @tickets.values().sum(held => held.value()) == @total.value()
  claim every _, held in @tickets { held.value() >= 0 }

// One of the things that a table can pick, and what picking it gives.
pub data Choice { weight: u32, odds: Odds }

pub spec fn Odds.held_by(self, item: Str) -> Int {
  if @tickets.get(item) is some(held) { held.value() } else { 0 }
}

pub spec fn Odds.ticket_count(self) -> Int { @total.value() }

pub spec fn Odds.is_certain(self, item: Str) -> Bool {
  @ticket_count() == 1 and every other: Text {
    @held_by(other) == if other == item { 1 } else { 0 }
  }
}

pub fn Odds.certain(item: Str) -> Odds {
  claim result.is_certain(item)

  var tickets = Map<Text, Integer>()
  tickets[item] = Integer.from_int(1)
  Odds { tickets, total: Integer.from_int(1) }
}

pub fn Odds.chance(self, item: Str) -> Fraction {
  claim result.equals(@held_by(item), @ticket_count())

  Fraction(@tickets.get(item) else Integer.from_int(0), @total)
}

pub fn Odds.gives(self, item: Str) -> Bool {
  claim result == (@held_by(item) > 0)

  @tickets.get(item) is some(held) and not held.is_zero()
}

// This is far quicker than comparing two fractions, since nothing has to be reduced.
pub fn Odds.gives_as_often(self, other: Odds, item: Str) -> Bool {
  claim result == (@held_by(item) * other.ticket_count() == other.held_by(item) * @ticket_count())

  held = @tickets.get(item) else return other.tickets.get(item)?.is_zero() else true
  other_held = other.tickets.get(item) else return held.is_zero()
  held.mul(other.total).compare(other_held.mul(@total)) == 0
}

pub fn Odds.items(self) -> List<Text> {
  claim result.sum(item => @held_by(item)) == @ticket_count()

  prove @tickets.keys().map(item => @held_by(item)) == @tickets.values().map(held => held.value())
  @tickets.keys()
}

// Picks one of the choices by weight, and then rolls on it.
pub fn mix(choices: [Choice]) -> Odds {
  require total_weight(choices) > 0
  proved require choices.sum(choice => Int(choice.weight)) > 0
  claim is_mix(result, choices)

  var unit = Integer.from_int(1)
  for choice in choices { unit = least_common_multiple(unit, choice.odds.total) }

  deal(choices, unit)
}

// Each choice gets `unit` tickets for each point of its weight, and passes them on to its items in
// its own proportions, with none left over. So each item's chance is the weighted average.
pub spec fn is_mix(odds: Odds, choices: [Choice]) -> Bool {
  any unit: Integer { is_dealt(odds, choices, unit.value()) }
}

pub spec fn is_dealt(odds: Odds, choices: [Choice], unit: Int) -> Bool {
  odds.ticket_count() == unit * choices.sum(choice => Int(choice.weight))
    and (every choice in choices { unit % choice.odds.ticket_count() == 0 })
    and every item: Text {
      odds.held_by(item) == choices.sum(choice => dealt(choice, unit, item))
    }
}

pub spec fn dealt(choice: Choice, unit: Int, item: Str) -> Int {
  unit / choice.odds.ticket_count() * choice.weight * choice.odds.held_by(item)
}

fn total_weight(choices: [Choice]) -> Int { choices.sum(choice => Int(choice.weight)) }

fn deal(choices: [Choice], unit: Integer) -> Odds {
  proved require unit.value() > 0 and choices.sum(choice => Int(choice.weight)) > 0
  claim is_dealt(result, choices, unit.value())

  var tickets = Map<Text, Integer>()
  for at, choice in choices {
    invariant tickets.values().sum(held => held.value())
      == unit.value() * choices[..at].sum(done => Int(done.weight))
    invariant every _, held in tickets { held.value() >= 0 }
    invariant every done in choices[..at] { unit.value() % done.odds.ticket_count() == 0 }
    invariant every item: Text {
      held_in(tickets, item) == choices[..at].sum(done => dealt(done, unit.value(), item))
    }

    scale = divide_exactly(unit, choice.odds.total).mul_int(choice.weight)

    // An entry that's switched off mustn't list items that can't drop.
    if choice.weight > 0 { add_scaled(edit tickets, choice.odds, scale) }
  }

  Odds { tickets, total: unit.mul_int(total_weight(choices)) }
}

spec fn held_in(tickets: Map<Text, Integer>, item: Str) -> Int {
  if tickets.get(item) is some(held) { held.value() } else { 0 }
}

fn add_scaled(edit tickets: Map<Text, Integer>, odds: Odds, scale: Integer) {
  proved require scale.value() >= 0 and every _, held in tickets { held.value() >= 0 }
  claim every _, held in tickets { held.value() >= 0 }
  claim tickets.values().sum(held => held.value())
    == (old tickets).values().sum(held => held.value()) + scale.value() * odds.ticket_count()
  claim every item: Text {
    held_in(tickets, item) == held_in(old tickets, item) + scale.value() * odds.held_by(item)
  }

  for at in 0..odds.tickets.size {
    invariant tickets.values().sum(held => held.value())
      == (old tickets).values().sum(held => held.value())
        + scale.value() * odds.tickets.values()[..at].sum(held => held.value())
    invariant every item: Text {
      is_done = odds.tickets.position(item) is some(place) and place < at
      held_in(tickets, item)
        == held_in(old tickets, item) + if is_done { scale.value() * odds.held_by(item) } else { 0 }
    }

    item = odds.tickets.key_at(at)
    held = odds.tickets.value_at(at)
    tickets[item] = (tickets.get(item) else Integer.from_int(0)).add(scale.mul(held))
  }
}
