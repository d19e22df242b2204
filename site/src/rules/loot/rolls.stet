// Which tables are chests, and what rolls a player gets from each.
part of loot

pub fn Loot.chests(self) -> List<Text> { @tables.keys().filter(name => @rolls(name) > 0) }

// A chest that isn't in these tables is never opened, so it has no rolls.
pub fn Loot.rolls(self, chest: Str) -> Size {
  claim result == rolls_in(@tables, chest)

  @tables.get(chest)?.rolls else 0
}

pub fn Loot.has_always_lines(self, chest: Str) -> Bool {
  @tables.get(chest) is some(table) and not table.always.is_empty()
}

// How many of these rolls a player gets.
pub fn Loot.count(self, roll: Roll) -> Size {
  claim result == count_in(@tables, roll)

  target = roll.always else return @rolls(roll.chest)
  @tables.get(roll.chest)?.always.get(target) else 0
}

// The chest's own rolls, even if it has none here, and then its always lines.
pub fn Loot.kinds_of_roll(self, chest: Str) -> List<Roll> {
  claim result == kinds_in(@tables, chest)
  claim every roll in result { roll.chest == chest }
  claim every roll: Roll {
    if roll.chest == chest and count_in(@tables, roll) > 0 { result.has(roll) }
  }

  targets = @tables.get(chest)?.always.keys() else []
  [Roll { chest }] + targets.map(target => Roll { chest, always: target })
}

pub fn kinds_in_either(a: Loot, b: Loot, chest: Str) -> List<Roll> {
  claim every roll in result { roll.chest == chest }
  claim every roll: Roll {
    if roll.chest == chest and count_in(a.tables, roll) + count_in(b.tables, roll) > 0 {
      result.has(roll)
    }
  }

  Set.of(a.kinds_of_roll(chest) + b.kinds_of_roll(chest)).keys()
}

// Where every path's chance starts: at one, or at zero if there's no such roll to make.
pub fn Loot.chance_made(self, roll: Roll) -> Fraction {
  if @count(roll) > 0 { fraction.one } else { fraction.zero }
}
