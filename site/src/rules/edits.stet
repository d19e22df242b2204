// The differences between two versions, as edits that can be made one at a time.
import ./tables {
  Aspect, Roll, Rolls, Table, Tables, Target, Weight, promised_max_rolls, setting_in,
}

// A weight or a count of none means that there's no such line, and rolls of none that it isn't a
// chest.
pub type Change =
  | entry(target: Target, from: Weight?, to: Weight?)
  | rolls(from: Rolls?, to: Rolls?)
  | always(target: Target, from: Rolls?, to: Rolls?)
  | add_table(Table)
  | remove_table(Table)

pub data Edit { table: Text, change: Change }

// Adding or removing a table covers all that's in it.
pub spec fn Change.covers(self, aspect: Aspect) -> Bool {
  match self {
    :entry(target, _, _) => aspect == :entry(target)
    :rolls(_, _) => aspect == :rolls
    :always(target, _, _) => aspect == :always(target)
    :add_table(_) | :remove_table(_) => true
  }
}

// What a change says that an aspect was, and what it becomes.
pub spec fn Change.settings(self, aspect: Aspect) -> (Int?, Int?) {
  match self {
    :entry(_, from, to) => (from.map(it => Int(it)), to.map(it => Int(it)))
    :rolls(from, to) | :always(_, from, to) => (from.map(it => Int(it)), to.map(it => Int(it)))
    :add_table(table) => (none, table.setting(aspect))
    :remove_table(table) => (table.setting(aspect), none)
  }
}

// The aspect that a change is mainly about.
pub spec fn Change.subject(self) -> Aspect {
  match self {
    :entry(target, _, _) => :entry(target)
    :rolls(_, _) => :rolls
    :always(target, _, _) => :always(target)
    :add_table(_) | :remove_table(_) => :presence
  }
}

pub spec fn Edit.covers(self, name: Text, aspect: Aspect) -> Bool {
  @table == name and @change.covers(aspect)
}

// The edit is a real difference, and it has the old and the new values right.
pub spec fn Edit.is_between(self, before: Tables, after: Tables) -> Bool {
  subject = @change.subject()
  setting_in(before, @table, subject) != setting_in(after, @table, subject)
    and (subject == :presence or (before.has(@table) and after.has(@table)))
    and every aspect: Aspect {
      if @change.covers(aspect) {
        @change.settings(aspect)
          == (setting_in(before, @table, aspect), setting_in(after, @table, aspect))
      }
    }
}

// Each edit is a real difference, none is listed twice, and no difference is left out.
pub spec fn are_between(all: [Edit], before: Tables, after: Tables) -> Bool {
  (every one in all { one.is_between(before, after) })
    and are_distinct(all)
    and every name: Text { cover_table(all, name, before, after) }
}

spec fn are_distinct(all: [Edit]) -> Bool {
  every later in 0..all.size {
    every at in 0..later {
      all[at].table != all[later].table or all[at].change.subject() != all[later].change.subject()
    }
  }
}

spec fn cover_table(all: [Edit], name: Text, before: Tables, after: Tables) -> Bool {
  every aspect: Aspect {
    setting_in(before, name, aspect) == setting_in(after, name, aspect)
      or any one in all { one.covers(name, aspect) }
  }
}

// No two of the edits touch the same thing, so any of them can be made without the others.
pub fn between(before: Tables, after: Tables) -> List<Edit> {
  claim are_between(result, before, after)

  var found = List<Edit>()
  for name, table in after {
    invariant every one in found {
      one.is_between(before, after) and after.has(one.table) and not _rest.has(one.table)
    }

    invariant every done, _ in after { _rest.has(done) or cover_table(found, done, before, after) }

    if before.get(name) is some(was) {
      found.append(changes(was, table).map(change => Edit { table: name, change }))
    } else {
      found.push(Edit { table: name, change: :add_table(table) })
    }
  }

  for name, table in before {
    invariant every one in found {
      one.is_between(before, after) and (after.has(one.table) or not _rest.has(one.table))
    }

    invariant are_distinct(found)
    invariant every done: Text {
      (_rest.has(done) and not after.has(done)) or cover_table(found, done, before, after)
    }

    if not after.has(name) {
      found.push(Edit { table: name, change: :remove_table(table) })
    }
  }

  found
}

spec fn Change.is_within(self, before: Table, after: Table) -> Bool {
  (was, now) = (before.setting(@subject()), after.setting(@subject()))
  was != now and @settings(@subject()) == (was, now)
}

spec fn lists(found: [Change], aspect: Aspect) -> Bool {
  any change in found { change.subject() == aspect }
}

fn changes(before: Table, after: Table) -> List<Change> {
  claim every change in result { change.is_within(before, after) }
  claim result.all_distinct(change => change.subject())
  claim every aspect: Aspect {
    before.setting(aspect) == after.setting(aspect) or lists(result, aspect)
  }

  var found = List<Change>()
  if before.rolls != after.rolls { found.push(:rolls(before.rolls, after.rolls)) }
  recounted = differing(before.always, after.always)
  for at, target in recounted {
    invariant every done: Target {
      lists(found, :always(done)) == recounted[..at].has(done) and not lists(found, :entry(done))
    }

    found.push(:always(target, before.always.get(target), after.always.get(target)))
  }

  reweighed = differing(before.entries, after.entries)
  for at, target in reweighed {
    invariant lists(found, :rolls) == (before.rolls != after.rolls)
    invariant every done: Target { lists(found, :always(done)) == recounted.has(done) }
    invariant every done: Target { lists(found, :entry(done)) == reweighed[..at].has(done) }

    found.push(:entry(target, before.entries.get(target), after.entries.get(target)))
  }

  found
}

// The targets whose lines are new or changed, and then those whose lines have gone.
fn differing<N: Equal + Copy>(before: Map<Target, N>, after: Map<Target, N>) -> List<Target> {
  claim result.all_distinct(target => target)
  claim every target: Target {
    result.has(target) == (before.get(target) != after.get(target))
  }

  after.keys().filter(target => before.get(target) != after.get(target))
    + before.keys().filter(target => not after.has(target))
}

// What the chosen edits cover is as one of them says, and all the rest is as it was.
pub spec fn are_applied(edited: Tables, start: Tables, chosen: [Edit]) -> Bool {
  every name: Text {
    every aspect: Aspect {
      now = setting_in(edited, name, aspect)
      if any one in chosen { one.covers(name, aspect) } {
        any one in chosen {
          one.covers(name, aspect) and now == one.change.settings(aspect).1
        }
      } else {
        now == setting_in(start, name, aspect)
      }
    }
  }
}

pub fn applied(start: Tables, chosen: [Edit]) -> Tables {
  claim are_applied(result, start, chosen)

  var edited = copy start
  for one in chosen { apply(edit edited, one) }
  edited
}

fn apply(edit edited: Tables, one: Edit) {
  // An edit changes only what it names.
  claim every name: Text {
    every aspect: Aspect {
      setting_in(edited, name, aspect)
        == if one.covers(name, aspect) {
          one.change.settings(aspect).1
        } else {
          setting_in(old edited, name, aspect)
        }
    }
  }

  match one.change {
    :entry(target, _, some(weight)) => edited[one.table].entries[target] = weight
    :entry(target, _, none) => edited[one.table].entries.retain((other, _) => other != target)
    :rolls(_, rolls) => edited[one.table].rolls = rolls
    :always(target, _, some(count)) => edited[one.table].always[target] = count
    :always(target, _, none) => edited[one.table].always.retain((other, _) => other != target)
    :add_table(table) => edited[one.table] = table
    :remove_table(_) => edited.retain((name, _) => name != one.table)
  }
}

pub fn Edit.recounts(self, roll: Roll) -> Bool {
  claim result == @covers(roll.chest, roll.aspect())

  @table == roll.chest and match @change {
    :entry(_, _, _) => false
    :rolls(_, _) => roll.always is none
    :always(target, _, _) => roll.always == target
    :add_table(_) | :remove_table(_) => true
  }
}

// The target's weight in the edit's table, before and after. Both are 0 if the edit isn't about it.
pub fn Edit.weights_of(self, target: Target) -> (Weight, Weight) {
  match @change {
    :entry(edited, from, to) if edited == target => (from else 0, to else 0)
    :entry(_, _, _) | :rolls(_, _) | :always(_, _, _) => (0, 0)
    :add_table(table) => (0, table.weight_of(target))
    :remove_table(table) => (table.weight_of(target), 0)
  }
}

// The weight or the count that the edit gives, if it adds or changes an entry or an always line.
pub fn Edit.number(self) -> Int? {
  claim result
    == if @change is :entry(_, _, _) | :always(_, _, _) {
      @change.settings(@change.subject()).1
    } else {
      none
    }

  match @change {
    :entry(_, _, to) => Int(try to)
    :always(_, _, to) => Int(try to)
    else => none
  }
}

// The number that the edit replaces, if it changes an entry or an always line.
pub fn Edit.live_number(self) -> Int? {
  match @change {
    :entry(_, from, _) => Int(try from)
    :always(_, from, _) => Int(try from)
    else => none
  }
}

// Returns none if the edit has no number, or if no such line can have this one.
pub fn Edit.with_number(self, number: Int) -> Edit? {
  claim (result is not none) == match @change {
    :entry(_, _, some(_)) => 0 <= number <= 4_000_000_000
    :always(_, _, some(_)) => 1 <= number <= promised_max_rolls
    else => false
  }

  claim if result is some(other) {
    other.table == @table
      and other.change.subject() == @change.subject()
      and other.number() == number
      and other.live_number() == @live_number()
  }

  change: Change = match @change {
    :entry(target, from, some(_)) => :entry(target, from, try Weight.of(number))
    :always(target, from, some(_)) => :always(target, from, try Rolls.of(number))
    else => return none
  }

  Edit { table: @table, change }
}

// Once an edit's new number is in the proposal, the edits are still exactly the differences.
pub proof fn renumbered_are_between(
  all: [Edit],
  next: [Edit],
  position: Size,
  number: Int,
  before: Tables,
  after: Tables,
  renumbered: Tables,
) {
  require are_between(all, before, after) and position < all.size and next.size == all.size
  require every at, one in all { at == position or next[at] == one }
  require all[position].with_number(number) == next[position]
  require next[position].live_number() != number
  require are_applied(renumbered, after, [next[position]])

  claim are_between(next, before, renumbered)

  spec one = next[position]
  prove all[position].is_between(before, after)
  prove every name: Text {
    every aspect: Aspect {
      one.covers(name, aspect) == all[position].covers(name, aspect)
        and setting_in(renumbered, name, aspect)
          == if one.covers(name, aspect) { some(number) } else { setting_in(after, name, aspect) }
    }
  }

  prove every name: Text { renumbered.has(name) == after.has(name) } by {
    prove setting_in(renumbered, name, :presence) == setting_in(after, name, :presence)
  }

  prove one.is_between(before, renumbered)
  prove every at, other in next { other.is_between(before, renumbered) } by {
    prove all[at].is_between(before, after)
  }

  prove are_distinct(next)
}
