// Why a comparison lists every item that could drop.
part of comparison

// The targets of the chest, and of each table that's been seen, have been seen too, unless that
// table is still waiting.
spec fn is_explored(
  seen: Set<Target>,
  waiting: [Text],
  before: Loot,
  after: Loot,
  chest: Str,
) -> Bool {
  every name: Text {
    if (name == chest or seen.has(:table(name))) and not waiting.has(name) {
      every target: Target {
        if is_in_either(before, after, chest, name, target) { seen.has(target) }
      }
    }
  }
}

proof fn explored_has_every_drop(seen: Set<Target>, before: Loot, after: Loot, chest: Text) {
  require is_explored(seen, [], before, after, chest)

  claim every item: Text {
    if could_drop(before, after, chest, item) { seen.has(:item(item)) }
  } by {
    prove every mixed: Loot {
      every roll: Roll {
        if is_mix_of(mixed, before, after, chest)
            and roll.chest == chest
            and not seen.has(:item(item)) {
          not mixed.can_give(roll, item)
        }
      }
    } by {
      if roll.source() is :table(name) and mixed.can_give(roll, item) {
        unseen_never_drops(seen, mixed, chest, name, item)
      }
    }
  }
}

proof fn unseen_never_drops(seen: Set<Target>, mixed: Loot, chest: Text, name: Text, item: Text) {
  require is_explored(seen, [], mixed, mixed, chest) and not seen.has(:item(item))
  require name == chest or seen.has(:table(name))
  decreases mixed.height(name)

  claim mixed.held(:table(name), item) == 0

  if mixed.tables.get(name) is some(table) {
    prove every target in table.entries.keys() { mixed.held_through(name, target, item) == 0 } by {
      prove is_in_either(mixed, mixed, chest, name, target)
      if target is :table(inner) {
        loot.inner_tables_are_lower(mixed, name, inner)
        unseen_never_drops(seen, mixed, chest, inner, item)
      }
    }

    loot.chances_are_weighted_averages(mixed, name, item)
  }
}
