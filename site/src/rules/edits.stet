// The differences between two versions, as edits that can be made one at a time.
import ./tables { Rolls, Table, Tables, Target, Weight }

// A weight of none means that there's no such entry, and rolls of none that it isn't a chest.
pub type Change =
  | entry(target: Target, from: Weight?, to: Weight?)
  | rolls(from: Rolls?, to: Rolls?)
  | add_table(Table)
  | remove_table(Table)

pub data Edit { table: Text, change: Change }

// No two of the edits touch the same thing, so any of them can be made without the others.
pub fn between(before: Tables, after: Tables) -> List<Edit> {
  var found = List<Edit>()
  for name, table in after {
    if before.get(name) is some(was) {
      for change in changes(was, table) { found.push(Edit { table: name, change }) }
    } else {
      found.push(Edit { table: name, change: :add_table(table) })
    }
  }

  for name, table in before {
    if not after.has(name) {
      found.push(Edit { table: name, change: :remove_table(table) })
    }
  }

  found
}

fn changes(before: Table, after: Table) -> List<Change> {
  var found = List<Change>()
  if before.rolls != after.rolls { found.push(:rolls(before.rolls, after.rolls)) }
  for target, weight in after.entries {
    was = before.entries.get(target)
    if was != weight { found.push(:entry(target, was, weight)) }
  }

  for target, weight in before.entries {
    if not after.entries.has(target) { found.push(:entry(target, weight, none)) }
  }

  found
}

pub fn applied(start: Tables, chosen: [Edit]) -> Tables {
  var edited = copy start
  for one in chosen { apply(edit edited, one) }
  edited
}

fn apply(edit edited: Tables, one: Edit) {
  match one.change {
    :entry(target, _, some(weight)) => edited[one.table].entries[target] = weight
    :entry(target, _, none) => edited[one.table].entries.retain((other, _) => other != target)
    :rolls(_, rolls) => edited[one.table].rolls = rolls
    :add_table(table) => edited[one.table] = table
    :remove_table(_) => edited.retain((name, _) => name != one.table)
  }
}

// Whether the edit adds, removes or reweighs an entry for this item.
pub fn Edit.names(self, item: Str) -> Bool {
  wanted = Target.item(item)
  match @change {
    :entry(target, _, _) => target == wanted
    :rolls(_, _) => false
    :add_table(table) | :remove_table(table) => table.entries.has(wanted)
  }
}
