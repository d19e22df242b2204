// Two versions of the tables, and what tracing needs to know about them for every chest.
import ./edits { Edit }
import ./faults
import ./loot { Loot }
import ./tables { Tables }

pub type Diff {
  pub readonly before: Loot,
  pub readonly after: Loot,
  pub readonly edits: List<Edit>,
  // These also have the tables that only the other version has, so that an entry for one has
  // chances to give.
  pub readonly full_before: Loot,
  pub readonly full_after: Loot,
}
  claim edits.are_between(@edits, @before.tables, @after.tables)
  claim is_filled_out(@full_before.tables, @before.tables, @after.tables)
  claim is_filled_out(@full_after.tables, @after.tables, @before.tables)

pub spec fn is_filled_out(full: Tables, version: Tables, other: Tables) -> Bool {
  every name: Text {
    identical(full.get(name), if version.has(name) { version.get(name) } else { other.get(name) })
  }
}

pub fn Diff.new(before: Loot, after: Loot) -> Diff {
  claim identical(result.before, before) and identical(result.after, after)

  found = edits.between(before.tables, after.tables)
  Diff {
    before,
    after,
    edits: found,
    full_before: filled_out(before, after),
    full_after: filled_out(after, before),
  }
}

// Adds the tables that only the other version has. A chain of those can lead into a chain of this
// version's, so the result may nest twice as deep.
fn filled_out(version: Loot, other: Loot) -> Loot {
  claim is_filled_out(result.tables, version.tables, other.tables)

  if other.tables.all((name, _) => version.tables.has(name)) { return version }
  var all = copy version.tables
  for name, table in other.tables {
    if not version.tables.has(name) { all[name] = table }
  }

  Loot(all, nesting_limit: 2 * faults.max_nesting) catch _ {
    panic("none of this version's tables rolls on an added one, so these are valid")
  }
}
