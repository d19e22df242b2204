// What can be wrong with a set of tables. checks.stet and loot/solving.stet look for these faults.
import ./tables {
  Tables, Target, always_in, max_rolls, promised_max_rolls, rolls_in, total_in, total_rolls_in,
}

// Paths are traced and drawn by recursion, so their length has to have a limit.
pub const max_nesting = 50

pub type Fault =
  | no_chest
  | no_weight(table: Text)
  | missing_table(table: Text, missing: Text)
  | cycle(path: List<Text>)
  | too_deep(table: Text)
  | stray_always(table: Text, target: Target)
  | too_many_rolls(table: Text, total: Int)

pub fn Fault.text(self) -> Text {
  match self {
    :no_chest => "There's no chest for players to open."
    :no_weight(table) => "{table} has no entry with any weight."
    :missing_table(table, missing) => "{table} rolls on {missing}, which doesn't exist."
    :cycle(path) => "{path[0]} rolls on itself: {path.join(" → ")}."
    :too_deep(table) => "{table} nests more than {max_nesting} tables deep."
    :stray_always(table, _) => "Only a chest has always lines, and {table} is a table."
    :too_many_rolls(table, total) =>
      "The rolls and always counts of {table} come to {total}, and the most is {max_rolls}."
  }
}

// What each fault says about the tables.
pub spec fn Fault.is_true_of(self, tables: Tables, nesting_limit: Int) -> Bool {
  match self {
    :no_chest => every name, _ in tables { rolls_in(tables, name) == 0 }
    :no_weight(table) => tables.has(table) and total_in(tables, table) == 0
    :missing_table(table, missing) => rolls_on(tables, table, missing) and not tables.has(missing)
    :cycle(path) => path.size >= 2 and path[0] == path[path.size - 1] and is_chain(tables, path)
    :too_deep(table) => tables.has(table) and nests_deeper(tables, table, nesting_limit)
    :stray_always(table, target) =>
      rolls_in(tables, table) == 0 and always_in(tables, table, target) > 0
    :too_many_rolls(table, total) =>
      total == total_rolls_in(tables, table) and total > promised_max_rolls
  }
}

pub spec fn is_sound(tables: Tables, nesting_limit: Int) -> Bool {
  every fault: Fault { not fault.is_true_of(tables, nesting_limit) }
}

pub spec fn rolls_on(tables: Tables, outer: Text, inner: Text) -> Bool {
  tables.get(outer) is some(table) and table.needs(inner)
}

pub spec fn is_chain(tables: Tables, path: [Text]) -> Bool {
  every at in 1..path.size { rolls_on(tables, path[at - 1], path[at]) }
}

// Whether a chain that starts at this table can have more than `limit` tables in it.
pub spec fn nests_deeper(tables: Tables, name: Text, limit: Int) -> Bool {
  decreases max(limit, 0)

  limit <= 0 or any inner: Text {
    rolls_on(tables, name, inner) and nests_deeper(tables, inner, limit - 1)
  }
}
