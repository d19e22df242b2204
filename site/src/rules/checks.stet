// The checks that take one table at a time. A loop, or nesting that's too deep, only shows as the
// tables are solved.
import ./faults { Fault, max_nesting }
import ./tables { Tables, max_rolls, promised_max_rolls, total_in, total_rolls_in }

pub spec fn has_every_inner(tables: Tables) -> Bool {
  every _, table in tables {
    every inner: Text {
      if table.needs(inner) { tables.has(inner) }
    }
  }
}

pub fn check_entries(tables: Tables) fails Fault {
  claim if fails fault {
    fault is not :too_deep(_) and fault.is_true_of(tables, max_nesting)
  }

  claim if succeeds {
    has_every_inner(tables) and every name, _ in tables { total_in(tables, name) > 0 }
  }

  for name, table in tables {
    if table.total_weight() == 0 { fail Fault.no_weight(name) }
    for inner in table.needed_tables() {
      if not tables.has(inner) { fail Fault.missing_table(name, inner) }
    }
  }
}

pub fn check_always_lines(tables: Tables) fails Fault {
  claim if fails fault {
    fault is not :too_deep(_) and fault.is_true_of(tables, max_nesting)
  }

  claim if succeeds {
    every name, table in tables {
      (table.rolls is not none or table.always.is_empty())
        and total_rolls_in(tables, name) <= promised_max_rolls
    }
  }

  for name, table in tables {
    if table.rolls is none and not table.always.is_empty() {
      fail Fault.stray_always(name, table.always.key_at(0))
    }

    if table.total_rolls() > max_rolls { fail Fault.too_many_rolls(name, table.total_rolls()) }
  }
}
