// Makes a Loot, by working out each table's odds from those of the tables that it rolls on.
part of loot

// Works from the innermost tables outward. Any that are never ready are waiting on a cycle.
pub fn Loot.new(tables: Tables, nesting_limit: Int = max_nesting) -> Loot fails Fault {
  claim if succeeds { identical(result.tables, tables) }

  // Tables are let in exactly when they're sound, and the fault that's reported is a real one.
  claim succeeds == is_sound(tables, nesting_limit)
  claim if fails fault { fault.is_true_of(tables, nesting_limit) }
  claim terminates

  checks.check_entries(tables)
  checks.check_always_lines(tables)
  var solved = Map<Text, Solved>()
  loop {
    invariant are_solutions(solved, tables) and are_heights(solved, tables, nesting_limit)
    decreases tables.keys().count(name => not solved.has(name))

    before = solved.size
    spec unsolved = tables.keys().count(name => not solved.has(name))
    for name, table in tables {
      invariant are_solutions(solved, tables) and are_heights(solved, tables, nesting_limit)
      invariant solved.size >= before
      invariant tables.keys().count(other => not solved.has(other)) + solved.size
        <= unsolved + before
      invariant if solved.size == before {
        every done, other in tables {
          _rest.has(done) or solved.has(done) or is_waiting(other, solved)
        }
      }

      if solved.has(name) { continue }
      own = solve(table, solved) else continue
      prove nests_deeper(tables, name, own.height - 1)
      if own.height > nesting_limit { fail Fault.too_deep(name) }
      solved[name] = own
    }

    if solved.size == before { break }
  }

  if not tables.all((name, _) => solved.has(name)) { fail Fault.cycle(find_cycle(tables, solved)) }
  if tables.all((_, table) => table.rolls is none) { fail Fault.no_chest }
  checked = Loot { tables, solved }
  proof solved_is_sound(checked, nesting_limit)
  checked
}

spec fn are_solutions(solved: Map<Text, Solved>, tables: Tables) -> Bool {
  every name, own in solved {
    tables.get(name) is some(table) and is_solution(own, table, solved)
  }
}

spec fn are_heights(solved: Map<Text, Solved>, tables: Tables, limit: Int) -> Bool {
  every name, own in solved {
    own.height <= limit and nests_deeper(tables, name, own.height - 1)
  }
}

spec fn is_waiting(table: Table, solved: Map<Text, Solved>) -> Bool {
  any inner: Text { table.needs(inner) and not solved.has(inner) }
}

// Returns none if the table rolls on one that isn't solved yet.
fn solve(table: Table, solved: Map<Text, Solved>) -> Solved? {
  proved require table.entries.values().sum(weight => Int(weight)) > 0
  claim (result is none) == is_waiting(table, solved)
  claim if result is some(own) {
    is_solution(own, table, solved) and is_one_above(own.height, table, solved)
  }

  var choices = List<Choice>(), height = try height_by_always_lines(table, solved)
  for at in 0..table.entries.size {
    invariant height >= 1 and is_one_above(height, table, solved)

    odds = match table.entries.key_at(at) {
      :item(item) => Odds.certain(item)
      :table(name) => {
        inner = try solved.get(name)
        height = max(height, inner.height + 1)
        inner.odds
      }
    }

    choices.push(Choice { weight: table.entries.value_at(at), odds })
  }

  Solved { odds: mix(choices), height, choices: proof_only(choices) }
}

fn height_by_always_lines(table: Table, solved: Map<Text, Solved>) -> Int? {
  claim if result is some(height) {
    height >= 1 and is_one_above(height, table, solved) and every name: Text {
      if table.always.has(:table(name)) {
        solved.get(name) is some(inner) and inner.height < height
      }
    }
  } else {
    is_waiting(table, solved)
  }

  var height = 1
  for target, _ in table.always {
    invariant every name: Text {
      if table.always.has(:table(name)) and not _rest.has(:table(name)) {
        solved.get(name) is some(inner) and inner.height < height
      }
    }

    if target is :table(name) { height = max(height, (try solved.get(name)).height + 1) }
  }

  height
}

spec fn is_one_above(height: Int, table: Table, solved: Map<Text, Solved>) -> Bool {
  height == 1 or any name, inner in solved { table.needs(name) and height == inner.height + 1 }
}

// Each unsolved table rolls on an unsolved one, so following them has to come round again.
fn find_cycle(tables: Tables, solved: Map<Text, Solved>) -> List<Text> {
  proved require checks.has_every_inner(tables) and any name, _ in tables { not solved.has(name) }
  proved require every name, table in tables { solved.has(name) or is_waiting(table, solved) }
  claim result.size >= 2 and result[0] == result[result.size - 1] and is_chain(tables, result)
  claim never panics

  var path = List<Text>(), candidates = tables.keys()
  loop {
    invariant is_chain(tables, path)
    invariant every next in candidates { tables.has(next) }
    invariant any next in candidates { not solved.has(next) }
    decreases tables.keys().count(other => not path.has(other))
    invariant if path.last() is some(last) {
      every next in candidates { rolls_on(tables, last, next) }
    }

    name = candidates.first_where(it => not solved.has(it)) else panic("this table could be solved")
    start = path.find(name)
    path.push(name)
    if start is some(at) { return path[at..] }
    candidates = tables[name].needed_tables()
  }
}
