import ./loot { Loot }
import ./measure { Measure }
import ./paths { DropPath }
import ./review { Refusal, Review, Verdict }
import ./tables { Rolls, Table, Tables, Target, Weight }

// Builds a table from lines such as "always 2 Key, 3 Coin, 1 @Gear".
pub fn table_of(entries: Str, rolls: Rolls? = none) -> Table {
  var table = Table { rolls }
  for entry in entries.split(',') {
    always = entry.trim().strip_prefix("always ")
    (digits, some(name)) = (always else entry.trim()).cut(' ') else panic("an entry has a name")
    target: Target = if name.strip_prefix("@") is some(inner) { :table(inner) } else { :item(name) }
    number = digits.to_int() else panic("an entry has a number")
    if always is none {
      table.entries[target] = Weight(number)
    } else {
      table.always[target] = Rolls(number)
    }
  }

  table
}

// Builds tables from text such as "Box: 3 Coin, 1 @Gear; Gear: 1 Sword". The first is a chest.
pub fn tables_of(text: Str, rolls: Rolls = 1) -> Tables {
  var built = Tables()
  for part in text.split(';') {
    (name, some(entries)) = part.trim().cut(':') else panic("a table has entries")
    table = table_of(entries, rolls: if built.is_empty() { rolls } else { none })
    built[name] = table
  }

  built
}

pub fn loot_of(text: Str, rolls: Rolls = 1) -> Loot { Loot(tables_of(text, rolls: rolls)) }

// There are few names, so that generated tables often share them.
pub type Few = Int where 0 <= it <= 3

// One step in making up some tables.
pub type Stroke =
  | item(Few, Few, u8)
  | link(Few, Few, u8)
  | chest(Few, Few)
  | always(at: Few, name: Few, is_table: Bool, is_double: Bool)

// Makes tables that are always valid, of which "T0" is a chest. Links only go one way, and
// `is_reversed` says which, so that merging two sketches can make a cycle.
pub fn sketch(strokes: [Stroke], is_reversed: Bool = false) -> Tables {
  var made = tables_of("T0: 1 Dust")
  for stroke in strokes {
    match stroke {
      :item(at, item, weight) =>
        made.get_or_insert("T{at}", table_of("1 Dust")).entries[:item("I{item}")] = weight
      :chest(at, more) => made.get_or_insert("T{at}", table_of("1 Dust")).rolls = more + 1
      :link(a, b, weight) if a != b => {
        (outer, inner) = in_order(a, b, is_reversed)
        _ = made.get_or_insert("T{inner}", table_of("1 Dust"))
        made.get_or_insert("T{outer}", table_of("1 Dust")).entries[:table("T{inner}")] = weight
      }
      :link(_, _, _) => {}
      :always(a, b, is_table, is_double) => {
        is_link = is_table and a != b
        (outer, inner) = if is_link { in_order(a, b, is_reversed) } else { (a, b) }
        if is_link { _ = made.get_or_insert("T{inner}", table_of("1 Dust")) }
        target: Target = if is_link { :table("T{inner}") } else { :item("I{inner}") }
        edit chest = made.get_or_insert("T{outer}", table_of("1 Dust"))
        chest.rolls = chest.rolls else 1
        chest.always[target] = if is_double { 2 } else { 1 }
      }
    }
  }

  made
}

fn in_order(a: Few, b: Few, is_reversed: Bool) -> (Few, Few) {
  if (a < b) != (is_reversed and a * b > 0) { (a, b) } else { (b, a) }
}

pub const sketched_items: List<Text> = ["Dust", "I0", "I1", "I2", "I3"]
pub const sketched_tables: List<Text> = ["T0", "T1", "T2", "T3"]

// One thing that a reviewer does to a review of sketches.
pub type Move = decide(List<Few>, Verdict) | lock(Few, Few, Measure) | unlock(Few, Few, Measure)

// Returns the refusals that the moves met.
pub fn play(edit current: Review, moves: [Move]) -> List<Refusal> {
  var refusals = List<Refusal>()
  for move in moves {
    match move {
      :decide(chosen, verdict) => {
        positions = chosen.map(at => Size(at))
        current.decide(positions, verdict) catch refusal { refusals.push(refusal) }
      }
      :lock(chest, item, measure) => current.lock("T{chest}", "I{item}", measure: measure)
      :unlock(chest, item, measure) => current.unlock("T{chest}", "I{item}", measure: measure)
    }
  }

  refusals
}

// Such as "Golden Chest → Rare Gear → Flame Sword".
pub fn route(path: DropPath) -> Text {
  start: List<Target> = if path.roll.always is some(target) { [target] } else { [] }
  stops = start + path.steps.map(step => step.target)
  ([path.roll.chest] + stops.map(stop => stop.name())).join(" → ")
}
