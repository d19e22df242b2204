// The format for programs to write:
//
//     {"tables": [{"name": "Golden Chest", "rolls": 3,
//       "always": [{"item": "Key", "count": 2}], "entries": [
//       {"item": "Gold Coins", "weight": 9}, {"table": "Rare Gear", "weight": 1}]}]}
import json { Json }
import ../rules/loot { Loot }
import ../rules/tables { Rolls, Tables, Target, Weight }
import ./builder { Builder, Problem }

data Document is Json { tables: List<JsonTable> }

data JsonTable is Json {
  name: Text,
  rolls: Int?,
  always: List<JsonAlways>?,
  entries: List<JsonEntry>,
}

data JsonAlways is Json { item: Text? = none, table: Text? = none, count: Int }
data JsonEntry is Json { item: Text? = none, table: Text? = none, weight: Int }

pub fn read(text: Str) -> Loot fails Problem {
  document = decode(text) catch json.Error(error) {
    line = error.offset.map(offset => text.first_bytes(offset).bytes.count(it => it == '\n') + 1)
    fail Problem {
      message: "{if error.path.is_empty() { "The text" } else { error.path }} {error.reason}.",
      line,
    }
  }

  var built = Builder()
  for table in document.tables {
    built.begin_table(table.name, table.rolls is not none)
    if table.rolls is not none { built.set_rolls(table.rolls) }
    for line in table.always else [] {
      built.add_always(target_of(line.item, line.table, "always line of {table.name}"), line.count)
    }

    for entry in table.entries {
      built.add_entry(target_of(entry.item, entry.table, "entry of {table.name}"), entry.weight)
    }
  }

  built.finish()
}

fn target_of(item: Text?, table: Text?, holder: Str) -> Target fails Problem {
  match (item, table) {
    (some(name), none) => :item(name)
    (none, some(name)) => :table(name)
    else => fail Problem { message: "Each {holder} needs either “item” or “table”." }
  }
}

fn decode(text: Str) -> Document {
  parsed = json.parse(text)
  check_fields(parsed.root(), ["tables"])
  for table in parsed.at("tables").items() {
    check_fields(table, ["name", "rolls", "always", "entries"])
    if table.at("always").has_value() {
      for line in table.at("always").items() { check_fields(line, ["item", "table", "count"]) }
    }

    for entry in table.at("entries").items() { check_fields(entry, ["item", "table", "weight"]) }
  }

  parsed.root().decode<Document>()
}

fn check_fields(object: json.Node, known: [Str]) {
  for member in object.entries() {
    if not known.has(member.name) {
      fail Problem {
        message: "The field “{member.name}” isn't understood, so an export would lose it.",
      }
    }
  }
}

pub fn write(all: Tables) -> Text {
  written = all.map((name, table) => JsonTable {
    name,
    rolls: table.rolls,
    always: if table.always.is_empty() { none } else { table.always.map(always_for) },
    entries: table.entries.map(entry_for),
  })

  json.pretty(json.encode(Document { tables: written })) + "\n"
}

fn always_for(target: Target, count: Rolls) -> JsonAlways {
  match target {
    :item(item) => JsonAlways { item, count }
    :table(table) => JsonAlways { table, count }
  }
}

fn entry_for(target: Target, weight: Weight) -> JsonEntry {
  match target {
    :item(item) => JsonEntry { item, weight }
    :table(table) => JsonEntry { table, weight }
  }
}
