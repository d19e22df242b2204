// The format for programs to write:
//
//     {"tables": [{"name": "Golden Chest", "rolls": 3, "entries": [
//       {"item": "Gold Coins", "weight": 9}, {"table": "Rare Gear", "weight": 1}]}]}
import json { Json }
import ../rules/loot { Loot }
import ../rules/tables { Tables, Target, Weight }
import ./builder { Builder, Problem }

data Document is Json { tables: List<JsonTable> }
data JsonTable is Json { name: Text, rolls: Int?, entries: List<JsonEntry> }
data JsonEntry is Json { item: Text? = none, table: Text? = none, weight: Int }

pub fn read(text: Str) -> Loot fails Problem {
  document = decode(text) catch json.Error(error) {
    line = error.offset.map(offset => text.first_bytes(offset).bytes.count(it => it == '\n') + 1)
    fail Problem {
      message: "{if error.path.is_empty() { "The text" } else { error.path }} {error.reason}.",
      line,
    }
  }

  var built = Builder()
  for table in document.tables {
    built.begin_table(table.name, table.rolls is not none)
    if table.rolls is not none { built.set_rolls(table.rolls) }
    for entry in table.entries {
      match (entry.item, entry.table) {
        (some(item), none) => built.add_entry(:item(item), entry.weight)
        (none, some(inner)) => built.add_entry(:table(inner), entry.weight)
        else => fail built.problem("Each entry of {table.name} needs either “item” or “table”.")
      }
    }
  }

  built.finish()
}

fn decode(text: Str) -> Document {
  parsed = json.parse(text)
  check_fields(parsed.root(), ["tables"])
  for table in parsed.at("tables").items() {
    check_fields(table, ["name", "rolls", "entries"])
    for entry in table.at("entries").items() { check_fields(entry, ["item", "table", "weight"]) }
  }

  parsed.root().decode<Document>()
}

fn check_fields(object: json.Node, known: [Str]) {
  for member in object.entries() {
    if not known.has(member.name) {
      fail Problem {
        message: "The field “{member.name}” isn't understood, so an export would lose it.",
      }
    }
  }
}

pub fn write(all: Tables) -> Text {
  written = all.map((name, table) => JsonTable {
    name,
    rolls: table.rolls,
    entries: table.entries.map(entry_for),
  })

  json.pretty(json.encode(Document { tables: written })) + "\n"
}

fn entry_for(target: Target, weight: Weight) -> JsonEntry {
  match target {
    :item(item) => JsonEntry { item, weight }
    :table(table) => JsonEntry { table, weight }
  }
}
