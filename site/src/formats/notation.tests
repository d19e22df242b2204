import json
import ../rules/helpers { Stroke, sketch, table_of, tables_of }

fn tables_in(text: Str) -> Tables? {
  if read(text) is :valid(found) { found.tables } else { none }
}

fn problem_in(text: Str) -> Text {
  if read(text) is :invalid(problem) { problem.text() } else { "none" }
}

fn chest_with(entry: Str) -> Text {
  `{"tables": [{"name": "Box", "rolls": 1,` + "\n\"entries\": [{entry}]}]}"
}

expect tables_in("\u{feff} " + chest_with(`{"item": "Hat", "weight": 2}`))
  == tables_of("Box: 2 Hat")

expect problem_in(chest_with(`{"table": "Box", "weight": 2}`)) == "Box rolls on itself: Box → Box."

expect problem_in(chest_with(`{"weight": 2}`))
  == "Each entry of Box needs either “item” or “table”."

expect problem_in(chest_with(`{"item": "Hat", "weight": 2, "count": 3}`)).contains("count")
expect problem_in(chest_with(`{"item": Hat}`)).starts_with("Line 2: ")

expect problem_in(chest_with(`{"item": "Hat", "weight": 1.5}`))
  == "tables[0].entries[0].weight must be a whole number."

fn chest_always(lines: Str) -> Text {
  chest_with(`{"item": "Hat", "weight": 2}`)
    .replace(`"entries"`, `"always": [` + lines + `], "entries"`)
}

test "JSON has a list of always lines, which is left out when it's empty" {
  all = tables_of("Box: always 2 Key, 2 Hat")
  expect tables_in(chest_always(`{"item": "Key", "count": 2}`)) == all
  expect tables_in(Notation.json.write(all)) == all
  expect tables_in(chest_always("")) == tables_of("Box: 2 Hat")
  expect not Notation.json.write(tables_of("Box: 2 Hat")).contains("always")
}

test "JSON's always lines keep the same rules" {
  key = `{"item": "Key", "count": 1}`
  (text, start) = each(
    (chest_always(`{"table": "Box", "count": 1}`), "Box rolls on itself"),
    (chest_always(key).replace(`"rolls": 1,`, ""), "Only a chest has always lines"),
    (chest_always(`{"item": "Key", "count": 0}`), "An always line needs a whole count"),
    (chest_always("{key}, {key}"), "Box has two always lines for Key"),
    (chest_always(`{"item": "Key", "count": 20}`), "The rolls and always counts of Box come to 21"),
    (chest_always(`{"count": 1}`), "Each always line of Box needs either"),
    (chest_always(`{"item": "Key", "count": 1, "weight": 1}`), "The field “weight”"),
    (chest_always(`{"item": "A  Key", "count": 1}`), "The name “A  Key”"),
  )

  expect problem_in(text).starts_with(start)
}

test "what's written reads back" (strokes: List<Stroke>, written_as: Notation) {
  expect tables_in(written_as.write(sketch(strokes))) == sketch(strokes)
}

const awkward_pieces = ["a", "é", " ", "#", "@", "\t", "\n", "\u{a0}", "\"", "chest", "7"]

test "any name that JSON lets in survives an export as text" (picks: List<u8>) {
  name = picks.map(pick => awkward_pieces[Int(pick) % awkward_pieces.size]).join("")
  found = tables_in(chest_with(`{"weight": 1, "item": ` + json.quote(name) + "}")) else return
  expect tables_in(Notation.text.write(found)) == found
}

test "any name for a table that JSON lets in survives an export as text" (picks: List<u8>) {
  name = json.quote(picks.map(pick => awkward_pieces[Int(pick) % awkward_pieces.size]).join(""))
  text = `{"tables": [{"name": "Box", "rolls": 1, "entries": [{"weight": 1, "table": NAME}]},`
    + `{"name": NAME, "entries": [{"weight": 1, "item": "Hat"}]}]}`
  found = tables_in(text.replace("NAME", name)) else return
  expect tables_in(Notation.text.write(found)) == found
}

test "a mistyped name is refused in both formats, with what's wrong" {
  (name, fault) = each(
    (
      "Sword #new",
      "has a word that begins with # and no digit. A comment needs a space after its #.",
    ),
    ("Dragon  Egg", "has two spaces in a row."),
    ("Dragon\u{a0}Egg", "has a space that isn't the plain one (U+00A0)."),
    ("Dragon Egg\u{200b}", "has a space that isn't the plain one (U+200B)."),
  )

  expect problem_in("chest Box\n1 Egg\n1 {name}") == "Line 3: The name “{name}” {fault}"
  expect problem_in(chest_with(`{"weight": 1, "item": ` + json.quote(name) + "}"))
    == "The name “{name}” {fault}"
}

expect tables_in("chest Box\n1 Potion #9\n1 C# Manual\n1   Sword   # new\n#new")
  == tables_of("Box: 1 Potion #9, 1 C# Manual, 1 Sword")

// Unicode's spaces, apart from the plain one and the controls of ASCII, and then those with no
// width.
const odd_spaces = "\u{85}\u{a0}\u{1680}\u{2000}\u{2001}\u{2002}\u{2003}\u{2004}\u{2005}\u{2006}"
  + "\u{2007}\u{2008}\u{2009}\u{200a}\u{2028}\u{2029}\u{202f}\u{205f}\u{3000}"
  + "\u{180e}\u{200b}\u{2060}\u{feff}"

// Whether each format lets the name in, for an item and for a table.
fn answers_to(name: Str) -> List<Bool> {
  var with_item = tables_of("Box: 1 Hat"), with_table = tables_of("Box: 1 Hat")
  with_item["Box"].entries[:item(name)] = 1
  with_table[name] = table_of("1 Hat")
  Notation.all.flat_map(it => [with_item, with_table].map(all => tables_in(it.write(all)) == all))
}

test "no space but the plain one is let into any name" {
  for space in odd_spaces.chars { expect not answers_to("Dragon{space}Egg").has(true) }
}

// What comes between two words of a name, and whether that could pass for something else.
table Gap     | text: Str  | is_misleading: Bool {
  nothing     | ""         | false
  space       | " "        | false
  number      | " #9"      | false
  wide_number | " #９"     | false
  sharp       | "# "       | false
  joiner      | "\u{200d}" | false
  two_spaces  | "  "       | true
  no_break    | " \u{a0}"  | true
  no_width    | "\u{200b}" | true
  tag         | " #"       | true
  two_marks   | " ##9"     | true
  comment     | " # "      | true
}

test "a name is refused exactly when it has a misleading space or #" (gaps: List<Gap>) {
  name = "A{gaps.map(gap => "{gap.text}é").join("")}"
  expect answers_to(name) == List.filled(4, not gaps.any(gap => gap.is_misleading))
}

expect not answers_to("#new").has(true) and not answers_to("#1 Fan").has(false)

test "a lone carriage return is refused in text, and is only a space in JSON" {
  expect problem_in("chest Box\n1 Hat # new\r90 Sword")
    == "Line 2: There's a carriage return with no line feed after it (U+000D), which can pass for a line's end. Use a plain line break."
  expect tables_in(chest_with(`{"item": "Hat", "weight": 2}`).replace("\n", "\r"))
    == tables_of("Box: 2 Hat")
}
