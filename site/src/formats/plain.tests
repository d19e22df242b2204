import ../rules/helpers { Stroke, sketch, tables_of }

fn problem_in(text: Str) -> Text {
  _ = read(text) catch problem { return problem.text() }
  "none"
}

test "comments, tabs and Windows line ends are ignored" {
  text = "\u{feff}#Live\r\nchest Big Box # new\r\n rolls 2\r\n\r\n3\tPotion #9\r\n1 @ Gear #\r\ntable Gear\r\n1 Épée"
  expect read(text).tables == tables_of("Big Box: 3 Potion #9, 1 @Gear; Gear: 1 Épée", rolls: 2)
}

test "each mistake is explained, with its line" {
  (text, message) = each(
    ("", "There's no chest for players to open."),
    ("1 Hat", "Line 1: Begin with a line such as “chest Wooden Chest”."),
    ("chest", "Line 1: A name is missing."),
    ("chest A\n5", "Line 2: A name is missing."),
    ("chest A\n0 Hat", "Line 1: A has no entry with any weight."),
    ("chest A\n1 Hat\ntable A", "Line 3: There's already a table called A."),
    ("chest A\nrolls 21", "Line 2: A needs from 1 to 20 rolls."),
    ("chest A\nrolls 2\nrolls 3", "Line 3: A gives its rolls twice."),
    ("table A\nrolls 2", "Line 2: Only a chest has rolls, and A is a table."),
    ("chest A\n1 Hat\n1 @B", "Line 3: A rolls on B, which doesn't exist."),
    ("chest A\n1 @A", "Line 2: A rolls on itself: A → A."),
    ("chest A\n1 @B\ntable B\n1 Hat\n1 @A", "Line 5: A rolls on itself: A → B → A."),
  )

  expect problem_in(text) == message
}

test "an always line can come anywhere in its chest, and its target can be an entry too" {
  text = "chest A\nalways\t2  Key 7 # a\n1 Key 7\nrolls 17\nalways 1 @ B\ntable B\n1 Egg"
  expect read(text).tables
    == tables_of("A: always 2 Key 7, always 1 @B, 1 Key 7; B: 1 Egg", rolls: 17)
}

test "each mistake in an always line is explained, with its line" {
  too_many = "The rolls and always counts of Box come to 21, and the most is 20."
  (lines, message) = each(
    ("always 1 @Box\n1 Coin", "Line 2: Box rolls on itself: Box → Box."),
    (
      "always 1 @Rare\n1 Coin\ntable Rare\n1 @Box",
      "Line 5: Box rolls on itself: Box → Rare → Box.",
    ),
    ("1 Coin\nalways 1 @Rare", "Line 3: Box rolls on Rare, which doesn't exist."),
    (
      "1 Coin\ntable A\n1 Hat\nalways 1 Key",
      "Line 5: Only a chest has always lines, and A is a table.",
    ),
    (
      "always 1 Key\nalways 2 Key\n1 Coin",
      "Line 3: Box has two always lines for Key. Give it one, with the counts added up.",
    ),
    ("always 1 Key", "Line 1: Box has no entry with any weight."),
    ("always 1\n1 Coin", "Line 2: A name is missing."),
    ("rolls 18\nalways 3 Key\n1 Coin", "Line 3: {too_many}"),
    ("always 3 Key\n1 Coin\nrolls 18", "Line 4: {too_many}"),
    ("always 20 Key\n1 Coin", "Line 2: {too_many}"),
  )

  expect problem_in("chest Box\n{lines}") == message
}

test "a count is a whole number within the limit" {
  expect problem_in("chest A\n1 Hat\nalways {each("0", "-1", "1.5", "21", "")} Key")
    == "Line 3: An always line needs a whole count of at least 1, and a chest's rolls and counts come to 20 at most."
}

expect problem_in("chest A\nHat 5").starts_with("Line 2: A line begins with")
expect problem_in("chest A\n1 Hat\n2 Hat").starts_with("Line 3: A lists Hat twice.")
expect problem_in("chest A\n4000000000 Hat") == "none"

test "a weight is a whole number within the limit" {
  expect problem_in("chest A\n{each("-1", "1.5", "5%", "4000000001")} Hat")
    == "Line 2: The weight of Hat has to be a whole number from 0 to 4,000,000,000."
}

expect write(tables_of("A: 10 Hat, 1 @B; B: 1 Egg", rolls: 2))
  == "chest A\n  rolls 2\n  10 Hat\n   1 @B\n\ntable B\n  1 Egg\n"

test "what's written reads back" (strokes: List<Stroke>) {
  expect read(write(sketch(strokes))).tables == sketch(strokes)
}

// Unicode's mandatory breaks. An editor or a game may begin a new line at any of them.
table Break       | text: Str  | is_line_end: Bool {
  line_feed       | "\n"       | true
  windows         | "\r\n"     | true
  carriage_return | "\r"       | false
  doubled_return  | "\r\r\n"   | false
  vertical_tab    | "\u{b}"    | false
  form_feed       | "\u{c}"    | false
  next_line       | "\u{85}"   | false
  line_separator  | "\u{2028}" | false
  paragraph       | "\u{2029}" | false
}

type Written = entry | commented_entry | comment

test "every line that looks like an entry is read as one, or else its break is refused" (
  lines: List<(Written, Break)>,
) {
  var text = "chest Box\n1 Egg\n", entries = "Box: 1 Egg"
  for at, (written, end) in lines {
    text.add(match written {
      :entry => "1 Hat {at}{end.text}"
      :commented_entry => "1 Hat {at} # new{end.text}"
      :comment => "# note{end.text}"
    })

    if written != :comment { entries.add(", 1 Hat {at}") }
  }

  if lines.find_where(line => not line.1.is_line_end) is some(at) {
    expect problem_in(text).starts_with("Line {at + 3}: There's a ")
  } else {
    expect read(text).tables == tables_of(entries)
  }
}
