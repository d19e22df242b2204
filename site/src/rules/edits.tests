import ./helpers { Stroke, sketch, table_of, tables_of }

test "each difference is an edit of its own" {
  before = tables_of("Box: 5 Coin, 2 Hat, 1 @Old, 7 Gem; Old: 1 Boot")
  after = tables_of("Box: 7 Gem, 6 Coin, 2 Hat, 3 @New; New: 1 Egg", rolls: 2)
  expect between(before, after) == [
    Edit { table: "Box", change: :rolls(1, 2) },
    Edit { table: "Box", change: :entry(:item("Coin"), 5, 6) },
    Edit { table: "Box", change: :entry(:table("New"), none, 3) },
    Edit { table: "Box", change: :entry(:table("Old"), 1, none) },
    Edit { table: "New", change: :add_table(table_of("1 Egg")) },
    Edit { table: "Old", change: :remove_table(table_of("1 Boot")) },
  ]
}

test "each always line is an edit of its own, unless its whole chest is new or removed" {
  before = tables_of("Box: always 1 Key, always 1 Gem, always 1 Hat, 1 Key")
  after = tables_of("Box: always 2 Key, always 1 Egg, always 1 Hat, 1 Key")
  expect between(before, after).map(one => one.change)
    == [:always(:item("Key"), 1, 2), :always(:item("Egg"), none, 1), :always(:item("Gem"), 1, none)]
  expect between(before, tables_of("Bag: always 1 Key, 1 Hat")).size == 2
}

expect between(tables_of("Box: 1 Hat, 2 Coin"), tables_of("Box: 2 Coin, 1 Hat")).is_empty()

test "all the edits together give the proposal" (a: List<Stroke>, b: List<Stroke>) {
  (before, after) = (sketch(a), sketch(b, is_reversed: true))
  expect applied(before, between(before, after)) == after
}

test "making one edit leaves exactly the others to make" (a: List<Stroke>, b: List<Stroke>) {
  (before, after) = (sketch(a), sketch(b))
  all = between(before, after)
  for one in all {
    edited = applied(before, [one])
    expect between(before, edited) == [one]
    expect between(edited, after) == all.filter(other => other != one)
  }
}
