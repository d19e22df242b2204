import ../rules/edits
import ../rules/helpers { tables_of }

expect edit_numbers([2]) == "edit 3"
expect edit_numbers([0, 1, 4]) == "edits 1, 2 and 5"

fn titles(before: Str, after: Str) -> List<Text> {
  edits.between(tables_of(before), tables_of(after, rolls: 2)).map(edit_title)
}

test "each kind of edit has a title" {
  expect titles("Box: 5 Coin, 2 Hat, 1 @Old; Old: 1 Boot", "Box: 6 Coin, 1 Hat, 3 @New; New: 1 Egg")
    == [
      "Change the rolls from 1 to 2",
      "Raise Coin from 5 to 6",
      "Lower Hat from 2 to 1",
      "Add @New at weight 3",
      "Remove @Old",
      "Add this table: 1 Egg",
      "Remove this table",
    ]

  expect titles("A: 1 Hat; B: 1 Hat", "B: 1 Hat; A: 1 Hat")
    == ["Make it a chest with 2 rolls", "Stop it being a chest"]
}

test "an always line's edits have titles, and a new chest's title has its always lines" {
  before = "Box: always 1 Key, always 3 Gem, always 1 Hat, 1 Coin"
  expect titles(before, "Box: always 2 Key, always 2 Gem, always 1 @Rare, 1 Coin")[1..] == [
    "Raise always Key from 1 to 2",
    "Lower always Gem from 3 to 2",
    "Add always 1 @Rare",
    "Remove always Hat",
  ]

  expect titles(before, "Bag: always 1 Key, 1 Coin")[0]
    == "Add this chest with 2 rolls: always 1 Key, 1 Coin"
}

expect rolled_once(["A", "B", "C", "D"]).starts_with("A, B, C and D are each rolled once here, ")

expect [8.5, 90.0, 91.0].map(wait) == ["about 10 seconds", "about 90 seconds", "about 2 minutes"]
