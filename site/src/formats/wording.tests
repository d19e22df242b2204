import ../rules/edits
import ../rules/helpers { tables_of }

expect edit_numbers([2]) == "edit 3"
expect edit_numbers([0, 1, 4]) == "edits 1, 2 and 5"

fn titles(before: Str, after: Str) -> List<Text> {
  edits.between(tables_of(before), tables_of(after, rolls: 2)).map(edit_title)
}

test "each kind of edit has a title" {
  expect titles("Box: 5 Coin, 2 Hat, 1 @Old; Old: 1 Boot", "Box: 6 Coin, 1 Hat, 3 @New; New: 1 Egg")
    == [
      "Change the rolls from 1 to 2",
      "Raise Coin from 5 to 6",
      "Lower Hat from 2 to 1",
      "Add @New at weight 3",
      "Remove @Old",
      "Add this table: 1 Egg",
      "Remove this table",
    ]

  expect titles("A: 1 Hat; B: 1 Hat", "B: 1 Hat; A: 1 Hat")
    == ["Make it a chest with 2 rolls", "Stop it being a chest"]
}

expect rolled_once(["A", "B", "C", "D"]).starts_with("A, B, C and D are each rolled once here, ")
