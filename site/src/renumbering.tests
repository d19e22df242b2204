// Entering another number for an edit. leaving.tests has the other ways out of its field.
import test_tabs { BrowserTab, css, open_tab }
import ./formats/notation { Notation }
import ./rules/helpers { tables_of }
import ./steps { box, compare, enter, export_of, paste_over, reviewing, rows }

with test_tabs

fn proposal_in(tab: BrowserTab) -> Text {
  tab.click("Paste")
  tab.value("Proposed tables")
}

test "an undecided edit's card, odds, shares and diagram follow its number" {
  set_time_limit(2m)
  tab = reviewing(box, "{box}10 Sword")
  tab.click("Fraction")
  enter(tab, "Weight of edit 1", "5")
  expect tab.texts(css(".undecided .edit-title")) == ["Add Sword at weight 5"]
  expect rows(tab, ["proposed", "merged"]).sorted()
    == ["Coin | 3/5 | 9/10", "Egg | 1/15 | 1/10", "Sword | 1/3 | 0"]
  tab.click("Previous entry")
  expect tab.texts(css(".readout")) == ["Sword by this path: 0% → 33.33% per roll"]
  tab.click("Egg")
  expect tab.attribute(css(".shares .edit-line .amount"), "data-tip") == "Exactly -1/30"
}

test "an accepted edit's number is merged and exported, is one step of undo, and is saved" {
  set_time_limit(2m)
  tab = reviewing(box, "{box}10 Sword")
  tab.click("Fraction")
  tab.click("Accept edit 1")
  enter(tab, "Weight of edit 1", "2")
  expect tab.texts(css(".accepted .edit-title")) == ["Add Sword at weight 2"]
  expect rows(tab, ["merged"]).sorted() == ["Coin | 3/4", "Egg | 1/12", "Sword | 1/6"]
  expect export_of(tab) == "{box}2 Sword\n"
  tab.click("Review")
  tab.click("Undo")
  expect tab.texts(css(".accepted .edit-title")) == ["Add Sword at weight 10"]
  expect tab.value("Weight of edit 1") == "10" and rows(tab, ["merged"]).has("Egg | 1/20")
  tab.click("Redo")
  tab.reload()
  expect tab.texts(css(".accepted .edit-title")) == ["Add Sword at weight 2"]
}

test "the labels follow a number, and the other verdicts stay" {
  set_time_limit(2m)
  tab = reviewing("chest Box\n1 Egg\n1 Coin", "chest Box\n2 Egg\n6 Coin")
  tab.click("Fraction")
  expect rows(tab, ["effect-badge", "proposed"]).has("Egg | Backfired | 1/4")
  tab.click("Reject edit 2")
  enter(tab, "Weight of edit 1", "9")
  expect rows(tab, ["effect-badge", "proposed"]) == ["Coin | Backfired | 2/5", "Egg | Edited | 3/5"]
  expect tab.texts(css(".edit.rejected .edit-number")) == ["2"]
}

test "an always count can be changed, and one that can't be used is refused with the reason" {
  set_time_limit(2m)
  tab = reviewing("chest Box\nalways 2 Key\n1 Coin", "chest Box\nalways 5 Key\n1 Coin")
  enter(tab, "Count of edit 1", "3")
  expect rows(tab, ["change-text"])[0] == "Key | average +50.00%"
  tab.click("Average")
  rule = "An always line needs a whole count of at least 1, and a chest's rolls and counts come to 20 at most."
  saved = tab.stored(:unsent, "review")
  for (text, reason) in [
    ("0", "“0” is refused. {rule}"),
    ("2.5", "“2.5” is refused. {rule}"),
    ("", "An empty field is refused. {rule}"),
    ("4 Gold", "“4 Gold” is refused. {rule}"),
    ("2", "“2” is refused. That's the live number. To keep it, reject the edit."),
    ("20", "“20” is refused. The rolls and always counts of Box come to 21, and the most is 20."),
  ] {
    enter(tab, "Count of edit 1", text)
    expect tab.texts(css(".objection")) == [reason] and tab.value("Count of edit 1") == "3"
    expect rows(tab, ["proposed"])[0] == "Key | 3" and tab.stored(:unsent, "review") == saved
  }

  tab.click("Undo")
  expect tab.value("Count of edit 1") == "5" and tab.count(css(".objection")) == 0
}

test "only that number changes in a text proposal, and the export has the same line" {
  set_time_limit(2m)
  (start, end) = ("chest Box\n  9 Coin\n", "table Spare\n  10 Potion 10")
  tab = reviewing(start + end, "{start}  10 Potion 10  # 10 for June\n{end}")
  enter(tab, "Weight of edit 1", " 7 ")
  expected = "{start}  7 Potion 10  # 10 for June\n{end}"
  expect proposal_in(tab) == expected and tab.is_disabled("Revert")
  tab.click("Review")
  tab.click("Accept edit 1")
  expect export_of(tab) == expected
}

const json_box = `{"tables":[{"name":"Box","rolls":1,"entries":[{"item":"Coin","weight":3},{"item":"Egg","weight":2}]}]}`

test "a JSON proposal stays JSON" {
  set_time_limit(2m)
  tab = reviewing("chest Box\n3 Coin\n1 Egg", json_box)
  tab.click("Fraction")
  enter(tab, "Weight of edit 1", "4000000001")
  expect tab.texts(css(".objection")) == [
    "“4000000001” is refused. The weight of Egg has to be a whole number from 0 to 4,000,000,000.",
  ]

  enter(tab, "Weight of edit 1", "0")
  expect tab.texts(css(".edit-title, .objection")) == ["Lower Egg from 1 to 0"]
  expect rows(tab, ["proposed"]).has("Egg | 0")
  expect proposal_in(tab) == Notation.json.write(tables_of("Box: 3 Coin, 0 Egg"))
}

test "the same number again doesn't rewrite the proposal, or take the place of a redo" {
  set_time_limit(2m)
  tab = reviewing("chest Box\n3 Coin\n1 Egg", json_box)
  tab.click("Accept edit 1")
  tab.click("Undo")
  for text in ["2", "+02"] { enter(tab, "Weight of edit 1", text) }
  expect tab.value("Weight of edit 1") == "2" and tab.count(css(".objection")) == 0
  expect not tab.is_disabled("Redo") and proposal_in(tab) == json_box
}

test "removals, rolls and whole tables have no number to change" {
  set_time_limit(2m)
  tab = reviewing(
    "chest Box\nrolls 2\n1 Coin\n1 Egg",
    "chest Box\nrolls 3\n1 Coin\n1 @Rare\ntable Rare\n1 Hat",
  )
  expect tab.is_visible("4 edits")
  expect tab.texts(css(".edit:has(.number-field) .edit-title")) == ["Add @Rare at weight 1"]
  compare(tab, "chest Box\nalways 1 Key\n1 Coin\ntable Old\n1 Hat", "chest Box\n1 Coin")
  expect tab.is_visible("2 edits") and tab.count(css(".number-field")) == 0
}

test "an accepted edit's number that would move a lock is refused with the path" {
  set_time_limit(2m)
  tab = reviewing(box, "{box}10 Sword")
  tab.click("Fraction")
  tab.click("Accept edit 1")
  tab.click("Lock Egg")
  saved = tab.stored(:unsent, "review")
  enter(tab, "Weight of edit 1", "5")
  expect tab.is_visible("You can't change the number in edit 1 to 5")
  expect tab.texts(css(".breach p, .stop, .pick, .roll .words")) == [
    "Egg is locked at 5.00% in Box, and would go to 6.67% (+33.33%).",
    "Box",
    "1/20 → 1/15",
    "Egg",
    "Box: Add Sword at weight 5",
  ]

  tab.click("Close")
  expect tab.value("Weight of edit 1") == "10" and tab.stored(:unsent, "review") == saved
  tab.click("Unlock Egg in Box")
  enter(tab, "Weight of edit 1", "5")
  expect rows(tab, ["merged"]).has("Egg | 1/15")
}

test "an accepted count that would move a locked average is refused, with no way out" {
  set_time_limit(2m)
  tab = reviewing("chest Box\nalways 2 Key\n1 Coin", "chest Box\nalways 3 Key\n1 Coin")
  for step in ["Accept edit 1", "Key", "Lock the average of Key", "Close"] { tab.click(step) }
  enter(tab, "Count of edit 1", "4")
  expect tab.texts(css(".refusal :is(h2, .breach p, .words, button)")) == [
    "You can't change the number in edit 1 to 4",
    "Key is locked at an average of 3 in Box, and would go to 4 (+33.33%).",
    "Box: Raise always Key from 2 to 4",
    "Close",
  ]

  tab.click("Close")
  expect tab.texts(css(".accepted .edit-title")) == ["Raise always Key from 2 to 3"]
}

test "a lock doesn't stop an undecided edit's number, but still stops the edit" {
  set_time_limit(2m)
  tab = reviewing(box, "{box}10 Sword")
  tab.click("Lock Egg")
  enter(tab, "Weight of edit 1", "5")
  tab.click("Accept edit 1")
  expect tab.is_visible("You can't accept edit 1")
  expect tab.texts(css(".roll .words")) == ["Box: Add Sword at weight 5"]
}

test "an accepted edit's number is refused if the merged tables wouldn't work" {
  set_time_limit(2m)
  tab = reviewing("chest Box\n1 Coin", "chest Box\n2 Coin\n1 Hat")
  tab.click("Accept edit 1")
  enter(tab, "Weight of edit 1", "0")
  expect tab.texts(css(".edit-title, .objection")) == [
    "Raise Coin from 1 to 2",
    "“0” is refused. The merged tables wouldn't work. Box has no entry with any weight.",
    "Add Hat at weight 1",
  ]
}

test "the ticks, the chosen chest and the search stay through a change of number" {
  set_time_limit(2m)
  tab = open_tab("/")
  tab.click(css(".chest strong", text: "Wooden Chest"))
  tab.click("Fraction")
  tab.type("Find an item", "Axe")
  for number in [3, 8] { tab.click("Tick edit {number}") }
  enter(tab, "Weight of edit 3", "20")
  expect rows(tab, ["live", "proposed"]) == ["Frost Axe | 3/100 | 3/220"]
  expect tab.is_checked("Tick edit 3") and tab.is_visible("Accept 2 ticked")
}

test "text that hasn't been compared is left alone, and so is the field beside it" {
  set_time_limit(2m)
  tab = reviewing(box, "{box}10 Sword")
  tab.click("Paste")
  tab.type(each("Live tables", "Proposed tables"), "chest Half")
  typed = (tab.value("Live tables"), tab.value("Proposed tables"))
  tab.click("Review")
  enter(tab, "Weight of edit 1", "5")
  expect tab.texts(css(".edit-title")) == ["Add Sword at weight 5"]
    and tab.is_visible(css(".stale"))
  tab.click("Paste")
  expect (tab.value("Live tables"), tab.value("Proposed tables")) == typed
}

test "typed text follows the review again once the review has caught up with it" {
  set_time_limit(2m)
  tab = reviewing(box, "{box}10 Sword")
  tab.click("Paste")
  paste_over(tab, "Proposed tables", "{box}5 Sword")
  tab.click("Review")
  for text in ["5", "7"] { enter(tab, "Weight of edit 1", text) }
  expect not tab.is_visible(css(".stale")) and proposal_in(tab) == "{box}7 Sword"
}

test "another tab gets a changed number, and what it was typing for that edit is dropped" {
  set_time_limit(2m)
  (first, second) = (open_tab("/"), open_tab("/"))
  second.type("Weight of edit 3", "8")
  enter(first, "Weight of edit 3", "2")
  expect second.value("Weight of edit 3") == "2"
  second.type("Weight of edit 4", "20")
  first.click("Accept edit 4")
  first.click("Lock Dragon Egg")
  second.press_in("Weight of edit 4", "enter")
  expect second.is_visible("You can't change the number in edit 4 to 20")
}

test "a reason is in sight even if its field was at the edge of the list" {
  set_time_limit(2m)
  tab = open_tab("/")
  tab.resize(1440, 900)
  field = tab.bounding_box(css(".edit:nth-child(6) .number-field"))
  list = tab.bounding_box(css(".edits ol"))
  tab.resize(
    1440,
    900 - ((list.y + list.height - field.y - field.height).to_int() else panic("it's small")),
  )
  enter(tab, "Weight of edit 6", "x")
  (reason, shown) = (tab.bounding_box(css(".objection")), tab.bounding_box(css(".edits ol")))
  expect reason.y + reason.height <= shown.y + shown.height + 1.0
}
