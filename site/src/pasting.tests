import test_tabs { css, open_tab }
import ./sample
import ./steps { compare, drop_file, rows }
import ./views/format_guide

with test_tabs

const box = "chest Box\n1 Egg\n3 Coin\n"

test "pasted tables replace the sample" {
  tab = open_tab("/")
  tab.click("Tick edit 8")
  compare(tab, box, "{box}1 Sword")
  expect tab.is_visible("2 items changed without being edited")
    and tab.is_visible("Accept the rest")
  expect rows(tab, ["live", "proposed"])
    == ["Egg | 25.00% | 20.00%", "Coin | 75.00% | 60.00%", "Sword | 0% | 20.00%"]
}

test "the guide's two examples are the same tables" {
  tab = open_tab("/")
  compare(tab, format_guide.text_example, format_guide.json_example)
  expect tab.is_visible("No odds changed")
    and tab.is_visible("The two versions have the same tables.")
}

test "tables that roll on themselves are rejected, and the review is left alone" {
  tab = open_tab("/")
  tab.click("Paste")
  tab.type("Proposed tables", "chest Box\n1 @Bag\ntable Bag\n1 @Box")
  expect tab.texts(css(".reading"))
    == ["3 chests and 4 tables, with no loops", "Line 4: Box rolls on itself: Box → Bag → Box."]
  expect tab.is_disabled("Compare")
  tab.click("Review")
  expect tab.is_visible(css(".stale")) and tab.is_visible("8 edits")
  tab.click("Paste")
  expect tab.value("Proposed tables").starts_with("chest Box")
  tab.click("Revert")
  tab.click("Discard")
  tab.click("Review")
  expect not tab.is_visible(css(".stale"))
}

test "a revised proposal keeps the decisions, and asks before it loses any" {
  tab = open_tab("/")
  compare(tab, box, "{box}1 Sword")
  tab.click("Accept edit 1")
  tab.click("Lock Egg")
  compare(tab, box, "{box}1 Hat\n1 Sword")
  expect tab.texts(css(".accepted .edit-title")) == ["Add Sword at weight 1"]
  compare(tab, box, "{box}2 Sword")
  expect tab.is_visible(
    "This would lose 1 verdict and the lock on Egg in Box. In Box, Egg would go from 20.00% to 25.00% (+25.00%)."
  )
  tab.click("Cancel")
  tab.click("Review")
  expect tab.texts(css(".locks span")) == ["Egg at 20.00% in Box"]
  compare(tab, box, "{box}2 Sword")
  tab.click("Replace")
  expect tab.is_visible("0 accepted, 0 rejected, 1 undecided") and tab.count(css(".locks")) == 0
}

test "a dropped file fills its side, unless it isn't text" {
  tab = open_tab("/")
  tab.click("Paste")
  drop_file(tab, "Live tables", "live.txt", box.bytes)
  drop_file(tab, "Live tables", "chest.png", [0x89, 0xff], kind: "image/png")
  expect tab.value("Live tables") == box
  expect tab.is_visible("That file couldn't be read as UTF-8 text.")
}

test "a chest that only one version has can be reviewed" {
  tab = open_tab("/")
  compare(tab, box, "chest Bag\nrolls 2\n1 Egg\n1 Hat")
  expect tab.has_text(css(".summary p"), "Box is no longer a chest in the proposal.")
  expect rows(tab, ["live", "change-text"]) == ["Egg | 25.00% | gone", "Coin | 75.00% | gone"]
  tab.click("Accept edit 2")
  expect tab.is_visible("There's no chest for players to open.")
  tab.click("Close")
  tab.click("Accept edit 1")
  tab.click(css(".chest strong", text: "Bag"))
  expect rows(tab, ["live", "merged"]) == ["Egg | 0% | 75.00%", "Hat | 0% | 75.00%"]
}

test "Clear both asks before it wipes text that hasn't been compared" {
  tab = open_tab("/")
  tab.click("Paste")
  tab.click("Clear both")
  expect tab.value("Proposed tables") == ""
  tab.type("Proposed tables", box)
  tab.click("Clear both")
  expect tab.value("Proposed tables") == box
  tab.click("Discard")
  expect tab.value("Proposed tables") == ""
}

test "no button or file replaces uncompared text without a yes" {
  set_time_limit(2m)
  field = each("Live tables", "Proposed tables")
  tab = open_tab("/")
  tab.click("Paste")
  tab.type(field, "chest Half")
  for button in tab.texts(css(".screen-header button:enabled")) {
    tab.click(button)
    expect tab.value(field) == "chest Half"
    tab.click("Cancel")
  }

  for (answer, left) in [("Cancel", "chest Half"), ("Discard", box)] {
    drop_file(tab, field, "box.txt", box.bytes)
    tab.click(answer)
    expect tab.value(field) == left
  }
}

test "a lock wins over the verdicts that would move it" {
  set_time_limit(2m)
  tab = open_tab("/")
  for step in [
    "Lock Dragon Egg", "Accept edit 3", "Tick edit 6", "Tick edit 7", "Accept 2 ticked",
  ] {
    tab.click(step)
  }

  compare(tab, sample.sources.live, sample.sources.proposed.replace("4 Ember Fox", "5 Ember Fox"))
  expect tab.has_text(css("dialog"), "This would lose 2 verdicts.")
  tab.click("Replace")
  expect tab.texts(css(".edit.accepted .edit-number")) == ["3"]
  expect tab.is_visible("1 accepted, 0 rejected, 7 undecided")
  expect tab.texts(css(".locks span")) == ["Dragon Egg at 1.12% in Golden Chest"]
  expect rows(tab, ["merged"]).has("Dragon Egg | 1.12%")
  tab.click("Undo")
  expect tab.texts(css(".edit.accepted .edit-number")) == ["3", "6", "7"]
  expect tab.is_visible("Add Ember Fox at weight 4")
}

test "a lock that can't be kept is asked about, with its odds before and after" {
  set_time_limit(2m)
  (proposed, repasted) = ("chest Box\n2 Egg\n2 Coin", "chest Box\n1 Egg\n3 Coin")
  tab = open_tab("/")
  compare(tab, "chest Box\n1 Egg\n1 Coin", proposed)
  for step in ["Lock Egg", "Accept the rest"] { tab.click(step) }
  saved = tab.stored(:unsent, "review")
  compare(tab, repasted, proposed)
  expect tab.has_text(
    css("dialog"),
    "This would lose 1 verdict and the lock on Egg in Box. In Box, Egg would go from 50.00% to 40.00% (−20.00%).",
  )
  tab.click("Cancel")
  expect tab.stored(:unsent, "review") == saved
  for step in ["Compare", "Replace"] { tab.click(step) }
  expect tab.texts(css(".accepted .edit-title")) == ["Raise Egg from 1 to 2"]
  expect rows(tab, ["merged"]).has("Egg | 40.00%") and tab.count(css(".locks")) == 0
}

test "a file with a lone carriage return is refused, and one with a Windows line end is read" {
  set_time_limit(2m)
  (start, field) = ("chest Box\n9 Coin\n1 Egg\n", each("Live tables", "Proposed tables"))
  tab = open_tab("/")
  compare(tab, start, start)
  tab.click("Paste")
  for at, line_end in ["\r", "\u{2028}", "\r\n"] {
    drop_file(tab, field, "{at}.txt", "{start}1 Hat # new{line_end}90 Sword".bytes)
    if at > 0 { tab.click("Discard") }
    is_refused = line_end != "\r\n"
    expect tab.count(css(".reading.invalid"), showing: "Line 4: ") == if is_refused { 1 } else { 0 }
    expect tab.is_disabled("Compare") == is_refused
  }

  tab.click("Compare")
  tab.click("Fraction")
  expect tab.is_visible("2 edits")
  expect rows(tab, [if field == "Live tables" { "live" } else { "proposed" }]).has("Egg | 1/101")
}
