import test_tabs { css, open_tab }
import ./steps { rows }

with test_tabs

test "the edits are listed, with the unedited items that they move" {
  tab = open_tab("/")
  expect tab.texts(css(".edit-title")) == [
    "Add @Winter Festival at weight 10",
    "Change the rolls from 2 to 3",
    "Add Flame Sword at weight 5",
    "Raise Moon Amulet from 9 to 14",
    "Raise Phoenix Feather from 5 to 6",
    "Lower Wolf Pup from 14 to 10",
    "Add Ember Fox at weight 4",
    "Add this table: 7 Candy Cane, 3 Snow Owl",
  ]

  expect tab.texts(css(".victims"))[2] == "Also moves Iron Shield, Elven Bow and Frost Axe"
  tab.type("Find an item", "Phoenix")
  expect tab.texts(css("tbody .edit-number")) == ["4", "5"]
}

test "the merged odds follow the accepted edits, and a second press takes one back" {
  tab = open_tab("/")
  tab.click("Fraction")
  tab.click(css(".chest strong", text: "Wooden Chest"))
  tab.type("Find an item", "Axe")
  tab.click("Accept edit 3")
  tab.click("Reject edit 1")
  expect rows(tab, ["live", "proposed", "merged"]) == ["Frost Axe | 3/100 | 6/275 | 3/125"]
  expect tab.is_visible("1 accepted, 1 rejected, 6 undecided")
  tab.click("Accept edit 3")
  expect rows(tab, ["merged"]) == ["Frost Axe | 3/100"]
}

test "accepting the rest leaves out what was rejected" {
  tab = open_tab("/")
  tab.click("Reject edit 3")
  tab.click("Accept the rest")
  expect tab.is_visible("7 accepted, 1 rejected, 0 undecided")
    and tab.is_disabled("Accept the rest")
}

test "an entry for a new table is refused without that table" {
  tab = open_tab("/")
  tab.click("Accept edit 1")
  expect tab.is_visible("Wooden Chest rolls on Winter Festival, which doesn't exist.")
  tab.click("Close")
  expect tab.is_visible("0 accepted, 0 rejected, 8 undecided")
  tab.click("Tick edit 1")
  tab.click("Tick edit 8")
  tab.click("Accept 2 ticked")
  expect tab.is_visible("2 accepted, 0 rejected, 6 undecided") and not tab.is_checked("Tick edit 1")
}

test "pointing at an edit marks the items that it moves" {
  tab = open_tab("/")
  tab.hover(css(".edit-title", text: "Add Flame Sword at weight 5"))
  expect tab.texts(css("tr:has(.pointed) .item-name")).sorted()
    == ["Elven Bow", "Flame Sword", "Frost Axe", "Iron Shield"]
  tab.hover(css("h1"))
  expect tab.count(css("tr .pointed")) == 0
}

test "ticked edits can be rejected together, apart from one that's unticked again" {
  tab = open_tab("/")
  for number in [2, 3, 4, 3] { tab.click("Tick edit {number}") }
  tab.click("Reject 2 ticked")
  expect tab.texts(css(".edit.rejected .edit-number")) == ["2", "4"]
}
