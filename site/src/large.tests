import random
import test_tabs { css, open_tab }
import ./steps { compare }

// 10 chests roll on 15 pools, which roll on 50 sets of 15 items. `extra` is added to one weight in
// each of 40 sets.
fn large_game(extra: Int) -> Text {
  var dice = random.new(1), text = ""
  for chest in 0..10 {
    text.add("chest Chest {chest}\nrolls {[20, 10, 5, 3, 1][chest % 5]}\n")
    for at in 0..5 {
      text.add("{dice.below(100) + 1} @Pool {(chest + at * 3) % 15}\n")
    }
  }

  for pool in 0..15 {
    text.add("table Pool {pool}\n")
    for at in 0..6 {
      text.add("{dice.below(100) + 1} @Set {(pool * 3 + at * 7) % 50}\n")
    }
  }

  for set in 0..50 {
    text.add("table Set {set}\n{if set < 40 { 100 + extra } else { 100 }} Prize {set}\n")
    for at in 0..14 {
      text.add("{dice.below(1000) + 1} Item {(set * 12 + at) % 600}\n")
    }
  }

  text
}

test "a game of 650 items can be reviewed and exported" with test_tabs {
  set_time_limit(5m)
  tab = open_tab("/")
  compare(tab, large_game(0), large_game(7))
  expect tab.is_visible("40 edits")
  tab.click("Accept edit 2")
  expect tab.is_visible("1 accepted, 0 rejected, 39 undecided")
  tab.type("Weight of edit 2", "4000000000")
  tab.press("enter")
  expect tab.texts(css(".accepted .edit-title")) == ["Raise Prize 1 from 100 to 4000000000"]
  tab.type("Find an item", "Prize 0")
  tab.click("Lock Prize 0")
  expect tab.count(css(".locks li")) == 1
  tab.click("Accept edit 1")
  expect tab.texts(css(".stop")).join(", ").contains("Chest 0, Pool 0, Set 0, Prize 0")
  tab.click("Close")
  tab.click("Export")
  expect tab.is_visible("Download tables")
}
