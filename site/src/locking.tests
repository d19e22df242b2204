import test_tabs { css, open_tab }
import ./steps { compare, keys, pack, reviewing, rows }

with test_tabs

test "an edit that would move a locked item is refused with the path, until it's unlocked" {
  tab = open_tab("/")
  tab.click("Lock Dragon Egg")
  expect tab.texts(css(".locks span")) == ["Dragon Egg at 1.12% in Golden Chest"]
  tab.click("Accept edit 3")
  tab.click("Accept edit 4")
  expect tab.is_visible("You can't accept edit 4")
  expect tab.texts(css(".breach p"))
    == ["Dragon Egg is locked at 1.12% in Golden Chest, and would go to 0.897% (−19.94%)."]
  expect tab.texts(css(".stop")) == ["Golden Chest", "Relics", "Companions", "Dragon Egg"]
  expect tab.texts(css(".pick")) == ["25/100", "6/20 → 6/25", "1/20"]
  expect tab.texts(css(".path-chance")) == ["3/800 → 3/1000 per roll"]
  tab.press("escape")
  expect tab.is_visible("1 accepted, 0 rejected, 7 undecided")
  tab.click("Unlock Dragon Egg in Golden Chest")
  tab.click("Accept edit 4")
  expect rows(tab, ["merged"]).has("Dragon Egg | 0.897%")
}

test "a lock holds the merged chance, so it also stops an edit being taken back" {
  tab = open_tab("/")
  tab.click("Accept edit 3")
  tab.click("Lock Frost Axe")
  expect tab.texts(css(".locks span")) == ["Frost Axe at 15.88% in Golden Chest"]
  tab.click("Accept edit 3")
  expect tab.is_visible("You can't take back edit 3")
}

test "a lock in a chest that isn't showing stops a change of its rolls" {
  tab = open_tab("/")
  tab.click(css(".chest strong", text: "Boss Hoard"))
  tab.click("Lock Lich Crown")
  tab.click(css(".chest strong", text: "Golden Chest"))
  tab.click("Accept the rest")
  expect tab.texts(css(".breach p")) == [
    "Lich Crown is locked at 36.00% in Boss Hoard, and would go to 48.80% (+35.56%).",
    "The chest would have 3 rolls in place of 2.",
  ]

  expect tab.texts(css(".breach .words")) == ["Boss Hoard: Change the rolls from 2 to 3"]
  tab.click("Close")
  expect tab.is_visible("0 accepted, 0 rejected, 8 undecided")
}

test "a refusal offers the edit that makes up for it" {
  tab = open_tab("/")
  tab.click("Lock Dragon Egg")
  tab.click("Accept edit 7")
  expect tab.texts(css(".way-out li span")) == ["6", "Companions: Lower Wolf Pup from 14 to 10"]
  tab.click("Accept edits 6 and 7 together")
  expect tab.is_visible("2 accepted, 0 rejected, 6 undecided")
  expect rows(tab, ["merged"]).has("Dragon Egg | 1.12%")
  expect rows(tab, ["merged"]).has("Ember Fox | 4.43%")
  tab.click("Accept edit 4")
  expect tab.is_visible("You can't accept edit 4") and tab.count(css(".way-out")) == 0
}

test "a refused rejection offers to reject both edits" {
  set_time_limit(2m)
  tab = reviewing("chest Box\n1 Egg\n9 Coin", "chest Box\n1 Egg\n7 Coin\n2 Sword")
  for step in ["Accept the rest", "Lock Egg", "Reject edit 1"] { tab.click(step) }
  expect tab.texts(css(".refusal h2, .breach p")) == [
    "You can't reject edit 1",
    "Egg is locked at 10.00% in Box, and would go to 8.33% (−16.67%).",
  ]

  tab.click("Reject edits 1 and 2 together")
  expect tab.is_visible("0 accepted, 2 rejected, 0 undecided")
  expect tab.texts(css(".locks span")) == ["Egg at 10.00% in Box"]
}

test "a long refusal opens at its heading" {
  tab = open_tab("/")
  for item in ["Dragon Egg", "Snow Owl", "Frost Axe", "Elven Bow"] { tab.click("Lock {item}") }
  tab.click("Accept the rest")
  expect tab.bounding_box(css(".refusal h2")).y >= 0.0
}

// So many pools, each of which gives an egg half the time.
fn pools(count: Int) -> Text {
  List.filled_by(count, at => "table P{at + 1}\n1 Egg\n1 Coin\n").join("")
}

fn box_of(weights: [Int]) -> Text {
  "chest Box\n" + List.filled_by(weights.size, at => "{weights[at]} @P{at + 1}\n").join("")
}

test "eight paths that cancel out don't hide the edit that's responsible" {
  set_time_limit(2m)
  tab = open_tab("/")
  rest = "1 @Gear\n{pools(8)}table Gear\n1 Egg\n"
  compare(tab, box_of([5; 8]) + rest, box_of([8, 2, 8, 2, 8, 2, 8, 2]) + rest + "1 Sword")
  tab.click("Lock Egg")
  tab.click("Accept the rest")
  expect tab.texts(css(".breach .paths li:last-child .stop")) == ["Box", "Gear", "Egg"]
  expect tab.texts(css(".path-chance")).sorted()
    == ["1/41 → 1/82 per roll"]
      + List<Text>.filled(4, "5/82 → 1/41 per roll")
      + List<Text>.filled(4, "5/82 → 4/41 per roll")
  expect tab.texts(css(".breach .edit-number")).last() == "9"
  expect tab.texts(css(".breach .words")).last() == "Gear: Add Sword at weight 1"
  expect tab.count(css(".rest")) == 0
}

test "a last line gives what the listed paths leave of the change" {
  set_time_limit(2m)
  tab = open_tab("/")
  compare(tab, box_of([1; 10]) + pools(10), box_of([1; 10]) + "10 Sword\n" + pools(10))
  tab.click("Lock Egg")
  tab.click("Accept edit 1")
  expect tab.texts(css(".path-chance")) == List<Text>.filled(8, "1/20 → 1/40 per roll")
  expect tab.texts(css(".rest")) == ["All other paths: −1/20 per roll"]
}

test "a refusal goes through each kind of roll that would change, and no other" {
  set_time_limit(2m)
  tab = open_tab("/")
  compare(tab, pack, "{pack}10 Sword")
  tab.click("Lock Egg")
  tab.click("Accept edit 1")
  own = "The chest's own rolls: 3, before and after"
  expect tab.texts(css(".kind")) == [own, "Guaranteed rolls on Rare: 1, before and after"]
  expect tab.texts(css(".stop")) == ["Pack", "Rare", "Egg", "Pack", "Rare", "Egg"]
  expect tab.texts(css(".path-chance")) == ["1/100 → 1/200 per roll", "1/10 → 1/20 per roll"]
  expect tab.texts(css(".roll .words")) == List<Text>.filled(2, "Rare: Add Sword at weight 10")
  tab.click("Close")
  compare(tab, pack, pack.replace("9 Coin", "19 Coin"))
  tab.click("Accept edit 1")
  expect tab.texts(css(".kind")) == [own]
  expect tab.texts(css(".path-chance")) == ["1/100 → 1/200 per roll"]
}

test "a locked chance is still listed as a chance while averages are showing" {
  tab = open_tab("/")
  tab.click("Average")
  expect tab.is_visible("Lock chance")
  tab.click("Lock Dragon Egg")
  expect tab.texts(css(".locks span")) == ["Dragon Egg at 1.12% in Golden Chest"]
}

test "the list of locks writes a chance and an average in each style" {
  set_time_limit(2m)
  tables = "chest Box\nrolls 2\n9 Coin\n1 Egg"
  tab = reviewing(tables, tables)
  for step in ["Lock Egg", "Egg", "Lock the average of Egg", "Close"] { tab.click(step) }
  for (button, chance, average) in [
    ("Percent", "19.00%", "0.200"),
    ("Average", "19.00%", "0.200"),
    ("1 in N", "1 in 5.26", "0.200"),
    ("Fraction", "19/100", "1/5"),
  ] {
    tab.click(button)
    expect tab.texts(css(".locks span"))
      == ["Egg at {chance} in Box", "Egg at an average of {average} in Box"]
  }
}

test "a locked average refuses a recount that a locked chance lets through, even after a reload" {
  set_time_limit(2m)
  tab = open_tab("/")
  compare(tab, keys(1), keys(2))
  tab.click("Lock Key")
  tab.click("Accept edit 1")
  expect tab.is_visible("1 accepted, 0 rejected, 0 undecided")
  tab.click("Accept edit 1")
  tab.click("Key")
  tab.click("Lock the average of Key")
  tab.reload()
  expect tab.texts(css(".locks span")) == ["Key at 100% in Box", "Key at an average of 1.50 in Box"]
  tab.click("Accept edit 1")
  expect tab.texts(css(".breach p"))
    == ["Key is locked at an average of 1.50 in Box, and would go to 2.50 (+66.67%)."]
  expect tab.texts(css(".kind, .stop, .pick, .roll .words"))
    == ["Guaranteed Key: 1 → 2", "Box", "always 1 → 2", "Key", "Box: Raise always Key from 1 to 2"]
  tab.click("Close")
  tab.click("Export")
  tab.click("Download summary")
  expect tab.downloads()[0].text().contains("- Key in Box: an average of 3/2 (1.50)")
  tab.click("Review")
  tab.click("Unlock the average of Key in Box")
  expect tab.texts(css(".locks span")) == ["Key at 100% in Box"]
}

test "a locked average lets a roll become a guaranteed one, by both edits together" {
  set_time_limit(2m)
  pool = "1 @Pool\ntable Pool\n1 Egg\n3 Coin"
  tab = reviewing("chest Box\nrolls 2\n{pool}", "chest Box\nrolls 1\nalways 1 @Pool\n{pool}")
  tab.click("Egg")
  tab.click("Lock the average of Egg")
  tab.press("escape")
  tab.click("Accept edit 2")
  tab.click("Accept edits 1 and 2 together")
  expect tab.is_visible("2 accepted, 0 rejected, 0 undecided")
}
