import test_tabs { css, open_tab }
import ./steps { compare, keys, pack, reviewing, rows }

with test_tabs

test "a guaranteed roll counts in each item's chance and average" {
  set_time_limit(2m)
  tab = open_tab("/")
  compare(tab, pack, "{pack}10 Sword")
  tab.click("Fraction")
  found = rows(tab, ["effect-badge", "live", "proposed"])
  expect found.has("Egg | Side effect | 1267309/10000000 | 10268619/160000000")
  expect found.has("Coin | Unchanged | 999/1000 | 999/1000")
  tab.click("Average")
  expect tab.is_visible("Average count per chest")
  expect rows(tab, ["live", "proposed", "change-text", "merged"]).sorted() == [
    "Coin | 2.70 | 2.70 | same | 2.70",
    "Egg | 0.130 | 0.0650 | −50.00% | 0.130",
    "Hat | 1.17 | 0.585 | −50.00% | 1.17",
    "Sword | 0 | 0.650 | new | 0",
  ]

  tab.click("Accept edit 1")
  expect rows(tab, ["merged"]).has("Egg | 0.0650")
  tab.click("Egg")
  expect tab.texts(css(".average .exact"))
    == ["13/100 per chest", "13/200 per chest", "13/200 per chest"]
  expect tab.texts(css(".amount")) == ["−6.26 pts", "−6.26 pts"]
}

test "a guaranteed item whose average moves is called Count changed, and names the edit" {
  set_time_limit(2m)
  tab = open_tab("/")
  compare(tab, keys(1), keys(2))
  expect tab.is_visible("Only average counts changed")
  expect rows(tab, ["effect-badge", "live", "proposed"])
    == ["Key | Count changed | 100% | 100%", "Coin | Unchanged | 50.00% | 50.00%"]
  expect tab.texts(css("tbody .causes"))[0] == "1"
  tab.click("Key")
  expect tab.texts(css(".average .exact")) == ["3/2 per chest", "5/2 per chest", "3/2 per chest"]
  expect tab.texts(css(".count-causes .words")) == ["Box: Raise always Key from 1 to 2"]
  expect tab.count(css(".shares, .other-causes")) == 0
}

test "with no side effects, the headline says whether average counts changed too" {
  set_time_limit(2m)
  (live, proposed) = ("chest Box\n1 Egg\n3 Coin\n", "chest Box\n2 Egg\n2 Coin\n")
  tab = reviewing(live, proposed)
  expect tab.texts(css(".summary h2")) == ["Only edited items changed"]
  compare(tab, "{live}always 1 Key", "{proposed}always 2 Key")
  expect tab.texts(css(".summary h2")) == ["Only edited items and average counts changed"]
}

test "among the chances, a Count changed row gives its average's change, and is sorted by it" {
  set_time_limit(2m)
  tab = open_tab("/")
  compare(
    tab,
    "chest Box\nalways 2 Key\nalways 4 Gem\n1 Coin",
    "chest Box\nalways 3 Key\nalways 1 Gem\n1 Coin",
  )
  expect rows(tab, ["change-text"])
    == ["Gem | average −75.00%", "Key | average +50.00%", "Coin | same"]
  expect tab.texts(css("tr:has(.falls) .item-name")) == ["Gem"]
  tab.click("Average")
  expect rows(tab, ["change-text"]) == ["Gem | −75.00%", "Key | +50.00%", "Coin | same"]
}

test "a roll that becomes a guaranteed one leaves an item unchanged" {
  set_time_limit(2m)
  tab = open_tab("/")
  pool = "1 @Pool\ntable Pool\n1 Egg\n3 Coin"
  compare(tab, "chest Box\nrolls 2\n{pool}", "chest Box\nrolls 1\nalways 1 @Pool\n{pool}")
  tab.click("Fraction")
  expect rows(tab, ["effect-badge", "live", "proposed", "causes"])
    .has("Egg | Unchanged | 7/16 | 7/16 | 1 2 cancel out")
  tab.click("Egg")
  expect tab.texts(css(".average .exact")) == List<Text>.filled(3, "1/2 per chest")
}

test "a sheet doesn't say that a guaranteed item's chance depends on what only moves its average" {
  set_time_limit(2m)
  tab = open_tab("/")
  box = "chest Box\n1 Key\n"
  compare(tab, "{box}1 Coin", "{box}3 Coin\nchest New\nalways 1 Key\n1 @Box")
  tab.click(css(".chest strong", text: "New"))
  tab.click("Key")
  expect tab.is_visible("Its chance or its average also depends on")
  expect tab.texts(css(".other-causes .words")) == ["Box: Raise Coin from 1 to 3"]
}
