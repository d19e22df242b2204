import test_tabs { BrowserTab, css, open_tab }
import ./steps { compare, pack, reviewing, rows }

with test_tabs

test "an item's sheet has its exact chances, each edit's share and its paths" {
  tab = open_tab("/")
  tab.click("Accept edit 3")
  tab.click(css(".chest strong", text: "Wooden Chest"))
  tab.click("Frost Axe")
  expect tab.texts(css(".version .headline")) == ["3.00%", "2.18%", "2.40%"]
  expect tab.texts(css(".version .exact"))
    == ["3/100 per chest", "6/275 per chest", "3/125 per chest"]
  expect tab.is_visible("1 in 33.33")
    and tab.is_visible("1 in 45.83")
    and tab.is_visible("1 in 41.67")
  expect tab.texts(css(".shares .edit-number")) == ["1", "3"]

  // These are 10/110 of 3/100, and 15/110 of 5/25 of 4/20.
  expect tab.texts(css(".amount")) == ["−0.273 pts", "−0.545 pts", "−0.818 pts"]
  expect tab.attribute(css(".total .amount"), "data-tip") == "Exactly -9/1100"
  expect tab.count(css(".shares .falls")) == 3
  expect tab.count(css(".other-causes")) == 0
  expect tab.texts(css(".pick")) == ["15/100 → 15/110", "4/20 → 4/25"]
  tab.click("Close")
  expect tab.count(css(".version")) == 0
}

test "an edit with no share is still named if the chance depends on it" {
  tab = open_tab("/")
  compare(
    tab,
    "chest B\n1 Coin\n1 @Gear\ntable Gear\n1 Hat",
    "chest B\n1 Coin\n9 @Gear\ntable Gear\n1 Hat\n1 Sword",
  )
  expect rows(tab, ["proposed", "causes"]).sorted()
    == ["Coin | 10.00% | 1", "Hat | 45.00% | 1 2", "Sword | 45.00% | 1 2"]
  tab.click("Accept edit 2")
  tab.click("Sword")
  expect tab.texts(css(".version .headline")) == ["0%", "45.00%", "25.00%"]
  expect tab.texts(css(".shares .edit-number")) == ["2"]
  expect tab.texts(css(".other-causes .words")) == ["B: Raise @Gear from 1 to 9"]
}

test "an item that drops in two ways has both paths, and can be locked from its sheet" {
  tab = open_tab("/")
  tab.click(css(".chest strong", text: "Boss Hoard"))
  tab.click("Dragon Egg")
  expect tab.texts(css(".path-chance")) == ["1/100 per roll", "9/1000 → 9/1300 per roll"]
  expect tab.texts(css(".version .exact"))[..2] == ["37639/1000000 per chest", "19/1000 per roll"]
  tab.click(css("dialog .lock"))
  tab.press("escape")
  expect tab.texts(css(".locks span")) == ["Dragon Egg at 3.76% in Boss Hoard"]
}

// Each band of one half of the diagram, with its edges as percentages of the whole.
fn bands_in(tab: BrowserTab, strip: Str) -> List<Text> {
  whole = tab.bounding_box(css(strip))
  var found = tab.texts(css("{strip} .band"))
  for at, box in tab.bounding_boxes(css("{strip} .band")) {
    left = (box.x - whole.x) / whole.width * 100.0
    found[at] += " {left.to_fixed(0)}-{(left + box.width / whole.width * 100.0).to_fixed(0)}"
  }

  found
}

test "the diagram draws each entry as wide as its chance per roll" {
  tab = open_tab("/")
  tab.resize(1600, 900)
  tab.set_reduced_motion(true)
  expect bands_in(tab, ".strip:not(.lower)").has("Frost Axe 68-75")
  proposed_armory: List<Text> = [
    "Armory 40-75", "Iron Shield 40-54", "Elven Bow 54-62", "Frost Axe 62-68", "Flame Sword 68-75",
  ]
  expect bands_in(tab, ".strip.lower")[3..8] == proposed_armory
  tab.hover(css(".lower .band span", text: "Frost Axe"))
  expect tab.texts(css(".readout")) == ["Frost Axe by this path: 7.00% → 5.60% per roll"]
  expect tab.attribute(css("path.pointed"), "d")
    == "M680.0 0 C680.0 50 624.0 50 624.0 100 H680.0 C680.0 50 750.0 50 750.0 0 Z"

  tab.click("Draw merged")
  expect bands_in(tab, ".strip.lower") == bands_in(tab, ".strip:not(.lower)")
  tab.click("Accept edit 3")
  expect bands_in(tab, ".strip.lower")[3..8] == proposed_armory
  expect tab.texts(css(".lower .effect-side_effect")) == ["Iron Shield", "Elven Bow", "Frost Axe"]
}

test "a sheet whose item has gone doesn't come back by itself" {
  set_time_limit(2m)
  (first, second) = (open_tab("/"), open_tab("/"))
  first.click("Dragon Egg")
  expect first.count(css(".version")) == 3
  tables = "chest Box\n1 Hat\nchest Nest\n1 Dragon Egg"
  compare(second, tables, tables)
  first.click(css(".chest strong", text: "Nest"))
  expect first.count(css(".version")) == 0
}

test "a sheet says which kind of roll each path belongs to" {
  set_time_limit(2m)
  tab = open_tab("/")
  compare(tab, pack, pack.replace("9 Coin", "9 Coin\nalways 2 Egg"))
  tab.click("Egg")
  expect tab.texts(css(".kind")) == [
    "The chest's own rolls: 3, before and after",
    "Guaranteed rolls on Rare: 1, before and after",
    "Guaranteed Egg: 0 → 2",
  ]

  expect tab.texts(css(".pick")) == ["1/10", "1/10", "always 1", "1/10", "always 0 → 2"]
  expect tab.texts(css(".stop")) == ["Pack", "Rare", "Egg", "Pack", "Rare", "Egg", "Pack", "Egg"]
  expect tab.texts(css(".path-chance")) == ["1/100 per roll", "1/10 per roll", "0 → 1 per roll"]
}

test "in a chest with always lines, a sheet gives the chance per own roll, but no such average" {
  set_time_limit(2m)
  tab = reviewing(pack, "{pack}10 Sword")
  tab.click("Egg")
  expect tab.texts(css(".version .headline")) == ["12.67%", "6.42%", "12.67%"]
  expect tab.texts(css(".version .exact")).filter(text => not text.ends_with("per chest"))
    == ["1/100 per own roll", "1/200 per own roll", "1/100 per own roll"]
  expect tab.texts(css(".average p"))
    == ["0.130", "13/100 per chest", "0.0650", "13/200 per chest", "0.130", "13/100 per chest"]
}

test "an item that's switched off in both versions is unchanged, and its sheet says why" {
  set_time_limit(2m)
  tab = reviewing("chest Box\n1 Coin\n0 Egg", "chest Box\n2 Coin\n0 Egg")
  expect rows(tab, ["effect-badge", "live", "proposed"]).has("Egg | Unchanged | 0% | 0%")
  tab.click("Egg")
  expect tab.is_visible("It can't drop from this chest in either version.")
}

test "the diagram draws each kind of roll" {
  set_time_limit(2m)
  tab = open_tab("/")
  expect tab.count(css(".kinds")) == 0
  compare(tab, pack, pack.replace("9 Coin", "9 Coin\nalways 2 Key") + "10 Sword")
  tab.resize(1600, 900)
  tab.set_reduced_motion(true)
  expect tab.texts(css(".kinds button"))
    == ["The chest's own rolls: 3", "Guaranteed rolls on Rare: 1", "Guaranteed Key: 0 → 2"]
  expect bands_in(tab, ".strip:not(.lower)")
    == ["Coin 0-90", "Rare 90-100", "Hat 90-99", "Egg 99-100"]
  tab.click("Guaranteed rolls on Rare: 1")
  expect bands_in(tab, ".strip:not(.lower)") == ["Rare 0-100", "Hat 0-90", "Egg 90-100"]
  expect bands_in(tab, ".strip.lower") == ["Rare 0-100", "Hat 0-45", "Egg 45-50", "Sword 50-100"]
  tab.click("Guaranteed Key: 0 → 2")
  expect bands_in(tab, ".strip.lower") == ["Key 0-100"] and tab.count(css(".band")) == 1
  tab.click("Draw merged")
  expect tab.count(css(".band")) == 0
}
