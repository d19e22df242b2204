import test_tabs { css, open_tab }
import ./steps { compare, rows }

with test_tabs

test "the page opens on a sample, with what needs attention first" {
  tab = open_tab("/")
  expect tab.is_visible("5 items changed without being edited")
  expect tab.texts(css(".chest small")) == ["5 side effects", "5 side effects", "3 side effects"]

  // The feather's chance per roll goes from 1/16 to 3/52, and the chest has three rolls.
  found = rows(tab, ["effect-badge", "live", "proposed", "change-text"])
  expect found[0] == "Phoenix Feather | Backfired | 17.60% | 16.33% | −7.24%"
}

test "another chest's chances can be read as exact fractions" {
  tab = open_tab("/")
  tab.click(css(".chest strong", text: "Wooden Chest"))
  tab.click("Fraction")
  expect rows(tab, ["effect-badge", "live", "proposed", "change-text"]).sorted() == [
    "Candy Cane | Edited | 0 | 7/110 | new",
    "Elven Bow | Side effect | 9/200 | 9/275 | −27.27%",
    "Flame Sword | Edited | 0 | 3/110 | new",
    "Frost Axe | Side effect | 3/100 | 6/275 | −27.27%",
    "Gold Pouch | Side effect | 51/100 | 51/110 | −9.09%",
    "Health Potion | Side effect | 17/50 | 17/55 | −9.09%",
    "Iron Shield | Side effect | 3/40 | 3/55 | −27.27%",
    "Snow Owl | Edited | 0 | 3/110 | new",
  ]

  tab.type("Find an item", "axe")
  tab.click("1 in N")
  expect rows(tab, ["live"]) == ["Frost Axe | 1 in 33.33"]
}

test "every screen fits a phone" {
  tab = open_tab("/")
  tab.resize(390, 800)
  tab.click("Accept edit 3")
  for screen in ["Paste", "Review", "Export"] {
    tab.click(screen)
    expect not tab.overflows_horizontally(css("html"))
  }
}

test "on a phone, each item takes about three lines" {
  tab = open_tab("/")
  tab.resize(390, 800)
  heights = tab.bounding_boxes(css("tbody tr")).map(box => box.height)
  expect heights.size == 12 and heights.all(height => height < 105.0)
  expect rows(tab, ["effect-badge", "live", "proposed", "change-text", "causes", "merged"])[0]
    == "Phoenix Feather | Backfired | 17.60% | 16.33% | −7.24% | 4 5 | 17.60%"
  var edge = tab.bounding_box(css("tbody tr:first-child")).x
  for chance in tab.bounding_boxes(css("tbody tr:first-child .chance")) {
    expect chance.x > edge
    edge = chance.x + chance.width
  }

  tab.click("Lock Phoenix Feather")
  expect tab.count(css(".locks li")) == 1
}

test "random use doesn't break the page" {
  set_time_limit(5m)
  open_tab("/").run_random_steps(80)
}

test "a change's bar points the way that the chance went" {
  tab = open_tab("/")
  tab.resize(1600, 900)
  expect tab.texts(css("tr:has(.falls) .item-name")).sorted() == [
    "Dragon Egg", "Elven Bow", "Frost Axe", "Iron Shield", "Phoenix Feather", "Snow Owl",
    "Wolf Pup",
  ]
}

test "every dialog opens at its heading, even if it doesn't fit the window" {
  set_time_limit(2m)
  tab = open_tab("/")
  for item in ["Dragon Egg", "Snow Owl", "Frost Axe"] { tab.click("Lock {item}") }
  tab.resize(320, 220)
  match each("refusal", "sheet", "question") {
    "refusal" => tab.press_in("Accept the rest", "enter")
    "sheet" => tab.press_in("Dragon Egg", "enter")
    else => compare(tab, "chest Box\n1 Egg", "chest Box\n2 Egg")
  }

  expect 0.0 <= tab.bounding_box(css("dialog[open] h2")).y < 110.0
}
