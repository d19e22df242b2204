// How the page shows a figure that's very long, or very small.
import test_tabs { BrowserTab, css, open_tab }
import ./rules/fraction { Fraction }
import ./steps { compare, rows }

with test_tabs

// The egg's chance per chest has nearly 400 digits, and barely falls.
fn open_tiny_fall() -> BrowserTab {
  tab = open_tab("/")
  [live, proposed] = [3_999_999_999, 4_000_000_000].map(
    coins => "chest Box\nrolls 20\n1 Egg\n{coins} Coin\n977 Hat"
  ) else panic("there are two")
  compare(tab, live, proposed)
  tab
}

test "a fall that's too small for a figure is put in words" {
  set_time_limit(2m)
  tab = open_tiny_fall()
  expect rows(tab, ["change-text"]).has("Egg | falls by less than 0.000001%")
  tab.click("Egg")
  expect tab.texts(css(".amount")) == List<Text>.filled(2, "falls by less than 0.000001 pts")
  expect not tab.screen().contains("−<")
}

// A digit of an exact fraction takes at least 6 by 14 pixels.
fn has_room_for_every_digit(tab: BrowserTab) -> Bool {
  (texts, boxes) = (tab.texts(css(".exact")), tab.bounding_boxes(css(".exact")))
  var has_room = not boxes.is_empty()
  for at, box in boxes {
    if box.width * box.height < F64(texts[at].size * 6 * 14) { has_room = false }
  }

  has_room
}

test "a sheet shows the whole of a long fraction" {
  set_time_limit(2m)
  tab = open_tiny_fall()
  tab.click("Egg")
  whole = Fraction.of(1, 4_000_000_977).at_least_once(20)
  expect tab.texts(css(".exact"))[0] == "{whole.text()} per chest"
  for width in [1280, 390] {
    tab.resize(width, 800)
    expect has_room_for_every_digit(tab)
  }
}

test "a fraction that would fill the sheet says how long it is, and opens in full" {
  set_time_limit(2m)
  tab = open_tab("/")
  text = "chest Box\nrolls 20\n1 @Nest\n3999999999 Coin\ntable Nest\n1 Egg\n3999999999 Coin"
  compare(tab, text, text)
  tab.click("Egg")
  whole = Fraction.of(1, 4_000_000_000).times(Fraction.of(1, 4_000_000_000)).at_least_once(20)
  expect tab.texts(css("summary")) == List<Text>.filled(3, "All 752 digits per chest")
  tab.click(css(".version:first-child summary"))
  expect tab.texts(css(".exact"))[0] == whole.text() and has_room_for_every_digit(tab)
}
