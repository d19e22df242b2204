import test_tabs { BrowserTab, css, open_tab }
import ./steps { compare, rows }

with test_tabs

// The egg's chance per chest has nearly 400 digits, and barely falls.
fn open_tiny_fall() -> BrowserTab {
  tab = open_tab("/")
  [live, proposed] = [3_999_999_999, 4_000_000_000].map(
    coins => "chest Box\nrolls 20\n1 Egg\n{coins} Coin\n977 Hat"
  ) else panic("there are two")
  compare(tab, live, proposed)
  tab
}

test "a fall that's too small for a figure is put in words" {
  set_time_limit(2m)
  tab = open_tiny_fall()
  expect rows(tab, ["change-text"]).has("Egg | falls by less than 0.000001%")
  tab.click("Egg")
  expect tab.texts(css(".amount")) == List<Text>.filled(2, "falls by less than 0.000001 pts")
  expect not tab.screen().contains("−<")
}
