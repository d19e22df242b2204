import test_tabs { css, open_tab }
import ./steps { compare, pack, rows }

with test_tabs

test "a guaranteed roll counts in each item's chance and average" {
  set_time_limit(2m)
  tab = open_tab("/")
  compare(tab, pack, "{pack}10 Sword")
  tab.click("Fraction")
  found = rows(tab, ["effect-badge", "live", "proposed"])
  expect found.has("Egg | Side effect | 1267309/10000000 | 10268619/160000000")
  expect found.has("Coin | Unchanged | 999/1000 | 999/1000")
  tab.click("Average")
  expect tab.is_visible("Average count per chest")
  expect rows(tab, ["live", "proposed", "change-text", "merged"]).sorted() == [
    "Coin | 2.70 | 2.70 | same | 2.70",
    "Egg | 0.130 | 0.0650 | −50.00% | 0.130",
    "Hat | 1.17 | 0.585 | −50.00% | 1.17",
    "Sword | 0 | 0.650 | new | 0",
  ]

  tab.click("Accept edit 1")
  expect rows(tab, ["merged"]).has("Egg | 0.0650")
  tab.click("Egg")
  expect tab.texts(css(".average .exact"))
    == ["13/100 per chest", "13/200 per chest", "13/200 per chest"]
  expect tab.texts(css(".amount")) == ["−6.26 pts", "−6.26 pts"]
}

test "a locked chance is still listed as a chance while averages are showing" {
  tab = open_tab("/")
  tab.click("Average")
  tab.click("Lock Dragon Egg")
  expect tab.texts(css(".locks span")) == ["Dragon Egg at 1.12% in Golden Chest"]
}
