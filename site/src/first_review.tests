// The example in README.md, step by step. If either changes, change the other.
import test_tabs { css, open_tab }
import ./steps { export_of, rows }

test "README.md's first review runs as it's shown" with test_tabs {
  set_time_limit(2m)
  tab = open_tab("/")
  for step in ["Paste", "Clear both"] { tab.click(step) }
  tab.paste("Live tables", "chest Box\n  9 Coin  # filler\n  1 Egg\n")
  tab.paste("Proposed tables", "chest Box\n  7 Coin\n  1 Egg\n  2 Hat\n  10 Sword\n")
  tab.click("Compare")
  expect tab.texts(css(".edit-title"))
    == ["Lower Coin from 9 to 7", "Add Hat at weight 2", "Add Sword at weight 10"]
  expect tab.is_visible("1 item changed without being edited")
  expect rows(tab, ["effect-badge", "live", "proposed", "change-text"]) == [
    "Egg | Side effect | 10.00% | 5.00% | −50.00%",
    "Coin | Edited | 90.00% | 35.00% | −61.11%",
    "Hat | Edited | 0% | 10.00% | new",
    "Sword | Edited | 0% | 50.00% | new",
  ]

  for step in ["Lock Egg", "Accept edit 3"] { tab.click(step) }
  expect tab.texts(css(".refusal h2, .breach p, .stop, .pick")) == [
    "You can't accept edit 3",
    "Egg is locked at 10.00% in Box, and would go to 5.00% (−50.00%).",
    "Box",
    "1/10 → 1/20",
    "Egg",
  ]

  for step in ["Close", "Reject edit 3", "Accept edit 2", "Accept edits 1 and 2 together"] {
    tab.click(step)
  }

  expect rows(tab, ["merged"]).has("Egg | 10.00%")
  expect export_of(tab) == "chest Box\n  7 Coin  # filler\n  1 Egg\n  2 Hat\n"
}
