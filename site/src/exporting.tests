import test_tabs { css, open_tab }
import ./steps { compare, drop_file, export_of, paste_over }

with test_tabs

test "the export has the accepted edits and no others, and the summary says what they do" {
  tab = open_tab("/")
  compare(tab, "chest Box\n1 Egg\n3 Coin", "chest Box\n2 Egg\n7 Coin\n1 Sword")
  tab.click("Reject edit 1")
  tab.click("Accept edit 3")
  tab.click("Lock Egg")
  tab.click("Export")

  // The diff has one line added, and none removed.
  expect tab.is_visible("+1") and tab.is_visible("−0")
  tab.click("Download tables")
  tab.click("Download summary")
  [merged, summary] = tab.downloads() else panic("there should be two downloads")
  expect (merged.name, merged.text()) == ("merged-tables.txt", "chest Box\n1 Egg\n3 Coin\n1 Sword")
  expect summary.text().lines().filter(line => not line.is_empty()) == [
    "# Loot table review",
    "## Accepted",
    "- Box: Add Sword at weight 1",
    "## Rejected",
    "- Box: Raise Egg from 1 to 2",
    "## Undecided, and so left out",
    "- Box: Raise Coin from 3 to 7",
    "## Locked odds",
    "- Egg in Box: 1/5 (20.00%)",
    "## Chances per Box, from live to merged",
    "- Egg: 25.00% → 20.00% (−20.00%, side effect)",
    "- Coin: 75.00% → 60.00% (−20.00%, side effect)",
    "- Sword: 0% → 20.00% (new, edited)",
    "## Average counts per Box, from live to merged",
    "- Egg: 0.250 → 0.200 (−20.00%)",
    "- Coin: 0.750 → 0.600 (−20.00%)",
    "- Sword: 0 → 0.200 (new)",
  ]
}

test "JSON with every edit accepted reads back as the proposal" {
  tab = open_tab("/")
  tab.click("Accept the rest")
  tab.click("Export")
  tab.click("JSON")
  tab.click("Download tables")
  exported = tab.downloads()[0]
  expect exported.name == "merged-tables.json" and exported.text().starts_with("\{")
  tab.click("Paste")
  paste_over(tab, "Live tables", exported.text())
  tab.click("Compare")
  tab.click("Replace")
  expect tab.is_visible("The two versions have the same tables.")
}

const season = "# Season 4\nchest Box\n    1 Egg   # published odds\n    3 Coin  # filler"

test "an export keeps the live text, and changes just the accepted number" {
  set_time_limit(2m)
  tab = open_tab("/")
  compare(tab, season, "chest Box\n1 Egg\n10 Coin # more")
  expect export_of(tab) == season
  tab.click("Review")
  tab.click("Reject edit 1")
  expect export_of(tab) == season
  tab.click("Review")
  tab.click("Accept edit 1")
  expect export_of(tab)
    == "# Season 4\nchest Box\n    1 Egg   # published odds\n    10 Coin  # filler"
  expect tab.is_visible("+1") and tab.is_visible("−1")
  expect tab.has_text(css(".panel"), "3 Coin  # filler")
  expect tab.count(css(".alert")) == 0
  tab.click("JSON")
  expect tab.texts(css(".alert")) == ["This export leaves out the comments in the pasted text."]
}

test "a file keeps its byte order mark and its Windows line ends" {
  set_time_limit(2m)
  tab = open_tab("/")
  tab.click("Paste")
  drop_file(tab, "Live tables", "live.txt", "\u{feff}chest Box # shop\r\n1 Egg\r\n".bytes)
  paste_over(tab, "Proposed tables", "chest Box\n1 Egg\n2 Hat # new")
  tab.click("Compare")
  tab.click("Accept edit 1")
  expect export_of(tab) == "\u{feff}chest Box # shop\r\n1 Egg\r\n2 Hat # new\r\n"
  expect tab.is_visible("+1") and tab.is_visible("−0")
}
