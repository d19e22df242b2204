import test_tabs { css, open_tab, role, wait }

with test_tabs

test "a share's exact fraction can be read without a mouse" {
  tab = open_tab("/")
  tab.click(css(".chest strong", text: "Wooden Chest"))
  tab.press_in("Frost Axe", "enter")
  tab.press_in(css("dialog .lock"), "tab")
  wait(1s)
  expect tab.texts(role(:tooltip)) == ["Exactly -3/1100"]
}

test "an edit that has the focus marks the items that it moves" {
  tab = open_tab("/")
  tab.press_in("Tick edit 2", "tab")
  expect tab.texts(css("tr:has(.pointed) .item-name")).sorted()
    == ["Elven Bow", "Flame Sword", "Frost Axe", "Iron Shield"]
  tab.press_in("Tick edit 8", "tab")
  expect tab.count(css("tr .pointed")) == 0
}

test "a table's chance in the diagram can be read without a mouse" {
  tab = open_tab("/")
  tab.press_in("Draw merged", "tab")
  tab.press("tab")
  tab.press("enter")
  expect tab.texts(css(".readout")) == ["Supplies by this path: 40.00% → 40.00% per roll"]
}
