import test_tabs { css, open_tab, role, wait }

with test_tabs

test "a share's exact fraction can be read without a mouse" {
  tab = open_tab("/")
  tab.click(css(".chest strong", text: "Wooden Chest"))
  tab.press_in("Frost Axe", "enter")
  tab.press_in(css("dialog .lock"), "tab")
  wait(1s)
  expect tab.texts(role(:tooltip)) == ["Exactly -3/1100"]
}

test "an edit that has the focus marks the items that it moves" {
  tab = open_tab("/")
  tab.press_in("Tick edit 2", "tab")
  expect tab.texts(css("tr:has(.pointed) .item-name")).sorted()
    == ["Elven Bow", "Flame Sword", "Frost Axe", "Iron Shield"]
  tab.press_in("Tick edit 8", "tab")
  expect tab.count(css("tr .pointed")) == 0
}

test "a table's chance in the diagram can be read without a mouse" {
  tab = open_tab("/")
  tab.press_in("Draw merged", "tab")
  tab.press("tab")
  tab.press("enter")
  expect tab.texts(css(".readout")) == ["Supplies by this path: 40.00% → 40.00% per roll"]
}

// An item's sheet spells out its badge, and the list of edits spells out each number.
const unreachable_tip = "[data-tip]:not(button, [tabindex='0'], .effect-badge, .edit-number)"

test "every tooltip can be reached with the keyboard" {
  tab = open_tab("/")
  for step in ["Accept edit 3", "Paste", "Export", "Review", "Frost Axe"] {
    tab.click(step)
    expect tab.count(css(unreachable_tip)) == 0
  }
}

test "the keys give every reading of the diagram that the pointer does, in both directions" {
  set_time_limit(2m)
  tab = open_tab("/")
  tab.click(css(".chest strong", text: "Wooden Chest"))
  var readings = List<List<Text>>()
  for at in 1..=tab.count(css(".lower .band")) {
    tab.hover(css(".lower .band:nth-of-type({at})"))
    readings.push(tab.texts(css(".readout")))
  }

  expect readings.size == 11
  for (button, expected) in [("Next entry", readings), ("Previous entry", readings.reversed())] {
    tab.hover(css(".side-label"))
    tab.hover(css("h1"))
    for reading in expected {
      tab.press_in(button, "enter")
      expect tab.texts(css(".readout")) == reading
    }
  }
}

test "the keys undo and redo a number from its field, but not while another is being typed" {
  tab = open_tab("/")
  tab.type("Weight of edit 3", "2")
  tab.press("enter")
  for (keys, number) in [("control+z", "5"), ("control+shift+z", "2")] {
    tab.press(keys)
    expect tab.is_visible("Add Flame Sword at weight {number}")
    expect tab.is_focused("Weight of edit 3") and tab.value("Weight of edit 3") == number
  }

  tab.type("Weight of edit 3", "8")
  tab.press("control+z")
  expect tab.is_visible("Add Flame Sword at weight 2")
}
