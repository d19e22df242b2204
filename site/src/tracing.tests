import test_tabs { css, open_tab }

with test_tabs

test "an item's sheet has its exact chances, each edit's share and its paths" {
  tab = open_tab("/")
  tab.click("Accept edit 3")
  tab.click(css(".chest strong", text: "Wooden Chest"))
  tab.click("Frost Axe")
  expect tab.texts(css(".version .headline")) == ["3.00%", "2.18%", "2.40%"]
  expect tab.texts(css(".version .exact"))
    == ["3/100 per chest", "6/275 per chest", "3/125 per chest"]
  expect tab.texts(css(".shares .edit-number")) == ["1", "3"]

  // These are 10/110 of 3/100, and 15/110 of 5/25 of 4/20.
  expect tab.texts(css(".amount")) == ["−0.273 pts", "−0.545 pts", "−0.818 pts"]
  expect tab.attribute(css(".total .amount"), "title") == "Exactly -9/1100"
  expect tab.count(css(".shares .falls")) == 3
  expect tab.texts(css(".pick")) == ["15/100 → 15/110", "4/20 → 4/25"]
  tab.click("Close")
  expect tab.count(css(".version")) == 0
}

test "an item that drops in two ways has both paths, and can be locked from its sheet" {
  tab = open_tab("/")
  tab.click(css(".chest strong", text: "Boss Hoard"))
  tab.click("Dragon Egg")
  expect tab.texts(css(".path-chance")) == ["1/100 per roll", "9/1000 → 9/1300 per roll"]
  expect tab.texts(css(".version .exact"))[..2] == ["37639/1000000 per chest", "19/1000 per roll"]
  tab.click(css("dialog .lock"))
  tab.press("escape")
  expect tab.texts(css(".locks span")) == ["Dragon Egg at 3.76% in Boss Hoard"]
}
