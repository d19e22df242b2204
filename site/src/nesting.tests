import test_tabs { css, open_tab }
import ./steps { compare, rows }

with test_tabs

fn nested(rolls: Int) -> Text {
  "chest Outer\n1 Coin\n1 @Inner\nchest Inner\nrolls {rolls}\n1 Egg\n1 Hat"
}

test "a chest inside a chest is rolled once, and the page says so" {
  set_time_limit(2m)
  tab = open_tab("/")
  compare(tab, nested(3), nested(9))
  tab.click("Fraction")
  expect rows(tab, ["live", "proposed"]).has("Egg | 1/4 | 1/4")
  expect tab.texts(css(".summary .alert"))
    == ["Inner is rolled once here, though it has several rolls when it's opened by itself."]
  tab.click("Lock Egg")
  tab.click(css(".chest strong", text: "Inner"))
  expect rows(tab, ["live", "proposed"]).has("Egg | 7/8 | 511/512")
  expect tab.count(css(".summary .alert")) == 0
  tab.click("Accept edit 1")
  expect tab.is_visible("1 accepted, 0 rejected, 0 undecided")
}
