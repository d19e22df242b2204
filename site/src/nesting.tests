import test_tabs { css, open_tab }
import ./formats/plain
import ./rules/helpers { Stroke, sketch }
import ./rules/tables { Tables }
import ./steps { compare, reviewing, rows }

with test_tabs

fn nested(rolls: Int) -> Text {
  "chest Outer\n1 Coin\n1 @Inner\nchest Inner\nrolls {rolls}\n1 Egg\n1 Hat"
}

test "a chest inside a chest is rolled once, and the page says so" {
  set_time_limit(2m)
  tab = open_tab("/")
  compare(tab, nested(3), nested(9))
  tab.click("Fraction")
  expect rows(tab, ["live", "proposed"]).has("Egg | 1/4 | 1/4")
  expect tab.texts(css(".summary .alert"))
    == ["Inner is rolled once here, though it has several rolls when it's opened by itself."]
  tab.click("Lock Egg")
  tab.click(css(".chest strong", text: "Inner"))
  expect rows(tab, ["live", "proposed"]).has("Egg | 7/8 | 511/512")
  expect tab.count(css(".summary .alert")) == 0
  tab.click("Accept edit 1")
  expect tab.is_visible("1 accepted, 0 rejected, 0 undecided")
}

// A slow model, which follows every entry that isn't switched off.
fn can_reach(all: Tables, outer: Str, inner: Str) -> Bool {
  all[outer].entries.any((target, weight) => {
    target is :table(name) and weight > 0 and (name == inner or can_reach(all, name, inner))
  })
}

test "the page names just the chests of several rolls that either version can reach" {
  set_time_limit(2m)
  reached: List<Stroke> = [:link(0, 1, 1), :link(1, 2, 1), :chest(1, 0), :chest(2, 1), :chest(0, 2)]
  switched_off: List<Stroke> = [:link(0, 3, 0), :chest(3, 1)]
  (a, b) =
    each((reached, switched_off), (switched_off, reached), (reached, reached + [:chest(1, 1)]))
  versions = [sketch(a), sketch(b)]
  tab = open_tab("/")
  compare(tab, plain.write(versions[0]), plain.write(versions[1]))
  for name in ["T0", "T1", "T2", "T3"] {
    expect tab.texts(css(".summary .alert")).join("").contains(name)
      == versions.any(all => can_reach(all, "T0", name) and (all[name].rolls else 0) > 1)
  }
}

fn with_keys(count: Int) -> Text {
  "chest Outer\n1 Coin\n1 @Inner\nchest Inner\nalways {count} Key\n1 Egg"
}

test "a chest inside a chest is rolled without its always lines, and the page says so" {
  set_time_limit(2m)
  tab = open_tab("/")
  compare(tab, with_keys(1), with_keys(2))
  tab.click("Fraction")
  expect rows(tab, ["live", "proposed"]) == ["Coin | 1/2 | 1/2", "Egg | 1/2 | 1/2"]
  expect tab.is_visible("No odds changed")
  expect tab.texts(css(".summary .alert"))
    == ["Inner is rolled once here, without its always lines."]
  tab.click(css(".chest strong", text: "Inner"))
  tab.click("Average")
  expect rows(tab, ["live", "proposed"]) == ["Key | 1 | 2", "Egg | 1 | 1"]
}

test "the page names a chest that only the merged tables reach with several rolls" {
  set_time_limit(2m)
  tab = open_tab("/")
  compare(
    tab,
    "chest Outer\n1 Coin\nchest Inner\nrolls 3\n1 Egg",
    "chest Outer\nalways 1 @Inner\n1 Coin\nchest Inner\n1 Egg",
  )
  expect tab.count(css(".summary .alert")) == 0
  tab.click("Accept edit 1")
  expect tab.has_text(
    css(".summary .alert"),
    "Inner is rolled once here, though it has several rolls",
  )
}

test "several inner chests are named together, by what each is rolled without" {
  set_time_limit(2m)
  tables = "chest Box\n1 @A\n1 @B\n1 @C\n1 @D\n"
    + "chest A\nrolls 2\n1 Egg\nchest B\nrolls 3\n1 Egg\n"
    + "chest C\nalways 1 Key\n1 Hat\nchest D\nrolls 2\nalways 1 Key\n1 Hat"
  tab = reviewing(tables, tables)
  expect tab.texts(css(".summary .alert")) == [
    "A and B are each rolled once here, though they have several rolls when they're opened by themselves. "
      + "C and D are each rolled once here, without their always lines.",
  ]

  expect rows(tab, ["live"]).sorted() == ["Egg | 50.00%", "Hat | 50.00%"]
}
