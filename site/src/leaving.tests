// What becomes of a number that's typed in an edit's field, if there's no Enter.
import test_tabs { BrowserTab, css, wait }
import ./steps { box, export_of, reviewing, rows }

with test_tabs

const proposal = "{box}10 Sword\n3 Hat"

test "Escape drops what was typed" {
  set_time_limit(2m)
  tab = reviewing(box, "{box}10 Sword")
  tab.type("Weight of edit 1", "5")
  tab.press("escape")
  expect tab.value("Weight of edit 1") == "10"
  tab.press("enter")
  tab.click("Accept edit 1")
  expect tab.texts(css(".accepted .edit-title")) == ["Add Sword at weight 10"]
}

test "Accept takes the number that's typed, as a second step of undo" {
  set_time_limit(2m)
  tab = reviewing(box, "{box}10 Sword")
  tab.click("Fraction")
  tab.type("Weight of edit 1", "5")
  tab.click("Accept edit 1")
  expect tab.texts(css(".accepted .edit-title")) == ["Add Sword at weight 5"]
  expect rows(tab, ["merged"]).has("Egg | 1/15") and export_of(tab) == "{box}5 Sword\n"
  tab.click("Review")
  for number in [5, 10] {
    tab.click("Undo")
    expect tab.texts(css(".undecided .edit-title")) == ["Add Sword at weight {number}"]
  }
}

type Way = mouse | finger | keys

fn use(tab: BrowserTab, control: Str, way: Way) {
  match way {
    :mouse => tab.click(control)
    :finger => tab.tap(control)
    :keys => tab.press_in(control, "space")
  }

  wait(10ms)
}

// A session that uses each sort of control.
const controls: List<Text> = [
  "Accept edit 1", "Accept edit 2", "Reject edit 1", "Lock Egg", "Unlock Egg in Box",
  "Reject edit 1", "Accept the rest", "Tick edit 1", "Reject 1 ticked",
  "Tick edit 1", "Accept 1 ticked", "Reject edit 1", "Lock Egg", "Undo", "Fraction", "Export",
  "Paste", "Egg",
]

test "every control does what it would have done after Enter" {
  set_time_limit(5m)
  way = each(Way.all)
  (entering, leaving) = (reviewing(box, proposal), reviewing(box, proposal, browser: "other"))
  for at, control in controls {
    for tab in [entering, leaving] {
      tab.click("Review")
      tab.type("Weight of edit 1", "{11 + at}")
    }

    entering.press("enter")
    for tab in [entering, leaving] { use(tab, control, way) }
    expect leaving.texts(css("main")) == entering.texts(css("main"))
    expect leaving.stored(:unsent, "review") == entering.stored(:unsent, "review")
  }
}

test "no click that leaves a refused number gives a verdict, and each leaves the reason" {
  set_time_limit(5m)
  way = each(Way.mouse, :finger)
  tab = reviewing(box, proposal)
  for control in controls {
    is_verdict = control.starts_with("Accept") or control.starts_with("Reject")
    tab.click("Review")
    tab.type("Weight of edit 1", "2.5")
    verdicts = tab.texts(css(".tally"))
    use(tab, control, way)
    if control is "Export" | "Paste" { tab.click("Review") }
    expect tab.has_text(css(".objection"), "“2.5” is refused.")
    expect tab.texts(css(".tally")) == verdicts and tab.value("Weight of edit 1") == "10"

    // It's only the one click that's held back.
    if is_verdict {
      use(tab, control, way)
      expect tab.texts(css(".tally")) != verdicts
    }
  }
}

test "Tab applies the number, and Accept the rest accepts it" {
  set_time_limit(2m)
  tab = reviewing(box, proposal)
  tab.type("Weight of edit 1", "5")
  tab.press("tab")
  expect tab.texts(css(".undecided .edit-title"))[0] == "Add Sword at weight 5"
  tab.type("Weight of edit 1", "6")
  tab.type("Weight of edit 2", "7")
  tab.click("Accept the rest")
  expect tab.texts(css(".accepted .edit-title")) == ["Add Sword at weight 6", "Add Hat at weight 7"]
}

test "a click on nothing or Shift+Tab applies the number, and an undo clears a reason" {
  set_time_limit(2m)
  tab = reviewing(box, "{box}10 Sword")
  tab.type("Weight of edit 1", "7")
  tab.click(css("h1"))
  wait(10ms)
  expect tab.texts(css(".undecided .edit-title")) == ["Add Sword at weight 7"]
  tab.type("Weight of edit 1", "x")
  tab.press("shift+tab")
  wait(10ms)
  expect tab.has_text(css(".objection"), "“x” is refused.")
  expect tab.texts(css(".undecided .edit-title")) == ["Add Sword at weight 7"]
  tab.click("Undo")
  expect tab.texts(css(".undecided .edit-title, .objection")) == ["Add Sword at weight 10"]
}

test "a lock refuses the edit at the number that was typed" {
  set_time_limit(2m)
  tab = reviewing(box, proposal)
  tab.click("Lock Egg")
  tab.type("Weight of edit 1", "5")
  tab.click("Accept edit 1")
  expect tab.is_visible("Egg is locked at 10.00% in Box, and would go to 6.67% (−33.33%).")
  expect tab.texts(css(".undecided .edit-title"))[0] == "Add Sword at weight 5"
}

test "a number that would move a lock shows its path, and stops the click's verdict" {
  set_time_limit(2m)
  tab = reviewing(box, proposal)
  for step in ["Accept edit 1", "Lock Egg"] { tab.click(step) }
  tab.type("Weight of edit 1", "5")
  tab.click("Reject edit 2")
  expect tab.is_visible("You can't change the number in edit 1 to 5")
  expect tab.is_visible("1 accepted, 0 rejected, 1 undecided")
}

test "a slow click lands, though the number moves its button" {
  set_time_limit(2m)
  tab = reviewing(box, proposal)
  tab.type("Weight of edit 1", "2.5")
  tab.press("enter")
  tab.type("Weight of edit 1", "5")
  was = tab.bounding_box("Accept edit 2")
  tab.hover("Accept edit 2")
  tab.pointer_down()
  wait(1s)
  tab.pointer_up()
  expect tab.texts(css(".undecided .edit-title")) == ["Add Sword at weight 5"]
  expect not tab.bounding_box("Accept edit 2").overlaps(was)
}

test "a refused number's reason follows the reviewer to another screen" {
  set_time_limit(2m)
  tab = reviewing(box, proposal)
  tab.type("Weight of edit 1", "2.5")
  tab.click("Export")
  expect tab.has_text(css("[data-kind=error]"), "“2.5” is refused.")
}

test "Redo doesn't bring a verdict back past a refused number" {
  set_time_limit(2m)
  tab = reviewing(box, proposal)
  for step in ["Accept edit 1", "Undo"] { tab.click(step) }
  tab.type("Weight of edit 1", "2.5")
  tab.click("Redo")
  expect tab.is_visible("0 accepted, 0 rejected, 2 undecided") and tab.is_visible(css(".objection"))
}

test "a lock goes ahead past a refused number, whose reason lasts until the next change" {
  set_time_limit(2m)
  tab = reviewing(box, proposal)
  tab.type("Weight of edit 1", "2.5")
  tab.click("Lock Egg")
  wait(10ms)
  expect tab.count(css(".locks li")) == 1 and tab.is_visible(css(".objection"))
  tab.click("Lock Coin")
  expect tab.count(css(".locks li")) == 2 and tab.count(css(".objection")) == 0
}
