// Leaving an edit's field for something else, with a number typed in it and no Enter.
import test_tabs { BrowserTab, css, open_tab, wait }
import ./steps { compare }

with test_tabs

const box = "chest Box\n9 Coin\n1 Egg\n"

fn reviewing(browser: Str = "tab") -> BrowserTab {
  tab = open_tab("/", browser: browser)
  compare(tab, box, "{box}10 Sword\n3 Hat")
  tab
}

type Way = mouse | finger | keys

fn use(tab: BrowserTab, control: Str, way: Way) {
  match way {
    :mouse => tab.click(control)
    :finger => tab.tap(control)
    :keys => tab.press_in(control, "space")
  }

  wait(10ms)
}

// A session that uses each sort of control.
const controls: List<Text> = [
  "Accept edit 1", "Accept edit 2", "Reject edit 1", "Lock Egg", "Unlock Egg in Box", "Undo",
  "Unlock Egg in Box", "Reject edit 1", "Accept the rest", "Tick edit 1", "Reject 1 ticked",
  "Tick edit 1", "Accept 1 ticked", "Fraction", "Export", "Paste", "Egg",
]

test "every control does what it would have done after Enter" {
  set_time_limit(5m)
  way = each(Way.all)
  (entering, leaving) = (reviewing(), reviewing(browser: "other"))
  for at, control in controls {
    for tab in [entering, leaving] {
      tab.click("Review")
      tab.type("Weight of edit 1", "{11 + at}")
    }

    entering.press("enter")
    for tab in [entering, leaving] { use(tab, control, way) }
    expect leaving.texts(css("main")) == entering.texts(css("main"))
    expect leaving.stored(:unsent, "review") == entering.stored(:unsent, "review")
  }
}

test "no click that leaves a refused number gives a verdict, and each leaves the reason" {
  set_time_limit(5m)
  way = each(Way.mouse, :finger)
  tab = reviewing()
  for control in controls {
    is_verdict = control.starts_with("Accept") or control.starts_with("Reject")
    tab.click("Review")
    tab.type("Weight of edit 1", "2.5")
    verdicts = tab.texts(css(".tally"))
    use(tab, control, way)
    if control is "Export" | "Paste" { tab.click("Review") }
    expect tab.has_text(css(".objection"), "“2.5” is refused.")
    expect tab.texts(css(".tally")) == verdicts and tab.value("Weight of edit 1") == "10"

    // It's only the one click that's held back.
    if is_verdict {
      use(tab, control, way)
      expect tab.texts(css(".tally")) != verdicts
    }
  }
}
