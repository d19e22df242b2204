import test_tabs { BrowserTab, css, open_tab, wait }
import ./looking { Screen }
import ./steps { compare }

with test_tabs

test "the tables, verdicts, locks and unfinished text survive a reload" {
  tab = open_tab("/")
  compare(tab, "chest Box\n1 Egg", "chest Box\n1 Egg\n3 Hat\n5 Coin")
  tab.click("Accept edit 1")
  tab.click("Reject edit 2")
  tab.click("Lock Egg")
  tab.click("Paste")
  tab.type("Live tables", "chest Half")
  tab.reload()
  expect tab.is_visible("1 accepted, 1 rejected, 0 undecided")
  expect tab.texts(css(".locks span")) == ["Egg at 25.00% in Box"]
  expect not tab.is_visible(css(".damaged"))
  tab.click("Paste")
  expect tab.value("Live tables") == "chest Half"
}

test "undo and redo go a step at a time, and a refusal isn't a step" {
  tab = open_tab("/")
  tab.click("Accept edit 3")
  tab.click("Lock Dragon Egg")
  tab.click("Accept edit 4")
  tab.click("Close")
  tab.click("Undo")
  expect tab.count(css(".locks")) == 0 and tab.is_visible("1 accepted, 0 rejected, 7 undecided")
  tab.press("control+z")
  expect tab.is_visible("0 accepted, 0 rejected, 8 undecided") and tab.is_disabled("Undo")
  tab.click("Redo")
  expect tab.is_visible("1 accepted, 0 rejected, 7 undecided")
}

test "undo brings back tables that were replaced" {
  tab = open_tab("/")
  compare(tab, "chest Box\n1 Egg", "chest Box\n2 Egg")
  tab.click("Paste")
  tab.click("Undo")
  expect tab.value("Live tables").starts_with("chest Golden Chest") and tab.is_disabled("Revert")
}

test "a lock that's set in one tab holds in another" {
  (first, second) = (open_tab("/"), open_tab("/"))
  second.click("Accept edit 3")
  first.click("Lock Dragon Egg")
  second.click("Accept edit 4")
  expect second.is_visible("You can't accept edit 4")
  second.click("Close")
  expect second.is_disabled("Undo") and first.is_visible("1 accepted, 0 rejected, 7 undecided")
}

test "replacing the tables asks again if another tab has locked something meanwhile" {
  (first, second) = (open_tab("/"), open_tab("/"))
  first.click("Accept edit 3")
  compare(first, "chest Box\n1 Egg", "chest Box\n2 Egg")
  second.click("Lock Dragon Egg")
  first.click("Replace")
  wait(1s)
  expect first.is_visible(
    "This would lose 1 verdict and the lock on Dragon Egg in Golden Chest. In Golden Chest, Dragon Egg would go from 1.12% to 0% (gone)."
  )
}

test "saved verdicts that break a saved lock aren't believed" {
  tab = open_tab("/")
  tab.click("Lock Dragon Egg")
  text = tab.stored(:unsent, "review") else panic("nothing was saved")
  tab.store(:unsent, "review", each(text.replace("undecided", "accepted"), "nonsense"))
  tab.reload()
  expect tab.is_visible(css(".damaged")) and tab.is_visible("0 accepted, 0 rejected, 8 undecided")
}

test "the review goes on when storage is full" {
  tab = open_tab("/")
  tab.set_storage_full(true)
  compare(tab, "chest Box\n1 Egg", "chest Box\n1 Egg\n3 Hat")
  tab.click("Accept edit 1")
  expect tab.is_visible("1 accepted, 0 rejected, 0 undecided")
    and not tab.is_visible(css(".damaged"))
}

// A closed tab can't be questioned, but the browser asks the same before a reload.
test "the browser asks before it leaves text that only this tab has" {
  tab = open_tab("/")
  tab.click("Paste")
  tab.type("Live tables", "chest Half")
  tab.click("Review")
  tab.reload()
  expect tab.browser_messages() == ["Leave site?"]
}

fn work_in(tab: BrowserTab) -> List<Text> {
  tab.click("Review")
  decisions = tab.texts(css(".tally, .locks span"))
  tab.click("Paste")
  decisions + [tab.value("Live tables"), tab.value("Proposed tables")]
}

test "the browser asks before leaving exactly when a new tab wouldn't have the work" {
  set_time_limit(3m)
  tab = open_tab("/")
  tab.set_storage_full(each(false, true))
  match each("decide", "type", "compare") {
    "decide" => tab.click("Lock Dragon Egg")
    "type" => {
      tab.click("Paste")
      tab.type("Proposed tables", "chest")
    }
    else => compare(tab, "chest Box\n1 Egg", "chest Box\n2 Egg")
  }

  is_kept = work_in(tab) == work_in(open_tab("/"))
  tab.reload()
  expect tab.browser_messages().is_empty() == is_kept
}

test "an undo on the Paste screen doesn't remove a lock out of sight" {
  tab = open_tab("/")
  tab.click("Lock Dragon Egg")
  tab.click("Paste")
  tab.click("Clear both")
  tab.press("control+z")
  expect tab.is_visible("Lock Dragon Egg")
}

test "an undo or a redo always changes what's showing" {
  set_time_limit(2m)
  tab = open_tab("/")
  for step in ["Lock Dragon Egg", "Reject edit 2"] { tab.click(step) }
  for screen in Screen.all {
    for button in ["Undo", "Undo", "Redo", "Redo"] {
      tab.click(screen.label)
      shown = tab.texts(css("main"))
      tab.click(button)
      expect tab.texts(css("main")) != shown
    }
  }
}

test "a review that can't be restored isn't lost at the next save" {
  tab = open_tab("/")
  compare(tab, "chest Box\n1 Egg", "chest Box\n1 Egg\n3 Hat")
  tab.click("Lock Egg")
  text = tab.stored(:unsent, "review") else panic("nothing was saved")
  damaged = text.replace("undecided", "accepted")
  tab.store(:unsent, "review", damaged)
  tab.reload()
  tab.click("Reject edit 2")
  expect tab.stored(:unsent, "review.unread") == damaged and not tab.is_visible(css(".damaged"))
}

test "a saved review with a mistyped name is unreadable, and is kept" {
  tab = open_tab("/")
  compare(tab, "chest Box\n1 Egg", "chest Box\n1 Egg\n1 Sword")
  text = tab.stored(:unsent, "review") else panic("nothing was saved")
  mistyped = text.replace("Sword", "Sword #new")
  tab.store(:unsent, "review", mistyped)
  tab.reload()
  expect tab.is_visible(css(".damaged")) and tab.is_visible("8 edits")
  tab.click("Reject edit 2")
  expect tab.stored(:unsent, "review.unread") == mistyped
}
