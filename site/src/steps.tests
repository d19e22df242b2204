// Steps and questions that the page tests share.
import test_tabs { BrowserTab, css, open_tab, wait }

// Each row of the odds table, as its item and then the cells with these classes.
pub fn rows(tab: BrowserTab, cells: [Str]) -> List<Text> {
  var found = tab.texts(css("tbody .item-name"))
  for cell in cells {
    // A stacked fraction reads as three words.
    for at, text in tab.texts(css("tbody .{cell}")) { found[at] += " | {text.replace(" / ", "/")}" }
  }

  found
}

pub const box = "chest Box\n9 Coin\n1 Egg\n"

// Three rolls of its own, and one that's guaranteed to be rare.
pub const pack = "chest Pack\nrolls 3\nalways 1 @Rare\n9 Coin\n1 @Rare\ntable Rare\n9 Hat\n1 Egg\n"

// A chest that guarantees so many keys, and may roll another.
pub fn keys(count: Int) -> Text { "chest Box\nalways {count} Key\n1 Key\n1 Coin" }

pub fn paste_over(tab: BrowserTab, field: Str, text: Str) {
  tab.type(field, "")
  tab.paste(field, text)
}

pub fn compare(tab: BrowserTab, live_text: Str, proposed_text: Str) {
  tab.click("Paste")
  paste_over(tab, "Live tables", live_text)
  paste_over(tab, "Proposed tables", proposed_text)
  tab.click("Compare")
}

// Opens a tab, and compares these tables in it.
pub fn reviewing(live_text: Str, proposed_text: Str, browser: Str = "tab") -> BrowserTab {
  tab = open_tab("/", browser: browser)
  compare(tab, live_text, proposed_text)
  tab
}

pub fn enter(tab: BrowserTab, field: Str, text: Str) {
  tab.type(field, text)
  tab.press_in(field, "enter")
}

pub fn drop_file(tab: BrowserTab, field: Str, name: Str, bytes: [u8], kind: Str = "text/plain") {
  tab.add_file(name, kind, bytes)
  tab.drop_files(field, [name])
  wait(100ms)
}

pub fn export_of(tab: BrowserTab) -> Text {
  tab.click("Export")
  tab.click("Download tables")
  (tab.downloads().last() else panic("nothing was downloaded")).text()
}
