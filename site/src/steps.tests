// Steps and questions that the page tests share.
import test_tabs { BrowserTab, css }

// Each row of the odds table, as its item and then the cells with these classes.
pub fn rows(tab: BrowserTab, cells: [Str]) -> List<Text> {
  var found = tab.texts(css("tbody .item-name"))
  for cell in cells {
    for at, text in tab.texts(css("tbody .{cell}")) { found[at] += " | {text}" }
  }

  found
}

pub fn compare(tab: BrowserTab, live_text: Str, proposed_text: Str) {
  tab.click("Paste")
  tab.type("Live tables", live_text)
  tab.type("Proposed tables", proposed_text)
  tab.click("Compare")
}
