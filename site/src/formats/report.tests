import ../rules/helpers { loot_of }
import ./plain

test "a name in angle brackets isn't taken for a tag" {
  found = write(Review(loot_of("Box: 1 Coin"), loot_of("Box: 1 Coin, 1 <Epic> fire_axe")))
  expect found.lines().last() == `- Box: Add \<Epic\> fire_axe at weight 1`
}

test "the summary has the chances that changed and the averages that did" {
  var current = Review(
    loot_of("Box: always 1 Key, 1 Egg, 1 Coin", rolls: 2),
    loot_of("Box: always 2 Key, always 1 Egg, 1 Coin"),
  )
  current.decide(current.positions_of(:undecided), :accepted)
  expect (write(current).cut_text("## Chances").1 else "").lines()
      .filter(line => not line.is_empty())
    == [
      " per Box, from live to merged",
      "- Egg: 75.00% → 100% (+33.33%, edited)",
      "- Coin: 75.00% → 100% (+33.33%, side effect)",
      "## Average counts per Box, from live to merged",
      "- Key: 1 → 2 (+100%, count changed)",
    ]
}

// What's left once Markdown has had every mark that isn't escaped.
fn rendered(text: Str) -> Text {
  var shown = "", is_escaped = false
  for char in text.chars {
    if is_escaped or not "\\`*_[]<>~&".contains("{char}") { shown.push_char(char) }
    is_escaped = char == '\\' and not is_escaped
  }

  shown
}

const markup = ["é", " _a_ ", "**", "`", "<!--", "<b>", "[a](b)", "~~", "&lt;", "\\"]

fn summary_naming(name: Str) -> Text {
  text = "chest {name}\n1 Coin\n"
  var current = Review(plain.read(text), plain.read("{text}1 {name}"))
  current.decide([0], :accepted)
  current.lock(name, name)
  rendered(write(current))
}

test "any name reads as it was written, wherever the summary has it" (picks: List<u8>) {
  name = "A{picks.map(pick => markup[Int(pick) % markup.size]).join("")}Z".replace("  ", " ")
  expect summary_naming(name) == summary_naming("NAME").replace("NAME", name)
}
