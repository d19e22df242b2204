import ../rules/helpers { loot_of }
import ./plain

test "a name in angle brackets isn't taken for a tag" {
  found = write(Review(loot_of("Box: 1 Coin"), loot_of("Box: 1 Coin, 1 <Epic> fire_axe")))
  expect found.lines().last() == `- Box: Add \<Epic\> fire_axe at weight 1`
}

// What's left once Markdown has had every mark that isn't escaped.
fn rendered(text: Str) -> Text {
  var shown = "", is_escaped = false
  for char in text.chars {
    if is_escaped or not "\\`*_[]<>~&".contains("{char}") { shown.push_char(char) }
    is_escaped = char == '\\' and not is_escaped
  }

  shown
}

const markup = ["é", " _a_ ", "**", "`", "<!--", "<b>", "[a](b)", "~~", "&lt;", "\\"]

fn summary_naming(name: Str) -> Text {
  text = "chest {name}\n1 Coin\n"
  var current = Review(plain.read(text), plain.read("{text}1 {name}"))
  current.decide([0], :accepted)
  current.lock(name, name)
  rendered(write(current))
}

test "any name reads as it was written, wherever the summary has it" (picks: List<u8>) {
  name = "A{picks.map(pick => markup[Int(pick) % markup.size]).join("")}Z".replace("  ", " ")
  expect summary_naming(name) == summary_naming("NAME").replace("NAME", name)
}
