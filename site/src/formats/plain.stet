// The format for people to write:
//
//     chest Golden Chest
//       rolls 3
//       always 2 Key   # Besides the rolls.
//       9 Gold Coins   # An item.
//       1 @Rare Gear   # A roll on another table.
import unicode
import ../rules/loot { Loot }
import ../rules/tables { Table, Tables, Target }
import ./builder { Builder, Places, Problem }

pub fn read(text: Str) -> Loot fails Problem { read_lines(text).finish() }

pub fn places(valid_text: Str) -> Places {
  read_lines(valid_text).places catch _ { panic("this text has been read before") }
}

fn read_lines(text: Str) -> Builder fails Problem {
  var built = Builder()
  for index, line in text.lines() {
    built.line = index + 1
    if line.chars.list().filter_map(stray_break).first() is some(what) {
      fail built.problem("There's {what}, which can pass for a line's end. Use a plain line break.")
    }

    read_line(edit built, cut_comment(line).0)
  }

  built
}

// An editor or a game may begin a new line at any of these, and so find an entry inside a comment.
// A Windows line end is never part of a line.
table stray_break(char: Char) -> Str? {
  '\r'       => "a carriage return with no line feed after it (U+000D)"
  '\u{b}'    => "a vertical tab (U+000B)"
  '\u{c}'    => "a form feed (U+000C)"
  '\u{85}'   => "a next-line character (U+0085)"
  '\u{2028}' => "a line separator (U+2028)"
  '\u{2029}' => "a paragraph separator (U+2029)"
  else       => none
}

// The text with a space for each stray break.
pub fn without_stray_breaks(text: Str) -> Text {
  text.split_text("\r\n").list().map(spaced).join("\r\n")
}

fn spaced(text: Str) -> Text {
  var mended = ""
  for char in text.chars {
    mended.push_char(if stray_break(char) is none { char } else { ' ' })
  }

  mended
}

pub fn has_comments(text: Str) -> Bool { text.lines().any(line => cut_comment(line).1) }

// Returns the line without any comment, and whether it had one. A # is only a comment at the start
// of a line or as a word, so "Potion #9" is a name.
fn cut_comment(line: Str) -> (Text, Bool) {
  if unicode.trim(line).starts_with("#") { return ("", true) }
  spaced = line.replace("\t", " ") + " "
  (before, comment) = spaced.cut_text(" # ")
  (unicode.trim(before), comment is not none)
}

fn read_line(edit built: Builder, line: Str) fails Problem {
  (word, rest) = cut_word(line)
  match word {
    "" => {}
    "chest" | "table" => built.begin_table(rest, word == "chest")
    "rolls" => built.set_rolls(rest.to_int())
    "always" => {
      (count, label) = cut_word(rest)
      built.add_always(target_of(label), count.to_int())
    }
    _ if word.bytes.any(byte => byte.is_digit()) => built.add_entry(target_of(rest), word.to_int())
    else => fail built.problem(
      "A line begins with “chest”, “table”, “rolls”, “always” or a weight, and not “{word}”."
    )
  }
}

fn cut_word(line: Str) -> (Str, Str) {
  (word, after) = line.cut(' ')
  (word, unicode.trim(after else ""))
}

fn target_of(label: Str) -> Target {
  if label.strip_prefix("@") is some(name) { :table(unicode.trim(name)) } else { :item(label) }
}

pub fn write(all: Tables) -> Text { all.map(write_table).join("\n") }

fn write_table(name: Text, table: Table) -> Text {
  var text = match table.rolls {
    none => "table {name}\n"
    some(1) => "chest {name}\n"
    some(rolls) => "chest {name}\n  rolls {rolls}\n"
  }

  for target, count in table.always { text.add("  always {count} {target.label()}\n") }
  width = "{table.entries.values().max() else 0}".size
  for target, weight in table.entries {
    text.add("  {"{weight}".pad_start(width)} {target.label()}\n")
  }

  text
}
