// Makes edits in tables that were written as text, and leaves every other line as it was typed.
import unicode
import ../rules/edits { Edit }
import ../rules/tables { Aspect, Table, Tables }
import ./builder { Places }
import ./notation { Notation, byte_order_mark }
import ./plain

// A live line, with its line end, and the new lines that follow it. A removed line is empty.
data Line { text: Text, added: List<Text> = [] }

const letters = ascii_set_where(byte => byte is 'a'..='z')
const numerals = ascii_set("+-0123456789")

// Both texts are valid, and new lines are copied from the proposed one.
pub fn write(live: Str, proposed: Str, accepted: [Edit]) -> Text {
  (places, new_places) = (plain.places(live), plain.places(proposed))
  last_entries = last_places(places, aspect => aspect is :entry(_))
  last_always = last_places(places, aspect => aspect is :always(_))
  new_lines = proposed.lines()
  var lines = lines_of(notation.without_mark(live)), new_tables = List<Text>()
  for one in accepted {
    name = one.table
    match one.change {
      :entry(target, none, _) =>
        lines[last_entries[name]].added.push(new_lines[new_places[(name, :entry(target))]])
      :entry(target, _, some(weight)) =>
        lines[places[(name, :entry(target))]].set_first(numerals, "{weight}")
      :entry(target, _, none) => lines[places[(name, :entry(target))]].text = ""
      :always(target, none, _) => {
        at = last_always.get(name) else places.get((name, :rolls)) else places[(name, :presence)]
        lines[at].added.push(new_lines[new_places[(name, :always(target))]])
      }
      :always(target, _, some(count)) =>
        lines[places[(name, :always(target))]].set_first(numerals, "{count}")
      :always(target, _, none) => lines[places[(name, :always(target))]].text = ""
      :rolls(_, rolls) => {
        heading = places[(name, :presence)]
        lines[heading].set_first(letters, if rolls is none { "table" } else { "chest" })
        match (places.get((name, :rolls)), rolls) {
          (some(at), some(count)) => lines[at].set_first(numerals, "{count}")
          (some(at), none) => lines[at].text = ""
          (none, some(count)) if count > 1 =>
            lines[heading].added.push(new_lines[new_places[(name, :rolls)]])
          else => {}
        }
      }
      :add_table(table) => {
        new_tables.push("")
        for at in places_of(new_places, name, table) { new_tables.push(new_lines[at]) }
      }
      :remove_table(table) => for at in places_of(places, name, table) { lines[at].text = "" }
    }
  }

  mark = if live.starts_with(byte_order_mark) { byte_order_mark } else { "" }
  mark + joined(lines, new_tables, ending_in(live))
}

// `pasted` reads as `before`, from which `after` differs only by a weight or an always count. JSON
// has no lines to keep, so it's written afresh.
pub fn renumbered(pasted: Str, before: Tables, after: Tables) -> Text {
  match Notation.used_in(pasted) {
    :text => write(pasted, pasted, edits.between(before, after))
    :json => Notation.json.write(after)
  }
}

// The text with an end to its last line.
pub fn ended(text: Str) -> Text {
  if text.ends_with("\n") { text } else { "{text}{ending_in(text)}" }
}

fn ending_in(text: Str) -> Str {
  if text.contains("\r\n") { "\r\n" } else { "\n" }
}

fn lines_of(text: Str) -> List<Line> {
  var lines = text.split('\n').list().map(part => Line { text: part })
  for at in 0..lines.size - 1 { lines[at].text.add("\n") }
  lines
}

// Each table's last line of some sort.
fn last_places(places: Places, is_wanted: fn(Aspect) -> Bool) -> Map<Text, Size> {
  var found = Map<Text, Size>()
  for place, at in places {
    (name, aspect) = place
    if is_wanted(aspect) { found[name] = at }
  }

  found
}

// A table's heading, its line of rolls if it has one, its always lines and its entries.
fn places_of(places: Places, name: Str, table: Table) -> List<Size> {
  aspects = [Aspect.presence, :rolls]
    + table.always.keys().map(target => Aspect.always(target))
    + table.entries.keys().map(target => Aspect.entry(target))
  aspects.filter_map(aspect => places.get((name, aspect)))
}

// Replaces the first run of these characters, which comes before any name or comment.
fn Line.set_first(edit self, characters: AsciiSet, word: Str) {
  start = @text.find_in(characters) else panic("a line that was read has its word or number")
  @text = "{@text[..start]}{word}{@text[@text.skip(start, characters)..]}"
}

// Each new table begins with a blank line, which the first can do without if there's one already.
fn joined(lines: [Line], new_tables: [Text], ending: Str) -> Text {
  text = lines.map(line => followed_by(line.text, line.added, ending)).join("")
  ends_blank = text.lines().last() is some(last) and unicode.trim(last).is_empty()
  first = if ends_blank and not new_tables.is_empty() { 1 } else { 0 }
  followed_by(text, new_tables[first..], ending)
}

// If the last line had no end, the new last line has none either.
fn followed_by(text: Str, added: [Text], ending: Str) -> Text {
  if added.is_empty() { return text }
  is_ended = text.is_empty() or text.ends_with("\n")
  if is_ended { text + added.join(ending) + ending } else { text + ending + added.join(ending) }
}
