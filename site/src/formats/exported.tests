import random
import ../rules/helpers { Few, Stroke, sketch, tables_of }
import ../rules/tables { Aspect, Table, Tables }
import ./plain
import ./saved { Saved }

// How someone typed a line. One without an aspect is blank, or is only a comment.
data Typed { table: Text, aspect: Aspect?, indent: Text, gap: Text, tail: Text }

const indents: List<Text> = ["", "  ", "\t", " \u{a0}"]
const gaps: List<Text> = [" ", "   ", "\t"]
const tails: List<Text> = ["", "", "  ", " # 1 chest, 2 rolls", "\t#\ttable", " #"]
const asides: List<Text> = ["", " ", "#1 Dust", "  # table T1"]

// Returns none if the tables don't have what the line is about.
fn Typed.text(self, all: Tables) -> Text? {
  aspect = @aspect else return @tail
  table = try all.get(@table)
  words = match aspect {
    :presence => "{if table.rolls is none { "table" } else { "chest" }}{@gap}{@table}"
    :rolls => "rolls{@gap}{try table.rolls}"
    :always(target) => "always{@gap}{try table.always.get(target)}{@gap}{target.label()}"
    :entry(target) => "{try table.entries.get(target)}{@gap}{target.label()}"
  }

  "{@indent}{words}{@tail}"
}

// A line of rolls can come anywhere in its table, and may be there for just one roll. The always
// lines can come anywhere too, though they keep their order.
fn typed(all: Tables, seed: u32) -> List<Typed> {
  var dice = random.new(seed), lines = List<Typed>()
  for name, table in all {
    var aspects = table.entries.keys().map(target => Aspect.entry(target))
    var earliest = 0
    for target, _ in table.always {
      at = earliest + dice.below(aspects.size + 1 - earliest)
      aspects.insert(at, :always(target))
      earliest = at + 1
    }

    if table.rolls is some(rolls) and rolls + dice.below(2) > 1 {
      aspects.insert(dice.below(aspects.size + 1), :rolls)
    }

    for aspect in [Aspect.presence] + aspects {
      indent = indents[dice.below(indents.size)]
      (gap, tail) = (gaps[dice.below(gaps.size)], tails[dice.below(tails.size)])
      lines.push(Typed { table: name, aspect, indent, gap, tail })
      if asides.get(dice.below(10)) is some(aside) {
        lines.push(Typed { table: name, aspect: none, indent: "", gap: "", tail: aside })
      }
    }
  }

  lines
}

fn texts(lines: [Typed], all: Tables) -> List<Text> { lines.filter_map(line => line.text(all)) }

// A slow model of a text export, which knows how each line was typed and so reads none of them.
fn expected_lines(live: [Typed], proposed: [Typed], merged: Tables) -> List<Text> {
  var lines = List<Text>()
  for at, line in live {
    lines.append(texts([line], merged))
    own = live.filter(it => it.table == line.table).map(it => it.aspect)
    added = proposed.filter(it => it.table == line.table and not own.has(it.aspect))
    if line.aspect == :presence and (merged.get(line.table)?.rolls else 1) > 1 {
      lines.append(texts(added.filter(it => it.aspect == :rolls), merged))
    }

    last_always = own.last_where(it => it is some(:always(_)))
    if line.aspect
        == (last_always else some(if own.has(Aspect.rolls) { Aspect.rolls } else { :presence })) {
      lines.append(texts(added.filter(it => it.aspect is some(:always(_))), merged))
    }

    if at == live.find_last_where(it => it.table == line.table and it.aspect is some(:entry(_))) {
      lines.append(texts(added.filter(it => it.aspect is some(:entry(_))), merged))
    }
  }

  for name in merged.keys().filter(name => live.all(it => it.table != name)) {
    if not (lines.last()?.is_blank() else false) { lines.push("") }
    own = proposed.filter(it => it.table == name and it.aspect is not none)
    in_order = own.sorted_by(it => (it.aspect is some(:entry(_)), it.aspect is some(:always(_))))
    lines.append(texts(in_order, merged))
  }

  lines
}

// Accepts all the edits but the spared ones, as far as that leaves valid tables.
fn reviewed(sources: Sources, spared: [u8]) -> Review {
  var current = saved.begin(sources) else panic("both versions are valid")
  current.decide(current.positions_of(:undecided), :accepted)
  for pick in spared {
    current.decide([Size(pick) % (current.edits.size + 1)], :rejected) catch _ {}
  }

  current
}

test "a text export changes just the lines that the accepted edits call for" (
  a: List<Stroke>,
  b: List<Stroke>,
  seeds: (u32, u32),
  spared: List<u8>,
) {
  (before, after) = (sketch(a), sketch(b, is_reversed: true))
  (live, proposed) = (typed(before, seeds.0), typed(after, seeds.1))
  (mark, ending) = each(("", "\n"), ("\u{feff}", "\r\n"))
  sources = Sources {
    live: mark + texts(live, before).join(ending) + ending,
    proposed: texts(proposed, after).join(each("\n", "\r\n")),
  }

  current = reviewed(sources, spared)
  found = Exported(sources, current, :text)
  expect found.before == sources.live
  expect found.text
    == mark + expected_lines(live, proposed, current.merged.tables).join(ending) + ending

  // The lines are the same if the last live one has no end.
  cut_short = Sources { ..sources, live: sources.live[..sources.live.size - ending.size] }
  if not cut_short.live.ends_with("\n") {
    expect Exported(cut_short, current, :text).text.lines() == found.text.lines()
  }
}

test "any export reads back as the merged tables, in their order" (
  a: List<Stroke>,
  b: List<Stroke>,
  seed: u32,
  spared: List<u8>,
) {
  [live, proposed] = [sketch(a), sketch(b, is_reversed: true)].map(all => if each(true, false) {
    texts(typed(all, seed), all).join("\n")
  } else {
    Notation.json.write(all)
  }) else panic("there are two")

  sources = Sources { live, proposed }
  current = reviewed(sources, spared)
  for chosen in Notation.all {
    expect tables_in(Exported(sources, current, chosen).text) == plain.write(current.merged.tables)
  }
}

// Undo and reload start again from the text, so it has to give the very same review.
test "a changed number is all that changes in the proposal, which reads back and exports" (
  a: List<Stroke>,
  b: List<Stroke>,
  seed: u32,
  spared: List<u8>,
  numbers: List<(u8, Few)>,
) {
  (before, after) = (sketch(a), sketch(b, is_reversed: true))
  lines = typed(after, seed)
  (is_json, mark, ending) = each((false, "", "\n"), (false, "\u{feff}", "\r\n"), (true, "", ""))
  var sources = Sources {
    live: plain.write(before),
    proposed: if is_json {
      Notation.json.write(after)
    } else {
      mark + texts(lines, after).join(ending)
    },
  }

  var current = reviewed(sources, spared)
  if current.edits.is_empty() { return }
  for (pick, number) in numbers {
    was = copy current.proposed.tables
    current.renumber(Size(pick) % current.edits.size, number) catch _ { continue }
    sources.proposed = patch.renumbered(sources.proposed, was, current.proposed.tables)
  }

  expect is_json == (Notation.used_in(sources.proposed) == :json)
  expect is_json or sources.proposed == mark + texts(lines, current.proposed.tables).join(ending)
  expect Saved(sources, current).restore()?.edits == current.edits
  expect tables_in(sources.proposed) == plain.write(current.proposed.tables)
  for chosen in Notation.all {
    expect tables_in(Exported(sources, current, chosen).text) == plain.write(current.merged.tables)
  }
}

// They're written out so that their order counts.
fn tables_in(text: Str) -> Text {
  :valid(found) = notation.read(text) else panic("it's invalid")
  plain.write(found.tables)
}

fn with_all_accepted(live: Str, proposed: Str) -> Text {
  sources = Sources { live, proposed }
  Exported(sources, reviewed(sources, []), :text).text
}

test "new lines come from the proposal, and comment lines outlast their table" {
  live =
    "chest Box  # shop\n  3 Coin\n  1 @Old  # ends in May\n\n# Retired soon\ntable Old\n  1 Hat"
  proposed = "chest Box\n  rolls 2  # event\n  1 @New  # June\n  3 Coin\ntable New\n 1 Egg  # rare"
  expect with_all_accepted(live, proposed).lines() == [
    "chest Box  # shop", "  rolls 2  # event", "  3 Coin", "  1 @New  # June", "", "# Retired soon",
    "", "table New", " 1 Egg  # rare",
  ]
}

test "a recount changes only its number, and a new always line follows the last live one" {
  live = "chest Box\n  rolls 2\n  always 1 Key  # promised\n  1 Coin\ntable Rare\n  1 Egg"
  proposed = "chest Box\nalways 1 @Rare # June\nalways 3 Key\nrolls 2\n1 Coin\ntable Rare\n1 Egg"
  expect with_all_accepted(live, proposed).split('\n').list() == [
    "chest Box", "  rolls 2", "  always 3 Key  # promised", "always 1 @Rare # June", "  1 Coin",
    "table Rare", "  1 Egg",
  ]

  sources = Sources { live, proposed }
  for chosen in Notation.all {
    again = Sources { live: Exported(sources, reviewed(sources, []), chosen).text, proposed }
    expect reviewed(again, []).edits.is_empty()
  }
}

test "a first always line follows the rolls line, or else the heading" {
  (live, rolls, expected) = each(
    ("1 Coin\nrolls 2\n# end", 2, "1 Coin\nrolls 2\nalways 1 Key\n# end"),
    ("1 Coin", 2, "rolls 2\nalways 1 Key\n1 Coin"),
    ("1 Coin", 1, "always 1 Key\n1 Coin"),
    ("1 Coin\nalways 1 Gem # old\n# end", 1, "1 Coin\nalways 1 Key\n# end"),
  )

  expect with_all_accepted("chest Box\n{live}", "chest Box\n1 Coin\nalways 1 Key\nrolls {rolls}")
    == "chest Box\n{expected}"
}

test "a chest and a table can change places" {
  expect with_all_accepted(
    "chest table # a\nrolls 3 # b\n1 Hat\ntable chest # c\n+07 Egg 7 # 7\n",
    "table table\n1 Hat\nchest chest # d\nrolls 1\n8 Egg 7",
  ) == "table table # a\n1 Hat\nchest chest # c\n8 Egg 7 # 7\n"
}

test "new lines from JSON are written as in any other export" {
  proposed = Notation.json.write(tables_of("Box: 10 Coin, 1 @New; New: 1 Egg, 20 Hat", rolls: 2))
  expect with_all_accepted("chest Box # shop\n10 Coin", proposed)
    == "chest Box # shop\n  rolls 2\n10 Coin\n   1 @New\n\ntable New\n   1 Egg\n  20 Hat"
}

expect with_all_accepted("chest Box\n1 Egg\n\n1 Hat", "chest Box\n1 Egg") == "chest Box\n1 Egg\n\n"

test "an export that's written afresh says so if either version has a comment" {
  (bare, noted) = ("chest Box\n1 Potion #9", each("#new\nchest Box\n1 Egg", "chest Box\t#\n1 Egg"))
  as_json = Notation.json.write(tables_of("Box: 1 Potion #9"))
  cases: List<(Str, Str, Notation, Bool)> = [
    (noted, bare, :json, true),
    (bare, noted, :json, true),
    (as_json, noted, :text, true),
    (noted, noted, :text, false),
    (noted, as_json, :text, false),
    (bare, as_json, :json, false),
  ]

  for (live, proposed, chosen, expected) in cases {
    sources = Sources { live, proposed }
    expect Exported(sources, reviewed(sources, []), chosen).leaves_out_comments == expected
  }
}
