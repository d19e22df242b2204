import random
import ../rules/helpers { Stroke, sketch }
import ../rules/tables { Aspect, Table, Tables }
import ./plain
import ./saved

// How someone typed a line. One without an aspect is blank, or is only a comment.
data Typed { table: Text, aspect: Aspect?, indent: Text, gap: Text, tail: Text }

const indents: List<Text> = ["", "  ", "\t", " \u{a0}"]
const gaps: List<Text> = [" ", "   ", "\t"]
const tails: List<Text> = ["", "", "  ", " # 1 chest, 2 rolls", "\t#\ttable", " #"]
const asides: List<Text> = ["", " ", "#1 Dust", "  # table T1"]

// Returns none if the tables don't have what the line is about.
fn Typed.text(self, all: Tables) -> Text? {
  aspect = @aspect else return @tail
  table = try all.get(@table)
  words = match aspect {
    :presence => "{if table.rolls is none { "table" } else { "chest" }}{@gap}{@table}"
    :rolls => "rolls{@gap}{try table.rolls}"
    :entry(target) => "{try table.entries.get(target)}{@gap}{target.label()}"
  }

  "{@indent}{words}{@tail}"
}

// A line of rolls can come anywhere in its table, and may be there for just one roll.
fn typed(all: Tables, seed: u32) -> List<Typed> {
  var dice = random.new(seed), lines = List<Typed>()
  for name, table in all {
    var aspects = table.entries.keys().map(target => Aspect.entry(target))
    if table.rolls is some(rolls) and rolls + dice.below(2) > 1 {
      aspects.insert(dice.below(aspects.size + 1), :rolls)
    }

    for aspect in [Aspect.presence] + aspects {
      indent = indents[dice.below(indents.size)]
      (gap, tail) = (gaps[dice.below(gaps.size)], tails[dice.below(tails.size)])
      lines.push(Typed { table: name, aspect, indent, gap, tail })
      if asides.get(dice.below(10)) is some(aside) {
        lines.push(Typed { table: name, aspect: none, indent: "", gap: "", tail: aside })
      }
    }
  }

  lines
}

fn texts(lines: [Typed], all: Tables) -> List<Text> { lines.filter_map(line => line.text(all)) }

// A slow model of a text export, which knows how each line was typed and so reads none of them.
fn expected_lines(live: [Typed], proposed: [Typed], merged: Tables) -> List<Text> {
  var lines = List<Text>()
  for at, line in live {
    lines.append(texts([line], merged))
    own = live.filter(it => it.table == line.table).map(it => it.aspect)
    added = proposed.filter(it => it.table == line.table and not own.has(it.aspect))
    if line.aspect == :presence and (merged.get(line.table)?.rolls else 1) > 1 {
      lines.append(texts(added.filter(it => it.aspect == :rolls), merged))
    }

    if at == live.find_last_where(it => it.table == line.table and it.aspect is some(:entry(_))) {
      lines.append(texts(added.filter(it => it.aspect is some(:entry(_))), merged))
    }
  }

  for name in merged.keys().filter(name => live.all(it => it.table != name)) {
    if not (lines.last()?.is_blank() else false) { lines.push("") }
    own = proposed.filter(it => it.table == name and it.aspect is not none)
    lines.append(texts(own.sorted_by(it => it.aspect is some(:entry(_))), merged))
  }

  lines
}

// Accepts all the edits but the spared ones, as far as that leaves valid tables.
fn reviewed(sources: Sources, spared: [u8]) -> Review {
  var current = saved.begin(sources) else panic("both versions are valid")
  current.decide(current.positions_of(:undecided), :accepted)
  for pick in spared {
    current.decide([Size(pick) % (current.edits.size + 1)], :rejected) catch _ {}
  }

  current
}

test "a text export changes just the lines that the accepted edits call for" (
  a: List<Stroke>,
  b: List<Stroke>,
  seeds: (u32, u32),
  spared: List<u8>,
) {
  (before, after) = (sketch(a), sketch(b, is_reversed: true))
  (live, proposed) = (typed(before, seeds.0), typed(after, seeds.1))
  (mark, ending) = each(("", "\n"), ("\u{feff}", "\r\n"))
  sources = Sources {
    live: mark + texts(live, before).join(ending) + ending,
    proposed: texts(proposed, after).join(each("\n", "\r\n")),
  }

  current = reviewed(sources, spared)
  found = Exported(sources, current, :text)
  expect found.before == sources.live
  expect found.text
    == mark + expected_lines(live, proposed, current.merged.tables).join(ending) + ending
}

test "any export reads back as the merged tables, in their order" (
  a: List<Stroke>,
  b: List<Stroke>,
  seed: u32,
  spared: List<u8>,
) {
  [live, proposed] = [sketch(a), sketch(b, is_reversed: true)].map(all => if each(true, false) {
    texts(typed(all, seed), all).join("\n")
  } else {
    Notation.json.write(all)
  }) else panic("there are two")

  sources = Sources { live, proposed }
  current = reviewed(sources, spared)
  for chosen in Notation.all {
    :valid(found) =
      notation.read(Exported(sources, current, chosen).text) else panic("it's invalid")
    expect plain.write(found.tables) == plain.write(current.merged.tables)
  }
}
