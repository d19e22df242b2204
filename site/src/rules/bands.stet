// Lays one roll of a chest along a line from 0 to 1, in two versions at once. Each entry gets a
// band as wide as its chance, inside the band of its table.
import ./fraction { Fraction }
import ./loot { Loot }
import ./tables { Roll, Target }

// Past these a band couldn't be seen, so tables stay closed and rare entries share one band.
const max_depth_drawn = 4
const least_width = 0.002

pub type Content = item(Text) | open_table(Text) | closed_table(Text) | rare_entries(Int)

pub data Span { left: F64, chance: Fraction }

// An entry that one version lacks has a span of no width there.
pub data Band { content: Content, depth: Int, before: Span, after: Span }

pub fn Span.width(self) -> F64 { @chance.to_float() }
pub fn Span.right(self) -> F64 { @left + @width() }

pub fn Content.label(self) -> Text {
  match self {
    :item(name) | :open_table(name) | :closed_table(name) => name
    :rare_entries(count) => count.with_noun("rare entry", "rare entries")
  }
}

pub fn lay_out(before: Loot, after: Loot, roll: Roll) -> List<Band> {
  if before.count(roll) == 0 and after.count(roll) == 0 { return [] }

  // An always line's target gets a band, while the chest itself needs none.
  depth = if roll.always is none { -1 } else { 0 }
  whole = Band {
    content: content_of(roll.source(), depth),
    depth,
    before: Span { left: 0.0, chance: before.chance_made(roll) },
    after: Span { left: 0.0, chance: after.chance_made(roll) },
  }

  inside = bands_inside(before, after, whole)
  if roll.always is none { inside } else { [whole] + inside }
}

fn bands_inside(before: Loot, after: Loot, outer: Band) -> List<Band> {
  :open_table(table) = outer.content else return []
  (picks_before, picks_after) = (picks(before, table), picks(after, table))
  depth = outer.depth + 1
  var found = List<Band>(), rare_count = 0

  // These are the parts of the outer band that haven't been given out yet.
  var rest_before = outer.before, rest_after = outer.after
  for target in Set.of(picks_after.keys() + picks_before.keys()) {
    was = outer.before.chance.times(picks_before.get(target) else fraction.zero)
    now = outer.after.chance.times(picks_after.get(target) else fraction.zero)
    if was.is_zero() and now.is_zero() { continue }
    if max(was.to_float(), now.to_float()) < least_width {
      rare_count += 1
      continue
    }

    band = Band {
      content: content_of(target, depth),
      depth,
      before: rest_before.cut_off(was),
      after: rest_after.cut_off(now),
    }

    found.push(band)
    found.append(bands_inside(before, after, band))
  }

  if rare_count > 0 {
    found.push(Band {
      content: :rare_entries(rare_count),
      depth,
      before: rest_before,
      after: rest_after,
    })
  }

  found
}

fn Span.cut_off(edit self, chance: Fraction) -> Span {
  piece = Span { left: @left, chance }
  (@left, @chance) = (piece.right(), @chance.minus(chance))
  piece
}

fn picks(version: Loot, name: Str) -> Map<Target, Fraction> {
  table = version.tables.get(name) else return Map()
  total = table.total_weight()
  Map.of_pairs(table.entries.map((target, weight) => (target, Fraction.of(weight, total))))
}

fn content_of(target: Target, depth: Int) -> Content {
  match target {
    :item(name) => :item(name)
    :table(name) => if depth < max_depth_drawn { :open_table(name) } else { :closed_table(name) }
  }
}
