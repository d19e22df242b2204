// Lemmas that compare an item's chances in two versions of the tables.
import big
import ../fraction { Fraction }
import ../loot { Loot, chances_are_weighted_averages }
import ../tables { Target, rolls_in }

// Picking the target gives the item with the same chance in both versions.
pub spec fn gives_alike(a: Loot, b: Loot, target: Target, item: Str) -> Bool {
  a.held(target, item) * b.tickets(target) == b.held(target, item) * a.tickets(target)
}

pub spec fn have_same_odds(a: Loot, b: Loot, chest: Str, item: Str) -> Bool {
  (rolls_in(a.tables, chest) == rolls_in(b.tables, chest)
      and gives_alike(a, b, :table(chest), item))
    or not (a.can_drop(chest, item) or b.can_drop(chest, item))
}

pub proof fn same_odds_are_same_chances(a: Loot, b: Loot, chest: Str, item: Str) {
  claim every chance: Fraction {
    if have_same_odds(a, b, chest, item) and a.is_chance_per_chest(chest, item, chance) {
      b.is_chance_per_chest(chest, item, chance)
    }
  } by {
    (a_held, a_tickets) = (a.held(:table(chest), item), a.tickets(:table(chest)))
    (b_held, b_tickets) = (b.held(:table(chest), item), b.tickets(:table(chest)))
    rolls = rolls_in(a.tables, chest)
    if a.can_drop(chest, item) or b.can_drop(chest, item) {
      misses_are_alike(a_held, a_tickets, b_held, b_tickets, rolls)
      (a_all, b_all) = (big.power(a_tickets, rolls), big.power(b_tickets, rolls))
      a_hits = a_all - big.power(a_tickets - a_held, rolls)
      b_hits = b_all - big.power(b_tickets - b_held, rolls)
      ratios_chain(chance.top(), chance.bottom(), a_hits, a_all, b_hits, b_all)
    } else {
      prove chance.top() == 0
    }
  }
}

pub proof fn ratios_chain(a: Int, a_bottom: Int, b: Int, b_bottom: Int, c: Int, c_bottom: Int) {
  require a * b_bottom == b * a_bottom and b * c_bottom == c * b_bottom and b_bottom > 0

  claim a * c_bottom == c * a_bottom
}

// Two ways to write one chance give the same chance of missing on every roll.
pub proof fn misses_are_alike(a: Int, a_bottom: Int, b: Int, b_bottom: Int, rolls: Int) {
  require a * b_bottom == b * a_bottom and rolls >= 0

  claim big.power(a_bottom - a, rolls) * big.power(b_bottom, rolls)
    == big.power(b_bottom - b, rolls) * big.power(a_bottom, rolls)

  if rolls > 0 { misses_are_alike(a, a_bottom, b, b_bottom, rolls - 1) }
}

// What one ticket is worth in each of two versions.
pub spec data Scales { a: Int, b: Int }

// What cancels out in each of a table's entries also does in the whole table.
pub proof fn table_cancels_out(a: Loot, b: Loot, name: Text, item: Str, scales: Scales) {
  require every target: Target {
    scales.a * a.held_through(name, target, item) == scales.b * b.held_through(name, target, item)
  }

  claim scales.a * a.held(:table(name), item) == scales.b * b.held(:table(name), item)

  if a.tables.has(name) { chances_are_weighted_averages(a, name, item) }
  if b.tables.has(name) { chances_are_weighted_averages(b, name, item) }
  scaled_sums_agree(
    targets_in(a, name),
    targets_in(b, name),
    target => a.held_through(name, target, item),
    target => b.held_through(name, target, item),
    scales.a,
    scales.b,
  )
}

spec fn targets_in(version: Loot, name: Text) -> [Target] {
  if version.tables.get(name) is some(table) { table.entries.keys() } else { [] }
}

// The two lists may differ in their order, and by targets that add nothing.
proof fn scaled_sums_agree(
  xs: [Target],
  ys: [Target],
  f: fn(Target) -> Int,
  g: fn(Target) -> Int,
  f_scale: Int,
  g_scale: Int,
) {
  require xs.all_distinct(x => x) and ys.all_distinct(y => y)
  require every x in xs {
    f_scale * f(x) == if ys.has(x) { g_scale * g(x) } else { 0 }
  }

  require every y in ys { xs.has(y) or g_scale * g(y) == 0 }
  decreases xs.size

  claim f_scale * xs.sum(f) == g_scale * ys.sum(g)

  if xs.last() is some(last) {
    if ys.find(last) is some(at) {
      sum_without(ys, at, g)
      scaled_sums_agree(xs[..xs.size - 1], ys.without(at), f, g, f_scale, g_scale)
    } else {
      scaled_sums_agree(xs[..xs.size - 1], ys, f, g, f_scale, g_scale)
    }
  } else {
    sum_scaled(ys, g_scale, g, _ => 0)
  }
}
