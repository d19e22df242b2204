// Lemmas that compare an item's chances in two versions of the tables.
import big
import ../loot { Loot, chances_are_weighted_averages }
import ../measure { Measure }
import ../tables { Roll, Target, count_in, total_in, weight_in }

// Picking the target gives the item with the same chance in both versions.
pub spec fn gives_alike(a: Loot, b: Loot, target: Target, item: Str) -> Bool {
  a.held(target, item) * b.tickets(target) == b.held(target, item) * a.tickets(target)
}

// The roll has the same count and the same chance in both versions, or gives the item in neither.
pub spec fn roll_alike(a: Loot, b: Loot, roll: Roll, item: Str) -> Bool {
  (gives_alike(a, b, roll.source(), item) and count_in(a.tables, roll) == count_in(b.tables, roll))
    or not (a.can_give(roll, item) or b.can_give(roll, item))
}

// The same, except that a roll that's sure to give the item adds nothing to its chance a second
// time.
pub spec fn roll_adds_alike(measure: Measure, a: Loot, b: Loot, roll: Roll, item: Str) -> Bool {
  is_certain = a.held(roll.source(), item) == a.tickets(roll.source())
    and min(count_in(a.tables, roll), count_in(b.tables, roll)) > 0
  roll_alike(a, b, roll, item)
    or (measure == :chance and is_certain and gives_alike(a, b, roll.source(), item))
}

// A lemma in measure.stet shows that the item then has the same chance, or average, per chest.
pub spec fn have_same_odds(measure: Measure, a: Loot, b: Loot, chest: Str, item: Str) -> Bool {
  every roll: Roll {
    if roll.chest == chest { roll_adds_alike(measure, a, b, roll, item) }
  }
}

pub proof fn ratios_chain(a: Int, a_bottom: Int, b: Int, b_bottom: Int, c: Int, c_bottom: Int) {
  require a * b_bottom == b * a_bottom and b * c_bottom == c * b_bottom and b_bottom > 0

  claim a * c_bottom == c * a_bottom
}

// Two ways to write one chance give the same chance of missing on every roll.
pub proof fn misses_are_alike(a: Int, a_bottom: Int, b: Int, b_bottom: Int, rolls: Int) {
  require a * b_bottom == b * a_bottom and rolls >= 0

  claim big.power(a_bottom - a, rolls) * big.power(b_bottom, rolls)
    == big.power(b_bottom - b, rolls) * big.power(a_bottom, rolls)

  if rolls > 0 { misses_are_alike(a, a_bottom, b, b_bottom, rolls - 1) }
}

// What one ticket is worth in each of two versions.
pub spec data Scales { a: Int, b: Int }

// What cancels out in each of a table's entries also does in the whole table.
pub proof fn table_cancels_out(a: Loot, b: Loot, name: Text, item: Str, scales: Scales) {
  require every target: Target {
    scales.a * a.held_through(name, target, item) == scales.b * b.held_through(name, target, item)
  }

  claim scales.a * a.held(:table(name), item) == scales.b * b.held(:table(name), item)

  if a.tables.has(name) { chances_are_weighted_averages(a, name, item) }
  if b.tables.has(name) { chances_are_weighted_averages(b, name, item) }
  scaled_sums_agree(
    targets_in(a, name),
    targets_in(b, name),
    target => a.held_through(name, target, item),
    target => b.held_through(name, target, item),
    scales.a,
    scales.b,
  )
}

spec fn targets_in(version: Loot, name: Text) -> [Target] {
  if version.tables.get(name) is some(table) { table.entries.keys() } else { [] }
}

// The two lists may differ in their order, and by members that add nothing.
pub proof fn scaled_sums_agree<T: Exact>(
  xs: [T],
  ys: [T],
  f: fn(T) -> Int,
  g: fn(T) -> Int,
  f_scale: Int,
  g_scale: Int,
) {
  require xs.all_distinct(x => x) and ys.all_distinct(y => y)
  require every x in xs {
    f_scale * f(x) == if ys.has(x) { g_scale * g(x) } else { 0 }
  }

  require every y in ys { xs.has(y) or g_scale * g(y) == 0 }
  decreases xs.size

  claim f_scale * xs.sum(f) == g_scale * ys.sum(g)

  if xs.last() is some(last) {
    if ys.find(last) is some(at) {
      sum_without(ys, at, g)
      scaled_sums_agree(xs[..xs.size - 1], ys.without(at), f, g, f_scale, g_scale)
    } else {
      scaled_sums_agree(xs[..xs.size - 1], ys, f, g, f_scale, g_scale)
    }
  } else {
    sum_scaled(ys, g_scale, g, _ => 0)
  }
}

// In the tables that `edited` can get to from these, it only reweighs entries that give the item as
// often as their whole table does.
pub spec fn only_neutral_weights_differ(
  base: Loot,
  edited: Loot,
  names: Set<Text>,
  item: Str,
) -> Bool {
  every name in names {
    every target: Target {
      weight = weight_in(edited.tables, name, target)
      if edited.tables.has(name) {
        base.tables.has(name)
          and (weight == weight_in(base.tables, name, target)
            or base.gives_like_its_table(name, target, item))
          and if target is :table(inner) and weight > 0 { names.has(inner) }
      }
    }
  }
}

pub proof fn neutral_weights_change_nothing(
  base: Loot,
  edited: Loot,
  names: Set<Text>,
  name: Text,
  item: Str,
) {
  require only_neutral_weights_differ(base, edited, names, item)
  require names.has(name) and edited.tables.has(name)
  decreases edited.height(name)

  claim gives_alike(base, edited, :table(name), item)

  prove every inner: Text {
    if weight_in(edited.tables, name, :table(inner)) > 0 {
      gives_alike(base, edited, :table(inner), item)
    }
  } by {
    // This is why the induction ends.
    loot.inner_tables_are_lower(edited, name, inner)
    neutral_weights_change_nothing(base, edited, names, inner, item)
  }

  table_keeps_its_chance(base, edited, name, item)
}

// Each entry pulls as hard in one version as in the other, and in the base the pulls cancel out.
proof fn table_keeps_its_chance(base: Loot, edited: Loot, name: Text, item: Str) {
  require base.tables.has(name) and edited.tables.has(name)
  require every target: Target { is_harmless(base, edited, name, target, item) }

  claim gives_alike(base, edited, :table(name), item)

  (base_tickets, edited_tickets) = (base.tickets(:table(name)), edited.tickets(:table(name)))
  prove every target: Target {
    edited_tickets * pull(base, base, name, target, item)
      == base_tickets * pull(edited, base, name, target, item)
  } by {
    pulls_agree(base, edited, name, target, item)
  }

  pulls_add_up(base, base, name, item)
  pulls_add_up(edited, base, name, item)
  scaled_sums_agree(
    targets_in(base, name),
    targets_in(edited, name),
    target => pull(base, base, name, target, item),
    target => pull(edited, base, name, target, item),
    edited_tickets,
    base_tickets,
  )
  prove total_in(edited.tables, name) * excess(edited, base, name, :table(name), item) == 0
}

spec fn is_harmless(base: Loot, edited: Loot, name: Text, target: Target, item: Str) -> Bool {
  weight = weight_in(edited.tables, name, target)
  (weight == weight_in(base.tables, name, target) or base.gives_like_its_table(name, target, item))
    and (weight == 0 or gives_alike(base, edited, target, item))
}

// How much more often the target gives the item than the base's table does, multiplied out.
spec fn excess(version: Loot, base: Loot, name: Text, target: Target, item: Str) -> Int {
  version.held(target, item) * base.tickets(:table(name))
    - base.held(:table(name), item) * version.tickets(target)
}

// An entry's excess times its weight, in a form that can be added up.
spec fn pull(version: Loot, base: Loot, name: Text, target: Target, item: Str) -> Int {
  base.tickets(:table(name)) * total_in(version.tables, name)
      * version.held_through(name, target, item)
    - base.held(:table(name), item) * version.tickets(:table(name))
      * weight_in(version.tables, name, target)
}

proof fn pulls_add_up(version: Loot, base: Loot, name: Text, item: Str) {
  require version.tables.has(name)

  claim total_in(version.tables, name) > 0
  claim every target: Target {
    targets_in(version, name).has(target) or pull(version, base, name, target, item) == 0
  }

  claim targets_in(version, name).sum(target => pull(version, base, name, target, item))
    == total_in(version.tables, name) * excess(version, base, name, :table(name), item)

  chances_are_weighted_averages(version, name, item)
  targets = targets_in(version, name)
  prove targets.map(target => weight_in(version.tables, name, target))
    == version.tables[name].entries.values().map(weight => Int(weight))
  prove targets.sum(target => weight_in(version.tables, name, target))
    == total_in(version.tables, name)
  sum_is_linear(
    targets,
    target => pull(version, base, name, target, item),
    target => version.held_through(name, target, item),
    target => weight_in(version.tables, name, target),
    base.tickets(:table(name)) * total_in(version.tables, name),
    base.held(:table(name), item) * version.tickets(:table(name)),
  )
}

pub proof fn sum_is_linear<T: Exact>(
  xs: [T],
  whole: fn(T) -> Int,
  f: fn(T) -> Int,
  g: fn(T) -> Int,
  f_scale: Int,
  g_scale: Int,
) {
  require every x in xs { whole(x) == f_scale * f(x) - g_scale * g(x) }

  claim xs.sum(whole) == f_scale * xs.sum(f) - g_scale * xs.sum(g)

  if xs.size > 0 {
    sum_is_linear(xs[..xs.size - 1], whole, f, g, f_scale, g_scale)
  }
}

proof fn pull_is_weighted_excess(version: Loot, base: Loot, name: Text, target: Target, item: Str) {
  require version.tables.has(name)

  claim pull(version, base, name, target, item) * version.tickets(target)
    == weight_in(version.tables, name, target) * excess(version, base, name, target, item)
      * version.tickets(:table(name))

  chances_are_weighted_averages(version, name, item)
}

proof fn pulls_agree(base: Loot, edited: Loot, name: Text, target: Target, item: Str) {
  require base.tables.has(name) and edited.tables.has(name)
  require is_harmless(base, edited, name, target, item)

  spec was = pull(base, base, name, target, item)
  spec now = pull(edited, base, name, target, item)
  claim edited.tickets(:table(name)) * was == base.tickets(:table(name)) * now

  pull_is_weighted_excess(base, base, name, target, item)
  pull_is_weighted_excess(edited, base, name, target, item)
  old_excess = weight_in(base.tables, name, target) * excess(base, base, name, target, item)
  new_excess = weight_in(edited.tables, name, target) * excess(edited, base, name, target, item)
  (old_tickets, new_tickets) = (base.tickets(target), edited.tickets(target))
  prove old_excess * new_tickets == new_excess * old_tickets
  ratios_chain(was, base.tickets(:table(name)), old_excess, old_tickets, new_excess, new_tickets)
  ratios_chain(
    was,
    base.tickets(:table(name)),
    new_excess,
    new_tickets,
    now,
    edited.tickets(:table(name)),
  )
}
