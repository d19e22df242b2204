// Sets a chest's odds in two versions side by side.
import ./causes { Causes }
import ./diff { Diff }
import ./edits { Edit }
import ./fraction { Fraction }
import ./loot { Loot }
import ./measure { Measure }
import ./reach
import ./tables { Roll, Target, Weight, always_in, entry_in, weight_in }

part proofs/comparison

// These are in the order in which they deserve a reviewer's attention.
pub table Effect | label: Str      | meaning: Str {
  backfired      | "Backfired"     | "It was edited to go one way, but other edits took it the other."
  side_effect    | "Side effect"   | "Nobody edited it in this chest, but its chance changed."
  edited         | "Edited"        | "It was edited in one of this chest's tables."
  count_changed  | "Count changed" | "Its chance is the same, but players get more or fewer on average."
  unchanged      | "Unchanged"     | "Its chance and its average are exactly the same in both versions."
}

// `before` and `after` are chances per chest, and `causes` are the positions of edits.
pub data Shift { item: Text, before: Fraction, after: Fraction, effect: Effect, causes: List<Size> }

pub fn Shift.amount(self) -> Fraction { @after.minus(@before) }

// Where the chance stays, the edits to name are those that can move the average.
fn measure_traced(was: Fraction, now: Fraction) -> Measure {
  if was == now { :average } else { :chance }
}

// The row has the right chances, it's called unchanged only if it is, and no cause is left out.
spec fn Shift.is_true_of(self, diff: Diff, chest: Str) -> Bool {
  Measure.chance.is_of(diff.before, chest, @item, @before)
    and Measure.chance.is_of(diff.after, chest, @item, @after)
    and (@effect is :unchanged | :count_changed) == (@before == @after)
    and (@before != @after or (@effect == :unchanged) == keeps_average(diff, chest, @item))
    and (@effect == :unchanged or not @causes.is_empty())
    and causes.are_all_causes(@causes, diff, chest, @item, measure_traced(@before, @after))
}

spec fn keeps_average(diff: Diff, chest: Str, item: Str) -> Bool {
  every value: Fraction {
    if Measure.average.is_of(diff.before, chest, item, value) {
      Measure.average.is_of(diff.after, chest, item, value)
    }
  }
}

// A shift is never passed off as intended unless someone moved the item's own weight or always
// count that way, and is only said to have backfired if they moved it the other.
spec fn Effect.is_fair(
  self,
  diff: Diff,
  chest: Str,
  item: Str,
  was: Fraction,
  now: Fraction,
) -> Bool {
  opaque

  went = now.top() * was.bottom() - was.top() * now.bottom()
  (if self == :edited { is_edited(diff, chest, item, went) })
    and if self == :backfired { is_edited(diff, chest, item, -went) }
}

spec fn is_edited(diff: Diff, chest: Str, item: Str, direction: Int) -> Bool {
  was = always_in(diff.before.tables, chest, :item(item))
  now = always_in(diff.after.tables, chest, :item(item))
  (if direction > 0 { now > was } else { now < was }) or is_reweighed(diff, item, direction)
}

spec fn is_reweighed(diff: Diff, item: Str, direction: Int) -> Bool {
  any name: Text {
    was = weight_in(diff.before.tables, name, :item(item))
    now = weight_in(diff.after.tables, name, :item(item))
    if direction > 0 { now > was } else { now < was }
  }
}

spec fn could_drop(before: Loot, after: Loot, chest: Str, item: Str) -> Bool {
  any mixed: Loot {
    is_mix_of(mixed, before, after, chest)
      and any roll: Roll { roll.chest == chest and mixed.can_give(roll, item) }
  }
}

// Each line comes from one version or the other.
spec fn is_mix_of(mixed: Loot, before: Loot, after: Loot, chest: Str) -> Bool {
  every name: Text {
    every target: Target {
      if has_line(mixed, chest, name, target) { is_in_either(before, after, chest, name, target) }
    }
  }
}

spec fn is_in_either(before: Loot, after: Loot, chest: Str, name: Text, target: Target) -> Bool {
  has_line(before, chest, name, target) or has_line(after, chest, name, target)
}

// An entry of any table, or an always line of the chest.
spec fn has_line(version: Loot, chest: Str, name: Text, target: Target) -> Bool {
  entry_in(version.tables, name, target) is not none
    or (name == chest and always_in(version.tables, name, target) > 0)
}

// Covers every item that any mix of the two versions could put in the chest, so that a partial
// merge can't hold one that isn't listed.
pub fn compare(diff: Diff, chest: Str) -> List<Shift> {
  claim every shift in result { shift.is_true_of(diff, chest) }
  claim every shift in result {
    shift.effect.is_fair(diff, chest, shift.item, shift.before, shift.after)
  }

  claim every item: Text {
    if could_drop(diff.before, diff.after, chest, item) {
      any shift in result { shift.item == item }
    }
  }

  before = diff.before
  after = diff.after
  named = Causes(diff, chest)
  rolls = loot.kinds_in_either(before, after, chest)
  reached = Set.of(reach.tables_crossed(before, rolls) + reach.tables_crossed(after, rolls))
  nearby = diff.edits.filter(one => reached.has(one.table))
  listed_items(before, after, chest).map(item => {
    (was, now) = (before.chance_per_chest(chest, item), after.chance_per_chest(chest, item))
    behind = named.behind(item, measure_traced(was, now))
    effect = if was != now {
      effect_of(diff, nearby, chest, item, was, now)
    } else if behind.is_empty() or has_same_average(diff, chest, item) {
      Effect.unchanged
    } else {
      :count_changed
    }

    proof measure.same_odds_are_same_value(measure_traced(was, now), before, after, chest, item)
    Shift { item, before: was, after: now, effect, causes: behind }
  })
}

fn has_same_average(diff: Diff, chest: Str, item: Str) -> Bool {
  claim result == keeps_average(diff, chest, item)

  Measure.average.of(diff.before, chest, item) == Measure.average.of(diff.after, chest, item)
}

fn effect_of(
  diff: Diff,
  nearby: [Edit],
  chest: Str,
  item: Str,
  was: Fraction,
  now: Fraction,
) -> Effect {
  proved require every one in nearby { one.is_between(diff.before.tables, diff.after.tables) }
  proved require was != now
  claim result is :edited | :backfired | :side_effect
  claim result.is_fair(diff, chest, item, was, now)

  went = now.compare(was)

  // An item with an always line is at 100%, so adding or removing its line can't backfire.
  own_line = Roll { chest, always: :item(item) }
  recount = Int(diff.after.count(own_line)) - diff.before.count(own_line)
  if recount * went > 0 { return :edited }
  is_helped = is_pushed(diff, nearby, item, went)
  is_hindered = is_pushed(diff, nearby, item, -went)
  match (is_helped, is_hindered) {
    (false, false) => :side_effect
    (false, true) => :backfired
    (true, true) if is_only_carried_over(nearby, :item(item)) => :side_effect
    (true, _) => :edited
  }
}

// Whether an edit moves one of the item's own weights up, or down if `direction` is negative.
fn is_pushed(diff: Diff, nearby: [Edit], item: Str, direction: Int) -> Bool {
  proved require every one in nearby { one.is_between(diff.before.tables, diff.after.tables) }
  claim if result { is_reweighed(diff, item, direction) }

  for one in nearby {
    (from, to) = one.weights_of(:item(item))
    if from == to { continue }
    prove one.change.covers(:entry(:item(item)))
    if (to > from) == (direction > 0) { return true }
  }

  false
}

// Renaming a table removes it and adds another, which is no edit of an item that keeps its weight.
fn is_only_carried_over(nearby: [Edit], target: Target) -> Bool {
  var removed = List<Weight>(), added = List<Weight>()
  for one in nearby {
    (from, to) = one.weights_of(target)
    if from == to { continue }
    match one.change {
      :remove_table(_) => removed.push(from)
      :add_table(_) => added.push(to)
      else => return false
    }
  }

  removed.sorted() == added.sorted()
}

fn listed_items(before: Loot, after: Loot, chest: Str) -> List<Text> {
  claim every item: Text {
    if could_drop(before, after, chest, item) { result.has(item) }
  }

  var items = List<Text>(), seen = Set<Target>(), waiting: List<Text> = [chest]
  while waiting.pop() is some(name) {
    invariant is_explored(seen, waiting, before, after, chest)

    targets = targets_in(before, name, chest) + targets_in(after, name, chest)
    for at, target in targets {
      invariant every item: Text {
        if seen.has(:item(item)) { items.has(item) }
      }

      invariant is_explored(seen, waiting + [name], before, after, chest)
      invariant every done in targets[..at] { seen.has(done) }

      if seen.has(target) { continue }
      seen.add(target)
      match target {
        :item(item) => items.push(item)
        :table(inner) => waiting.push(inner)
      }
    }
  }

  proof explored_has_every_drop(seen, before, after, chest)
  items
}

// A chest inside this one is rolled without its always lines.
fn targets_in(version: Loot, name: Str, chest: Str) -> List<Target> {
  claim every target: Target { result.has(target) == has_line(version, chest, name, target) }

  table = version.tables.get(name) else return []
  if name == chest { table.always.keys() + table.entries.keys() } else { table.entries.keys() }
}

// For each edit, the items that it can move, and that have changed without their being edited.
pub fn victims(shifts: [Shift]) -> Map<Size, List<Text>> {
  var found = Map<Size, List<Text>>()
  for shift in shifts {
    if shift.effect != :side_effect { continue }
    for position in shift.causes {
      edit items = found.get_or_insert(position, [])
      if not items.has(shift.item) { items.push(shift.item) }
    }
  }

  found
}
