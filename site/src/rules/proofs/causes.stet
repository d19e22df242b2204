// Why the edits that aren't named can't change an item's odds.
part of causes

spec fn is_opened(diff: Diff, chest: Str) -> Bool {
  rolls_in(diff.before.tables, chest) > 0 or rolls_in(diff.after.tables, chest) > 0
}

spec fn can_roll_on(diff: Diff, outer: Text, inner: Text) -> Bool {
  weight_in(diff.before.tables, outer, :table(inner)) > 0
    or weight_in(diff.after.tables, outer, :table(inner)) > 0
}

spec fn has_all_reached(reached: Set<Text>, diff: Diff, chest: Str) -> Bool {
  (if is_opened(diff, chest) { reached.has(chest) }) and every outer in reached {
    every inner: Text {
      if can_roll_on(diff, outer, inner) { reached.has(inner) }
    }
  }
}

spec fn Causes.can_move(self, version: Loot, one: Edit, item: Str) -> Bool {
  if one.change is :entry(target, from, to) {
    (from else 0) != (to else 0)
      and @reached.has(one.table)
      and not version.gives_the_average(one.table, target, item)
  } else {
    one.table == @chest and one.change is not :always(_, _, _) and @can_rolls_matter(version, item)
  }
}

spec fn Causes.can_rolls_matter(self, version: Loot, item: Str) -> Bool {
  (was, now) = (rolls_in(@diff.before.tables, @chest), rolls_in(@diff.after.tables, @chest))
  held = version.held(:table(@chest), item)
  was != now and held != 0 and (held != version.tickets(:table(@chest)) or min(was, now) == 0)
}

spec fn Causes.has_all_that_move(self, named: [Size], count: Int, item: Str) -> Bool {
  every at, one in @diff.edits {
    if at < count and not named.has(at) {
      not @can_move(@diff.full_before, one, item) and not @can_move(@diff.full_after, one, item)
    }
  }
}

// The argument is the same whether it starts from the old version or from the new one.
spec data Side { start: Loot, full: Loot, other: Loot }

spec fn Causes.side(self, is_old: Bool) -> Side {
  if is_old {
    Side { start: @diff.before, full: @diff.full_before, other: @diff.after }
  } else {
    Side { start: @diff.after, full: @diff.full_after, other: @diff.before }
  }
}

// The merge takes this edit from the other side, and it's one that can't move the item.
spec fn Causes.is_idle_swap(self, side: Side, merged: Loot, one: Edit, item: Str) -> Bool {
  one.is_between(@diff.before.tables, @diff.after.tables)
    and not @can_move(side.full, one, item)
    and every aspect: Aspect {
      if one.change.covers(aspect) {
        setting_in(merged.tables, one.table, aspect)
          == setting_in(side.other.tables, one.table, aspect)
      }
    }
}

spec fn Causes.has_only_idle_swaps(self, side: Side, merged: Loot, item: Str) -> Bool {
  every name: Text {
    every aspect: Aspect {
      setting_in(merged.tables, name, aspect) == setting_in(side.start.tables, name, aspect)
        or any one in @diff.edits {
          one.covers(name, aspect) and @is_idle_swap(side, merged, one, item)
        }
    }
  }
}

proof fn names_are_enough(causes: Causes, named: [Size], item: Str) {
  require causes.has_all_that_move(named, causes.diff.edits.size, item)

  spec diff = causes.diff
  claim are_all_causes(named, diff, causes.chest, item)
  claim if named.is_empty() { have_same_odds(diff.before, diff.after, causes.chest, item) }

  if named.is_empty() { idle_swaps_keep_the_odds(causes, true, diff.after, item) }
  prove every merged: Loot {
    every verdicts: List<Verdict> {
      if is_merge(merged.tables, diff.before.tables, diff.after.tables, diff.edits, verdicts) {
        is_settled_by(named, verdicts, merged, diff, causes.chest, item)
      }
    }
  } by {
    if every at in named { verdicts.get(at) != :accepted } {
      merge_has_idle_swaps(causes, true, named, verdicts, merged, item)
      idle_swaps_keep_the_odds(causes, true, merged, item)
    }

    if every at in named { verdicts.get(at) == :accepted } {
      merge_has_idle_swaps(causes, false, named, verdicts, merged, item)
      idle_swaps_keep_the_odds(causes, false, merged, item)
    }
  }
}

proof fn merge_has_idle_swaps(
  causes: Causes,
  is_old: Bool,
  named: [Size],
  verdicts: [Verdict],
  merged: Loot,
  item: Str,
) {
  spec diff = causes.diff

  require causes.has_all_that_move(named, diff.edits.size, item)
  require is_merge(merged.tables, diff.before.tables, diff.after.tables, diff.edits, verdicts)
  require every at in named { (verdicts.get(at) == :accepted) != is_old }

  claim causes.has_only_idle_swaps(causes.side(is_old), merged, item)

  prove every at, one in diff.edits {
    if (verdicts.get(at) == :accepted) == is_old {
      causes.is_idle_swap(causes.side(is_old), merged, one, item)
    }
  } by {
    review.each_edit_follows_its_verdict(
      merged.tables, diff.before.tables, diff.after.tables, diff.edits, verdicts, at,
    )
  }
}

proof fn idle_swaps_keep_the_odds(causes: Causes, is_old: Bool, merged: Loot, item: Str) {
  spec side = causes.side(is_old)

  require causes.has_only_idle_swaps(side, merged, item)

  claim have_same_odds(side.start, merged, causes.chest, item)

  rolls_are_idle(causes, is_old, merged, item)
  if is_opened(causes.diff, causes.chest) {
    idle_swaps_keep_one_roll(causes, is_old, merged, item)
    idle_swaps_keep_one_roll(causes, is_old, side.start, item)
  }
}

spec fn are_rolls_idle(full: Loot, a: Loot, b: Loot, chest: Str, item: Str) -> Bool {
  (a_rolls, b_rolls) = (rolls_in(a.tables, chest), rolls_in(b.tables, chest))
  held = full.held(:table(chest), item)
  a_rolls == b_rolls
    or held == 0
    or (held == full.tickets(:table(chest)) and min(a_rolls, b_rolls) > 0)
}

proof fn rolls_are_idle(causes: Causes, is_old: Bool, merged: Loot, item: Str) {
  spec side = causes.side(is_old)

  require causes.has_only_idle_swaps(side, merged, item)

  claim are_rolls_idle(side.full, side.start, merged, causes.chest, item)
  claim is_opened(causes.diff, causes.chest) or rolls_in(merged.tables, causes.chest) == 0

  rolls = setting_in(merged.tables, causes.chest, :rolls)
  if rolls != setting_in(side.start.tables, causes.chest, :rolls) {
    prove rolls == setting_in(side.other.tables, causes.chest, :rolls)
    prove not causes.can_rolls_matter(side.full, item)
  }
}

proof fn idle_swaps_keep_one_roll(causes: Causes, is_old: Bool, merged: Loot, item: Str) {
  spec side = causes.side(is_old)

  require causes.has_only_idle_swaps(side, merged, item) and is_opened(causes.diff, causes.chest)

  claim if merged.tables.has(causes.chest) {
    versions.gives_alike(side.full, merged, :table(causes.chest), item)
  } by {
    prove every name in causes.reached {
      every target: Target {
        if merged.tables.has(name) { causes.is_entry_idle(side, merged, name, target, item) }
      }
    } by {
      entry_is_idle(causes, is_old, merged, name, target, item)
    }

    versions.averages_change_nothing(side.full, merged, causes.reached, causes.chest, item)
  }
}

spec fn Causes.is_entry_idle(
  self,
  side: Side,
  merged: Loot,
  name: Text,
  target: Target,
  item: Str,
) -> Bool {
  weight = weight_in(merged.tables, name, target)
  side.full.tables.has(name)
    and (weight == weight_in(side.full.tables, name, target)
      or side.full.gives_the_average(name, target, item))
    and if target is :table(inner) and weight > 0 { can_roll_on(@diff, name, inner) }
}

proof fn entry_is_idle(
  causes: Causes,
  is_old: Bool,
  merged: Loot,
  name: Text,
  target: Target,
  item: Str,
) {
  spec side = causes.side(is_old)

  require causes.has_only_idle_swaps(side, merged, item)
  require causes.reached.has(name) and merged.tables.has(name)

  claim causes.is_entry_idle(side, merged, name, target, item)

  entry = setting_in(merged.tables, name, :entry(target))
  if not side.start.tables.has(name) {
    prove setting_in(merged.tables, name, :presence)
      != setting_in(side.start.tables, name, :presence)
    prove entry == setting_in(side.other.tables, name, :entry(target))
  } else if entry != setting_in(side.start.tables, name, :entry(target)) {
    prove entry == setting_in(side.other.tables, name, :entry(target))
    prove setting_in(merged.tables, name, :presence)
      == setting_in(side.start.tables, name, :presence)
  }
}
