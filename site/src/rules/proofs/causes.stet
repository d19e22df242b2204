// Why the edits that aren't named can't change an item's odds.
part of causes

spec fn is_made_in(diff: Diff, roll: Roll) -> Bool {
  count_in(diff.before.tables, roll) > 0 or count_in(diff.after.tables, roll) > 0
}

spec fn are_all_rolls(rolls: [Roll], diff: Diff, chest: Str) -> Bool {
  (every roll in rolls { roll.chest == chest }) and every roll: Roll {
    if roll.chest == chest and is_made_in(diff, roll) { rolls.has(roll) }
  }
}

spec fn can_roll_on(diff: Diff, outer: Text, inner: Text) -> Bool {
  weight_in(diff.before.tables, outer, :table(inner)) > 0
    or weight_in(diff.after.tables, outer, :table(inner)) > 0
}

spec fn has_all_reached(reached: Set<Text>, diff: Diff, chest: Str) -> Bool {
  has_starts = every roll: Roll {
    if roll.chest == chest and is_made_in(diff, roll) and roll.source() is :table(start) {
      reached.has(start)
    }
  }

  has_starts and every outer in reached {
    every inner: Text {
      if can_roll_on(diff, outer, inner) { reached.has(inner) }
    }
  }
}

spec fn Causes.can_move(self, version: Loot, one: Edit, item: Str, measure: Measure) -> Bool {
  if one.change is :entry(target, from, to) {
    (from else 0) != (to else 0)
      and @reached.has(one.table)
      and not version.gives_like_its_table(one.table, target, item)
  } else {
    any roll in @rolls {
      one.covers(roll.chest, roll.aspect()) and @can_count_matter(version, roll, item, measure)
    }
  }
}

spec fn Causes.can_count_matter(
  self,
  version: Loot,
  roll: Roll,
  item: Str,
  measure: Measure,
) -> Bool {
  (was, now) = (count_in(@diff.before.tables, roll), count_in(@diff.after.tables, roll))
  not is_count_idle(version, roll, was, now, item, measure)
}

spec fn is_count_idle(
  version: Loot,
  roll: Roll,
  a: Int,
  b: Int,
  item: Str,
  measure: Measure,
) -> Bool {
  held = version.held(roll.source(), item)
  a == b
    or held == 0
    or (measure == :chance and held == version.tickets(roll.source()) and min(a, b) > 0)
}

spec fn Causes.has_all_that_move(
  self,
  named: [Size],
  count: Int,
  item: Str,
  measure: Measure,
) -> Bool {
  every at, one in @diff.edits {
    if at < count and not named.has(at) {
      not @can_move(@diff.full_before, one, item, measure)
        and not @can_move(@diff.full_after, one, item, measure)
    }
  }
}

// The argument is the same whether it starts from the old version or from the new one.
spec data Side { start: Loot, full: Loot, other: Loot }

spec fn Causes.side(self, is_old: Bool) -> Side {
  if is_old {
    Side { start: @diff.before, full: @diff.full_before, other: @diff.after }
  } else {
    Side { start: @diff.after, full: @diff.full_after, other: @diff.before }
  }
}

// The merge takes this edit from the other side, and it's one that can't move the item.
spec fn Causes.is_idle_swap(
  self,
  side: Side,
  merged: Loot,
  one: Edit,
  item: Str,
  measure: Measure,
) -> Bool {
  one.is_between(@diff.before.tables, @diff.after.tables)
    and not @can_move(side.full, one, item, measure)
    and every aspect: Aspect {
      if one.change.covers(aspect) {
        setting_in(merged.tables, one.table, aspect)
          == setting_in(side.other.tables, one.table, aspect)
      }
    }
}

spec fn Causes.has_only_idle_swaps(
  self,
  side: Side,
  merged: Loot,
  item: Str,
  measure: Measure,
) -> Bool {
  every name: Text {
    every aspect: Aspect {
      setting_in(merged.tables, name, aspect) == setting_in(side.start.tables, name, aspect)
        or any one in @diff.edits {
          one.covers(name, aspect) and @is_idle_swap(side, merged, one, item, measure)
        }
    }
  }
}

proof fn names_are_enough(causes: Causes, named: [Size], item: Str, measure: Measure) {
  require causes.has_all_that_move(named, causes.diff.edits.size, item, measure)

  spec diff = causes.diff
  claim are_all_causes(named, diff, causes.chest, item, measure)
  claim if named.is_empty() {
    have_same_odds(measure, diff.before, diff.after, causes.chest, item)
  }

  if named.is_empty() {
    idle_swaps_keep_the_odds(causes, true, diff.after, item, measure)
  }

  prove every merged: Loot {
    every verdicts: List<Verdict> {
      if is_merge(merged.tables, diff.before.tables, diff.after.tables, diff.edits, verdicts) {
        is_settled_by(named, verdicts, merged, diff, causes.chest, item, measure)
      }
    }
  } by {
    if every at in named { verdicts.get(at) != :accepted } {
      merge_has_idle_swaps(causes, true, named, verdicts, merged, item, measure)
      idle_swaps_keep_the_odds(causes, true, merged, item, measure)
    }

    if every at in named { verdicts.get(at) == :accepted } {
      merge_has_idle_swaps(causes, false, named, verdicts, merged, item, measure)
      idle_swaps_keep_the_odds(causes, false, merged, item, measure)
    }
  }
}

proof fn merge_has_idle_swaps(
  causes: Causes,
  is_old: Bool,
  named: [Size],
  verdicts: [Verdict],
  merged: Loot,
  item: Str,
  measure: Measure,
) {
  spec diff = causes.diff

  require causes.has_all_that_move(named, diff.edits.size, item, measure)
  require is_merge(merged.tables, diff.before.tables, diff.after.tables, diff.edits, verdicts)
  require every at in named { (verdicts.get(at) == :accepted) != is_old }

  claim causes.has_only_idle_swaps(causes.side(is_old), merged, item, measure)

  prove every at, one in diff.edits {
    if (verdicts.get(at) == :accepted) == is_old {
      causes.is_idle_swap(causes.side(is_old), merged, one, item, measure)
    }
  } by {
    review.each_edit_follows_its_verdict(
      merged.tables, diff.before.tables, diff.after.tables, diff.edits, verdicts, at,
    )
  }
}

proof fn idle_swaps_keep_the_odds(
  causes: Causes,
  is_old: Bool,
  merged: Loot,
  item: Str,
  measure: Measure,
) {
  spec side = causes.side(is_old)

  require causes.has_only_idle_swaps(side, merged, item, measure)

  claim have_same_odds(measure, side.start, merged, causes.chest, item)

  prove every roll: Roll {
    if roll.chest == causes.chest {
      versions.roll_adds_alike(measure, side.start, merged, roll, item)
    }
  } by {
    count_is_idle(causes, is_old, merged, roll, item, measure)
    if is_made_in(causes.diff, roll) {
      idle_swaps_keep_one_roll(causes, is_old, merged, roll, item, measure)
      idle_swaps_keep_one_roll(causes, is_old, side.start, roll, item, measure)
    }
  }
}

proof fn count_is_idle(
  causes: Causes,
  is_old: Bool,
  merged: Loot,
  roll: Roll,
  item: Str,
  measure: Measure,
) {
  spec side = causes.side(is_old)

  require causes.has_only_idle_swaps(side, merged, item, measure) and roll.chest == causes.chest

  spec count = count_in(merged.tables, roll)
  claim is_count_idle(side.full, roll, count_in(side.start.tables, roll), count, item, measure)
  claim is_made_in(causes.diff, roll) or count == 0

  setting = setting_in(merged.tables, roll.chest, roll.aspect())
  if setting != setting_in(side.start.tables, roll.chest, roll.aspect()) {
    prove setting == setting_in(side.other.tables, roll.chest, roll.aspect())
    prove not causes.can_count_matter(side.full, roll, item, measure)
  }
}

proof fn idle_swaps_keep_one_roll(
  causes: Causes,
  is_old: Bool,
  merged: Loot,
  roll: Roll,
  item: Str,
  measure: Measure,
) {
  spec side = causes.side(is_old)

  require causes.has_only_idle_swaps(side, merged, item, measure)
  require roll.chest == causes.chest and is_made_in(causes.diff, roll)

  claim if count_in(merged.tables, roll) > 0 {
    versions.gives_alike(side.full, merged, roll.source(), item)
  } by {
    prove every name in causes.reached {
      every target: Target {
        if merged.tables.has(name) { causes.is_entry_idle(side, merged, name, target, item) }
      }
    } by {
      entry_is_idle(causes, is_old, merged, name, target, item, measure)
    }

    if roll.source() is :table(start) {
      versions.neutral_weights_change_nothing(side.full, merged, causes.reached, start, item)
    }
  }
}

spec fn Causes.is_entry_idle(
  self,
  side: Side,
  merged: Loot,
  name: Text,
  target: Target,
  item: Str,
) -> Bool {
  weight = weight_in(merged.tables, name, target)
  side.full.tables.has(name)
    and (weight == weight_in(side.full.tables, name, target)
      or side.full.gives_like_its_table(name, target, item))
    and if target is :table(inner) and weight > 0 { can_roll_on(@diff, name, inner) }
}

proof fn entry_is_idle(
  causes: Causes,
  is_old: Bool,
  merged: Loot,
  name: Text,
  target: Target,
  item: Str,
  measure: Measure,
) {
  spec side = causes.side(is_old)

  require causes.has_only_idle_swaps(side, merged, item, measure)
  require causes.reached.has(name) and merged.tables.has(name)

  claim causes.is_entry_idle(side, merged, name, target, item)

  entry = setting_in(merged.tables, name, :entry(target))
  if not side.start.tables.has(name) {
    prove setting_in(merged.tables, name, :presence)
      != setting_in(side.start.tables, name, :presence)
    prove entry == setting_in(side.other.tables, name, :entry(target))
  } else if entry != setting_in(side.start.tables, name, :entry(target)) {
    prove entry == setting_in(side.other.tables, name, :entry(target))
    prove setting_in(merged.tables, name, :presence)
      == setting_in(side.start.tables, name, :presence)
  }
}
