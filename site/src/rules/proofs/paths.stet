// Why the search only finds real paths, and finds one whenever something is at stake.
part of paths

// A search for changes subtracts the old chance from the new one, and any other adds them.
spec fn Search.sign(self) -> Int {
  if @is_for_changes { -1 } else { 1 }
}

spec fn Search.is_at_stake(self, path: DropPath, end: Target) -> Bool {
  opaque

  @stake_in_tickets(path, end) != 0
}

// This is `stake`, with its fractions multiplied out.
spec fn Search.stake_in_tickets(self, path: DropPath, end: Target) -> Int {
  path.after.top() * @after.held(end, @item) * (path.before.bottom() * @before.tickets(end))
    + @sign() * path.before.top() * @before.held(end, @item) * (
      path.after.bottom() * @after.tickets(end)
    )
}

spec fn Search.is_branch(self, path: DropPath, end: Target) -> Bool {
  path.leads_to(@before.tables, @after.tables, @roll, end) and @is_at_stake(path, end)
}

spec fn DropPath.follows(self, shorter: DropPath, step: Step) -> Bool {
  @roll == shorter.roll
    and @steps == shorter.steps + [step]
    and is_scaled(@before, shorter.before, step.before)
    and is_scaled(@after, shorter.after, step.after)
}

spec fn is_scaled(chance: Fraction, earlier: Fraction, picked: Pick?) -> Bool {
  chance.equals(earlier.top() * (picked?.weight else 0), earlier.bottom() * (picked?.total else 1))
}

proof fn stake_is_right(
  search: Search,
  path: DropPath,
  end: Target,
  was: Fraction,
  now: Fraction,
  stake: Fraction,
) {
  spec was_top = path.before.top() * search.before.held(end, search.item)
  spec was_bottom = path.before.bottom() * search.before.tickets(end)
  spec now_top = path.after.top() * search.after.held(end, search.item)
  spec now_bottom = path.after.bottom() * search.after.tickets(end)

  require was.equals(was_top, was_bottom) and now.equals(now_top, now_bottom)

  spec sum = now.top() * was.bottom() + search.sign() * was.top() * now.bottom()

  require stake.equals(sum, was.bottom() * now.bottom())

  claim search.is_at_stake(path, end) == (stake.top() != 0)

  sums_are_zero_together(was, was_top, was_bottom, now, now_top, now_bottom, search.sign())
  are_zero_together(stake.top(), was.bottom() * now.bottom(), sum, stake.bottom())
}

proof fn sums_are_zero_together(
  a: Fraction,
  a_top: Int,
  a_bottom: Int,
  b: Fraction,
  b_top: Int,
  b_bottom: Int,
  sign: Int,
) {
  require a.equals(a_top, a_bottom) and b.equals(b_top, b_bottom) and a_bottom > 0 and b_bottom > 0

  spec reduced = b.top() * a.bottom() + sign * a.top() * b.bottom()
  spec whole = b_top * a_bottom + sign * a_top * b_bottom
  claim (reduced == 0) == (whole == 0)

  are_zero_together(reduced, a_bottom * b_bottom, whole, a.bottom() * b.bottom())
}

proof fn are_zero_together(a: Int, a_scale: Int, b: Int, b_scale: Int) {
  require a * a_scale == b * b_scale and a_scale > 0 and b_scale > 0

  claim (a == 0) == (b == 0)
}

proof fn step_leads_on(search: Search, path: DropPath, step: Step, longer: DropPath) {
  require path.leads_to(search.before.tables, search.after.tables, search.roll, :table(step.table))
  require step.is_as_in(search.before.tables, search.after.tables) and longer.follows(path, step)

  claim longer.leads_to(search.before.tables, search.after.tables, search.roll, step.target)

  chance_goes_on(
    search.before.tables, search.roll, longer.steps, step.before, path.before, longer.before,
  )
  chance_goes_on(
    search.after.tables, search.roll, longer.steps, step.after, path.after, longer.after,
  )
}

proof fn chance_goes_on(
  tables: Tables,
  roll: Roll,
  steps: [Step],
  picked: Pick?,
  earlier: Fraction,
  chance: Fraction,
) {
  require steps.last() is some(last) and is_pick(picked, tables, last.table, last.target)
  require is_chance_of(earlier, tables, roll, steps[..steps.size - 1])
    and is_scaled(chance, earlier, picked)

  claim is_chance_of(chance, tables, roll, steps)

  prove can_be_taken(tables, roll, steps)
    == (can_be_taken(tables, roll, steps[..steps.size - 1]) and (picked?.weight else 0) > 0)
}

proof fn end_is_wanted(search: Search, path: DropPath, end: Target) {
  require end is :item(_) and search.is_branch(path, end)

  claim search.wants(path)
}

spec fn Search.has_something_to_find(self) -> Bool {
  if @is_for_changes {
    count_in(@before.tables, @roll) == count_in(@after.tables, @roll)
      and not versions.roll_alike(@before, @after, @roll, @item)
  } else {
    @before.can_give(@roll, @item) or @after.can_give(@roll, @item)
  }
}

proof fn start_is_at_stake(search: Search, start: DropPath) {
  require start.steps.is_empty()
  require is_chance_of(start.before, search.before.tables, search.roll, start.steps)
  require is_chance_of(start.after, search.after.tables, search.roll, start.steps)

  claim if search.has_something_to_find() { search.is_at_stake(start, search.roll.source()) }

  (before, after, source) = (search.before, search.after, search.roll.source())
  was = if count_in(before.tables, search.roll) > 0 { before.held(source, search.item) } else { 0 }
  now = if count_in(after.tables, search.roll) > 0 { after.held(source, search.item) } else { 0 }
  stake = now * before.tickets(source) + search.sign() * was * after.tickets(source)
  prove if search.has_something_to_find() { stake != 0 }
  prove start.before.top() * before.held(source, search.item) == start.before.bottom() * was
  prove start.after.top() * after.held(source, search.item) == start.after.bottom() * now
  are_zero_together(
    search.stake_in_tickets(start, source),
    1,
    stake,
    start.before.bottom() * start.after.bottom(),
  )
}

// What a ticket of a table is worth in each version, after a path that leads to it.
spec fn Search.scales(self, path: DropPath, table: Text) -> versions.Scales {
  versions.Scales {
    a: -@sign() * path.before.top() * path.after.bottom() * @after.tickets(:table(table)),
    b: path.after.top() * path.before.bottom() * @before.tickets(:table(table)),
  }
}

// The entry has none of what's at stake in its table.
spec fn Search.is_idle(self, path: DropPath, table: Text, target: Target) -> Bool {
  opaque

  @scales(path, table).a * @before.held_through(table, target, @item)
    == @scales(path, table).b * @after.held_through(table, target, @item)
}

spec fn Search.could_lead_on(self, table: Str, target: Target) -> Bool {
  if target is :item(name) { return name == @item }
  entry_in(@before.tables, table, target) is not none
    or entry_in(@after.tables, table, target) is not none
}

spec fn Search.has_all_steps(self, steps: [Step], table: Str) -> Bool {
  every target: Target {
    if @could_lead_on(table, target) {
      any step in steps { step.target == target }
    }
  }
}

proof fn stake_is_in_some_step(search: Search, path: DropPath, table: Text, steps: [Step]) {
  require search.has_all_steps(steps, table)

  claim if every step in steps { search.is_idle(path, table, step.target) } {
    not search.is_at_stake(path, :table(table))
  } by {
    scales = search.scales(path, table)
    prove every target: Target {
      scales.a * search.before.held_through(table, target, search.item)
        == scales.b * search.after.held_through(table, target, search.item)
    } by {
      if any step in steps { step.target == target } {
        prove search.is_idle(path, table, target)
      } else {
        prove search.before.held_through(table, target, search.item) == 0
        prove search.after.held_through(table, target, search.item) == 0
      }
    }

    versions.table_cancels_out(search.before, search.after, table, search.item, scales)
  }
}

proof fn step_has_its_stake(search: Search, path: DropPath, step: Step, longer: DropPath) {
  require step.is_as_in(search.before.tables, search.after.tables) and longer.follows(path, step)

  claim search.is_at_stake(longer, step.target) or search.is_idle(path, step.table, step.target)

  (before, after, item) = (search.before, search.after, search.item)
  (table, target) = (step.table, step.target)
  step_in_tickets(before, step, step.before, item, path.before, longer.before)
  step_in_tickets(after, step, step.after, item, path.after, longer.after)
  if not search.is_at_stake(longer, target) {
    was = -search.sign() * longer.before.top() * before.held(target, item)
    was_bottom = longer.before.bottom() * before.tickets(target)
    now = longer.after.top() * after.held(target, item)
    now_bottom = longer.after.bottom() * after.tickets(target)
    old_part = -search.sign() * path.before.top() * before.held_through(table, target, item)
    old_bottom = path.before.bottom() * before.tickets(:table(table))
    new_part = path.after.top() * after.held_through(table, target, item)
    new_bottom = path.after.bottom() * after.tickets(:table(table))
    versions.ratios_chain(old_part, old_bottom, was, was_bottom, now, now_bottom)
    versions.ratios_chain(old_part, old_bottom, now, now_bottom, new_part, new_bottom)
  }
}

// The chance of taking a step and then getting the item is that entry's part of the table's.
proof fn step_in_tickets(
  version: Loot,
  step: Step,
  picked: Pick?,
  item: Str,
  earlier: Fraction,
  chance: Fraction,
) {
  require is_pick(picked, version.tables, step.table, step.target)
    and is_scaled(chance, earlier, picked)

  spec through = version.held_through(step.table, step.target, item)
  spec left = chance.top() * version.held(step.target, item)
    * (earlier.bottom() * version.tickets(:table(step.table)))
  spec right = earlier.top() * through * (chance.bottom() * version.tickets(step.target))
  claim left == right

  if picked is some(shown) {
    loot.chances_are_weighted_averages(version, step.table, item)
    prove through * shown.total * version.tickets(step.target)
      == version.tickets(:table(step.table)) * shown.weight * version.held(step.target, item)
    are_zero_together(left - right, shown.total, 0, 1)
  }
}
