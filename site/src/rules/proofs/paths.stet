// Why the search only finds real paths.
part of paths

// A search for changes subtracts the old chance from the new one, and any other adds them.
spec fn Search.sign(self) -> Int {
  if @is_for_changes { -1 } else { 1 }
}

// Says that `stake` isn't zero, with its fractions multiplied out.
spec fn Search.is_at_stake(self, path: DropPath, end: Target) -> Bool {
  opaque

  path.after.top() * @after.held(end, @item) * (path.before.bottom() * @before.tickets(end))
      + @sign() * path.before.top() * @before.held(end, @item) * (
        path.after.bottom() * @after.tickets(end)
      )
    != 0
}

spec fn Search.is_branch(self, path: DropPath, end: Target) -> Bool {
  path.leads_to(@before.tables, @after.tables, @chest, end) and @is_at_stake(path, end)
}

spec fn DropPath.follows(self, shorter: DropPath, step: Step) -> Bool {
  @steps == shorter.steps + [step]
    and is_scaled(@before, shorter.before, step.before)
    and is_scaled(@after, shorter.after, step.after)
}

spec fn is_scaled(chance: Fraction, earlier: Fraction, picked: Pick?) -> Bool {
  chance.equals(earlier.top() * (picked?.weight else 0), earlier.bottom() * (picked?.total else 1))
}

proof fn stake_in_tickets(
  search: Search,
  path: DropPath,
  end: Target,
  was: Fraction,
  now: Fraction,
  stake: Fraction,
) {
  spec was_top = path.before.top() * search.before.held(end, search.item)
  spec was_bottom = path.before.bottom() * search.before.tickets(end)
  spec now_top = path.after.top() * search.after.held(end, search.item)
  spec now_bottom = path.after.bottom() * search.after.tickets(end)

  require was.equals(was_top, was_bottom) and now.equals(now_top, now_bottom)

  spec sum = now.top() * was.bottom() + search.sign() * was.top() * now.bottom()

  require stake.equals(sum, was.bottom() * now.bottom())

  claim search.is_at_stake(path, end) == (stake.top() != 0)

  in_tickets = now_top * was_bottom + search.sign() * was_top * now_bottom
  prove search.is_at_stake(path, end) == (in_tickets != 0)
  sums_are_zero_together(was, was_top, was_bottom, now, now_top, now_bottom, search.sign())
  are_zero_together(stake.top(), was.bottom() * now.bottom(), sum, stake.bottom())
}

proof fn sums_are_zero_together(
  a: Fraction,
  a_top: Int,
  a_bottom: Int,
  b: Fraction,
  b_top: Int,
  b_bottom: Int,
  sign: Int,
) {
  require a.equals(a_top, a_bottom) and b.equals(b_top, b_bottom) and a_bottom > 0 and b_bottom > 0

  spec reduced = b.top() * a.bottom() + sign * a.top() * b.bottom()
  spec whole = b_top * a_bottom + sign * a_top * b_bottom
  claim (reduced == 0) == (whole == 0)

  are_zero_together(reduced, a_bottom * b_bottom, whole, a.bottom() * b.bottom())
}

proof fn are_zero_together(a: Int, a_scale: Int, b: Int, b_scale: Int) {
  require a * a_scale == b * b_scale and a_scale > 0 and b_scale > 0

  claim (a == 0) == (b == 0)
}

proof fn step_leads_on(search: Search, path: DropPath, step: Step, longer: DropPath) {
  require path.leads_to(search.before.tables, search.after.tables, search.chest, :table(step.table))
  require step.is_as_in(search.before.tables, search.after.tables) and longer.follows(path, step)

  claim longer.leads_to(search.before.tables, search.after.tables, search.chest, step.target)

  prove longer.steps[..longer.steps.size - 1] == path.steps

  chance_goes_on(
    search.before.tables, search.chest, longer.steps, step.before, path.before, longer.before,
  )
  chance_goes_on(
    search.after.tables, search.chest, longer.steps, step.after, path.after, longer.after,
  )
}

proof fn chance_goes_on(
  tables: Tables,
  chest: Str,
  steps: [Step],
  picked: Pick?,
  earlier: Fraction,
  chance: Fraction,
) {
  require steps.last() is some(last) and is_pick(picked, tables, last.table, last.target)
  require is_chance_of(earlier, tables, chest, steps[..steps.size - 1])
    and is_scaled(chance, earlier, picked)

  claim is_chance_of(chance, tables, chest, steps)

  prove can_be_taken(tables, chest, steps)
    == (can_be_taken(tables, chest, steps[..steps.size - 1]) and (picked?.weight else 0) > 0)
}

proof fn end_is_wanted(search: Search, path: DropPath, end: Target) {
  require end is :item(_) and search.is_branch(path, end)

  claim search.wants(path)
}
