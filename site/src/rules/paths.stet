// The paths from a chest to an item, with their chances in two versions of the tables.
import ./fraction { Fraction, Ratio }
import ./loot { Loot }
import ./proofs/versions
import ./tables { Roll, Tables, Target, count_in, entry_in, total_in, weight_in }

part proofs/paths

// Tables that share tables can have millions of paths, so a search for them all stops at this many.
pub const max_paths = 8

// An entry's weight, out of its table's total.
pub data Pick { weight: Int, total: Int } where total > 0

// One entry on a path. A pick is none in a version that doesn't have the entry.
pub data Step { table: Text, target: Target, before: Pick?, after: Pick? }

// `before` and `after` are the chances that one such roll takes this path. It has no steps if it's
// an always line for the item itself.
pub data DropPath { roll: Roll, steps: List<Step>, before: Fraction, after: Fraction }

// Some paths of one kind of roll, with how many of those rolls there are in each version.
pub data RollPaths { roll: Roll, before: Size, after: Size, paths: List<DropPath> }

// The path goes from the roll to the item, a player can take it in one version or both, and all
// its figures are the tables' own.
pub spec fn DropPath.is_real(self, before: Tables, after: Tables, roll: Roll, item: Str) -> Bool {
  @leads_to(before, after, roll, :item(item))
    and (can_be_taken(before, roll, @steps) or can_be_taken(after, roll, @steps))
}

spec fn DropPath.leads_to(self, before: Tables, after: Tables, roll: Roll, end: Target) -> Bool {
  @roll == roll
    and end == stop_after(roll, @steps, @steps.size)
    and (every at, step in @steps {
      stop_after(roll, @steps, at) == :table(step.table) and step.is_as_in(before, after)
    })
    and is_chance_of(@before, before, roll, @steps)
    and is_chance_of(@after, after, roll, @steps)
}

// Where a player is after so many of the steps.
spec fn stop_after(roll: Roll, steps: [Step], count: Int) -> Target {
  if steps.get(count - 1) is some(step) { step.target } else { roll.source() }
}

spec fn Step.is_as_in(self, before: Tables, after: Tables) -> Bool {
  is_pick(@before, before, @table, @target) and is_pick(@after, after, @table, @target)
}

spec fn is_pick(picked: Pick?, tables: Tables, name: Str, target: Target) -> Bool {
  shown = picked else return entry_in(tables, name, target) is none
  entry_in(tables, name, target) is some(weight)
    and shown.weight == weight
    and shown.total == total_in(tables, name)
}

spec fn can_be_taken(tables: Tables, roll: Roll, steps: [Step]) -> Bool {
  count_in(tables, roll) > 0
    and every step in steps { weight_in(tables, step.table, step.target) > 0 }
}

spec fn is_chance_of(chance: Fraction, tables: Tables, roll: Roll, steps: [Step]) -> Bool {
  if not can_be_taken(tables, roll, steps) { return chance.top() == 0 }
  (weights, totals) = products_along(tables, steps)
  chance.equals(weights, totals)
}

// The product of the steps' weights, and that of their tables' totals.
spec fn products_along(tables: Tables, steps: [Step]) -> (Int, Int) {
  last = steps.last() else return (1, 1)
  (weights, totals) = products_along(tables, steps[..steps.size - 1])
  (weights * weight_in(tables, last.table, last.target), totals * total_in(tables, last.table))
}

type Search { before: read Loot, after: read Loot, roll: Roll, item: Str, is_for_changes: Bool }

// The paths by which one kind of roll gives the item in either version.
pub fn all(
  before: Loot,
  after: Loot,
  roll: Roll,
  item: Str,
  limit: Int = max_paths,
) -> List<DropPath> {
  require limit > 0
  claim every path in result { path.is_real(before.tables, after.tables, roll, item) }
  claim if before.can_give(roll, item) or after.can_give(roll, item) { not result.is_empty() }

  Search { before, after, roll, item, is_for_changes: false }.run(limit)
}

// The paths of each kind of roll that gives the item. They share the limit, but each gets a path.
pub fn by_roll(before: Loot, after: Loot, chest: Str, item: Str) -> List<RollPaths> {
  rolls = loot.kinds_in_either(before, after, chest)
    .filter(roll => before.gives(roll, item) or after.gives(roll, item))
  var found = List<RollPaths>(), room = max_paths
  for at, roll in rolls {
    paths = all(before, after, roll, item, limit: max(1, room - (rolls.size - at - 1)))
    room -= paths.size
    found.push(RollPaths { roll, before: before.count(roll), after: after.count(roll), paths })
  }

  found
}

// The paths that account for a change in what one kind of roll gives. If its count has changed,
// that's all of them. However long that makes the list, it has a changed path through each table in
// `through` that has one.
pub fn responsible(
  before: Loot,
  after: Loot,
  roll: Roll,
  item: Str,
  through: [Text] = [],
) -> List<DropPath> {
  claim every path in result { path.is_real(before.tables, after.tables, roll, item) }
  claim if count_in(before.tables, roll) == count_in(after.tables, roll) {
    every path in result { path.before != path.after }
  }

  // If it gives the item any differently, there's at least one.
  claim if result.is_empty() { versions.roll_alike(before, after, roll, item) }

  is_for_changes = before.count(roll) == after.count(roll)
  search = Search { before, after, roll, item, is_for_changes }
  var found = search.run(max_paths)
  search.add_changes_through(through, edit found)
  found
}

// What the listed paths leave of the change in the item's chance per roll.
pub fn rest(before: Loot, after: Loot, roll: Roll, item: Str, listed: [DropPath]) -> Fraction {
  claim is_rest(result, listed, before, after, roll, item)

  (was, now) = (chance_in(before, roll, item), chance_in(after, roll, item))
  (whole, explained) = (now.minus(was), total_change(listed))
  left = whole.minus(explained)
  spec old_ratio = per_roll(before, roll, item)
  spec new_ratio = per_roll(after, roll, item)
  proof fraction.differences_agree(now, new_ratio, was, old_ratio, whole)
  proof fraction.differences_agree(
    whole,
    new_ratio.minus(old_ratio),
    explained,
    change_along(listed),
    left,
  )
  left
}

fn chance_in(version: Loot, roll: Roll, item: Str) -> Fraction {
  claim per_roll(version, roll, item).is_value_of(result)

  if version.count(roll) > 0 { version.chance_through(roll.source(), item) } else { fraction.zero }
}

// Going by halves keeps most of the sums short, and so quick to reduce.
fn total_change(listed: [DropPath]) -> Fraction {
  claim change_along(listed).is_value_of(result)

  if listed.size == 0 { return fraction.zero }
  if listed.size == 1 { return listed[0].after.minus(listed[0].before) }
  (front, back) = (listed[..listed.size / 2], listed[listed.size / 2..])
  (first, second) = (total_change(front), total_change(back))
  total = first.plus(second)
  proof fraction.sums_agree(first, change_along(front), second, change_along(back), total)
  total
}

// The rest and the listed paths' changes add up exactly to the whole change per roll.
pub spec fn is_rest(
  left: Fraction,
  listed: [DropPath],
  before: Loot,
  after: Loot,
  roll: Roll,
  item: Str,
) -> Bool {
  whole = per_roll(after, roll, item).minus(per_roll(before, roll, item))
  whole.minus(change_along(listed)).is_value_of(left)
}

// A version that doesn't have the roll gives nothing.
spec fn per_roll(version: Loot, roll: Roll, item: Str) -> Ratio {
  held = if count_in(version.tables, roll) > 0 { version.held(roll.source(), item) } else { 0 }
  Ratio { top: held, bottom: version.tickets(roll.source()) }
}

spec fn change_along(listed: [DropPath]) -> Ratio {
  if listed.size == 0 { return Ratio { top: 0, bottom: 1 } }
  if listed.size == 1 {
    return listed[0].after.ratio().minus(listed[0].before.ratio())
  }

  change_along(listed[..listed.size / 2]).plus(change_along(listed[listed.size / 2..]))
}

spec fn Search.wants(self, path: DropPath) -> Bool {
  opaque

  path.is_real(@before.tables, @after.tables, @roll, @item)
    and (not @is_for_changes or path.before != path.after)
}

fn Search.run(self, limit: Int) -> List<DropPath> {
  proved require limit > 0
  claim every path in result { @wants(path) }
  claim if @has_something_to_find() { not result.is_empty() }

  start = @start()
  var found = List<DropPath>()
  proof start_is_at_stake(self, start)
  match @roll.source() {
    :item(_) => if not @stake(start, @roll.source()).is_zero() {
      proof end_is_wanted(self, start, @roll.source())
      found.push(start)
    }
    :table(name) => @extend(start, name, limit, edit found)
  }

  found
}

fn Search.start(self) -> DropPath {
  DropPath {
    roll: @roll,
    steps: [],
    before: @before.chance_made(@roll),
    after: @after.chance_made(@roll),
  }
}

// A branch is only followed if something is at stake in it, so none is a dead end. It stops once
// `found` has `limit` paths.
fn Search.extend(self, path: DropPath, table: Str, limit: Int, edit found: List<DropPath>) {
  proved require limit > 0
  proved require path.leads_to(@before.tables, @after.tables, @roll, :table(table))
  proved require every other in found { @wants(other) }
  claim every other in found { @wants(other) }
  claim if not (old found).is_empty() or @is_at_stake(path, :table(table)) { not found.is_empty() }

  branches = @branches(path, table)
  for at, (target, longer, _) in branches {
    invariant if at > 0 or not (old found).is_empty() { not found.is_empty() }

    if found.size >= limit { return }

    // This leaves a place for each later branch, which may be the one that nothing cancels out.
    own_limit = max(found.size + 1, limit - (branches.size - at - 1))
    match target {
      :item(_) => {
        proof end_is_wanted(self, longer, target)
        found.push(longer)
      }
      :table(inner) => @extend(longer, inner, own_limit, edit found)
    }
  }
}

// The ways to go on from a path, starting with the one that has the most at stake.
fn Search.branches(self, path: DropPath, table: Str) -> List<(Target, DropPath, F64)> {
  proved require path.leads_to(@before.tables, @after.tables, @roll, :table(table))
  claim every branch in result { @is_branch(branch.1, branch.0) }
  claim if @is_at_stake(path, :table(table)) { not result.is_empty() }

  var branches = List<(Target, DropPath, F64)>()
  steps = @steps_in(table)
  for at, step in steps {
    invariant if branches.is_empty() {
      every done in steps[..at] { @is_idle(path, table, done.target) }
    }

    longer = path.followed_by(step)
    proof step_leads_on(self, path, step, longer)
    proof step_has_its_stake(self, path, step, longer)
    stake = @stake(longer, step.target)
    if not stake.is_zero() { branches.push((step.target, longer, stake.to_float().abs())) }
  }

  proof stake_is_in_some_step(self, path, table, steps)
  branches.sort_with((a, b) => a.2 > b.2)
  branches
}

// How much of the item's chance, or of the change in it, lies beyond the end of a path.
fn Search.stake(self, path: DropPath, end: Target) -> Fraction {
  claim (result.top() != 0) == @is_at_stake(path, end)

  before = path.before.times(@before.chance_through(end, @item))
  after = path.after.times(@after.chance_through(end, @item))
  stake = if @is_for_changes { after.minus(before) } else { after.plus(before) }
  proof stake_is_right(self, path, end, before, after, stake)
  stake
}

// Up to two paths to each place, whose chances don't change in the same proportion. If a way on
// from there leaves both of those unchanged, it does that for every path, so no third is needed.
type Samples = Map<Target, List<DropPath>>

spec fn Search.are_samples(self, samples: Samples) -> Bool {
  every end, kept in samples {
    every path in kept { path.leads_to(@before.tables, @after.tables, @roll, end) }
  }
}

// Unlike `extend`, this also looks in the branches whose changes cancel out.
fn Search.add_changes_through(self, tables: [Text], edit found: List<DropPath>) {
  proved require every path in found { @wants(path) }
  claim every path in found { @wants(path) }
  claim found.size >= (old found).size

  var ways_in = Samples()
  for table in tables {
    if found.any(path => path.is_changed() and path.crosses(table)) { continue }
    if ways_in.is_empty() { _ = @explore(@start(), @roll.source(), false, edit ways_in) }
    for way_in in ways_in.get(:table(table)) else [] {
      var ways_on = Samples()
      path = @explore(way_in, :table(table), true, edit ways_on) else continue
      found.push(path)
      break
    }
  }
}

// Samples the places from the end of a path onward. If it `stops_at_change`, it returns the first
// changed path to the item.
fn Search.explore(
  self,
  path: DropPath,
  end: Target,
  stops_at_change: Bool,
  edit samples: Samples,
) -> DropPath? {
  proved require path.leads_to(@before.tables, @after.tables, @roll, end) and @are_samples(samples)
  claim @are_samples(samples)
  claim if result is some(changed) { @wants(changed) }

  if path.before.is_zero() and path.after.is_zero() { return none }
  if stops_at_change and end == :item(@item) and path.is_changed() { return path }
  edit kept = samples.get_or_insert(end, [])
  if kept.size == 2 or kept.any(other => other.changes_like(path)) { return none }
  kept.push(path)
  :table(table) = end else return none
  for step in @steps_in(table) {
    longer = path.followed_by(step)
    proof step_leads_on(self, path, step, longer)
    if @explore(longer, step.target, stops_at_change, edit samples) is some(changed) {
      return changed
    }
  }

  none
}

// The entries, in either version of a table, that could lead to the item.
fn Search.steps_in(self, table: Str) -> List<Step> {
  claim every step in result {
    step.table == table and step.is_as_in(@before.tables, @after.tables)
  }

  claim @has_all_steps(result, table)

  @targets_in(table).map(target => Step {
    table,
    target,
    before: pick(@before, table, target),
    after: pick(@after, table, target),
  })
}

fn Search.targets_in(self, table: Str) -> List<Target> {
  claim every target: Target {
    if @could_lead_on(table, target) { result.has(target) }
  }

  inner = Set.of(inner_tables(@before, table) + inner_tables(@after, table))
  var targets: List<Target> = [:item(@item)]
  for name in inner {
    invariant targets.has(:item(@item))
    invariant every done in inner { _rest.has(done) or targets.has(:table(done)) }

    targets.push(:table(name))
  }

  targets
}

fn inner_tables(version: Loot, name: Str) -> List<Text> {
  claim every inner: Text {
    result.has(inner) == (entry_in(version.tables, name, :table(inner)) is not none)
  }

  version.tables.get(name)?.inner_tables() else []
}

fn pick(version: Loot, name: Str, target: Target) -> Pick? {
  claim is_pick(result, version.tables, name, target)

  table = try version.tables.get(name)
  Pick { weight: try table.entries.get(target), total: table.total_weight() }
}

fn DropPath.followed_by(self, step: Step) -> DropPath {
  claim result.follows(self, step)

  DropPath {
    roll: @roll,
    steps: @steps + [step],
    before: @before.times(chance_of(step.before)),
    after: @after.times(chance_of(step.after)),
  }
}

fn DropPath.is_changed(self) -> Bool { @before != @after }
fn DropPath.crosses(self, table: Str) -> Bool { @steps.any(step => step.table == table) }

fn DropPath.changes_like(self, other: DropPath) -> Bool {
  @before.times(other.after) == @after.times(other.before)
}

fn chance_of(picked: Pick?) -> Fraction {
  claim result.equals(picked?.weight else 0, picked?.total else 1)

  picked.map(it => Fraction.of(it.weight, it.total)) else fraction.zero
}
