// The paths from a chest to an item, with their chances in two versions of the tables.
import ./fraction { Fraction }
import ./loot { Loot }
import ./tables { Target }

// Tables that share tables can have millions of paths, so a search stops at this many.
pub const max_paths = 8

// An entry's weight, out of its table's total.
pub data Pick { weight: Int, total: Int } where total > 0

// One entry on a path. A pick is none in a version that doesn't have the entry.
pub data Step { table: Text, target: Target, before: Pick?, after: Pick? }

// `before` and `after` are the chances that one roll of the chest takes this path.
pub data DropPath { steps: List<Step>, before: Fraction, after: Fraction }

type Search { before: read Loot, after: read Loot, item: Str, is_for_changes: Bool }

// The paths that give the item in either version.
pub fn all(before: Loot, after: Loot, chest: Str, item: Str) -> List<DropPath> {
  Search { before, after, item, is_for_changes: false }.paths_from(chest)
}

// The paths that account for a change in the item's chance. If the chest's rolls have changed,
// that's all of them.
pub fn responsible(before: Loot, after: Loot, chest: Str, item: Str) -> List<DropPath> {
  is_for_changes = before.rolls(chest) == after.rolls(chest)
  Search { before, after, item, is_for_changes }.paths_from(chest)
}

fn Search.paths_from(self, chest: Str) -> List<DropPath> {
  start = DropPath {
    steps: [],
    before: @before.chance_opened(chest),
    after: @after.chance_opened(chest),
  }

  var found = List<DropPath>()
  @extend(start, chest, edit found)
  found
}

// A branch is only followed if something is at stake in it, so none is a dead end.
fn Search.extend(self, path: DropPath, table: Str, edit found: List<DropPath>) {
  var branches = List<(Target, DropPath, F64)>()
  for step in @steps_in(table) {
    longer = path.followed_by(step)
    stake = @stake(longer, step.target)
    if not stake.is_zero() { branches.push((step.target, longer, stake.to_float().abs())) }
  }

  branches.sort_with((a, b) => a.2 > b.2)
  for (target, longer, _) in branches {
    if found.size == max_paths { return }
    match target {
      :item(_) => found.push(longer)
      :table(inner) => @extend(longer, inner, edit found)
    }
  }
}

// How much of the item's chance, or of the change in it, lies beyond the end of a path.
fn Search.stake(self, path: DropPath, end: Target) -> Fraction {
  before = path.before.times(@before.chance_through(end, @item))
  after = path.after.times(@after.chance_through(end, @item))
  if @is_for_changes { after.minus(before) } else { after.plus(before) }
}

// The entries, in either version of a table, that could lead to the item.
fn Search.steps_in(self, table: Str) -> List<Step> {
  inner = Set.of(inner_tables(@before, table) + inner_tables(@after, table))
  var targets: List<Target> = [:item(@item)]
  for name in inner { targets.push(:table(name)) }
  targets.map(target => Step {
    table,
    target,
    before: pick(@before, table, target),
    after: pick(@after, table, target),
  })
}

fn inner_tables(version: Loot, name: Str) -> List<Text> {
  version.tables.get(name)?.inner_tables() else []
}

fn pick(version: Loot, name: Str, target: Target) -> Pick? {
  table = try version.tables.get(name)
  Pick { weight: try table.entries.get(target), total: table.total_weight() }
}

fn DropPath.followed_by(self, step: Step) -> DropPath {
  DropPath {
    steps: @steps + [step],
    before: @before.times(chance_of(step.before)),
    after: @after.times(chance_of(step.after)),
  }
}

fn chance_of(picked: Pick?) -> Fraction {
  picked.map(it => Fraction.of(it.weight, it.total)) else fraction.zero
}

// Such as "Golden Chest → Rare Gear → Flame Sword".
pub fn DropPath.text(self) -> Text {
  ([@steps[0].table] + @steps.map(step => step.target.name())).join(" → ")
}
