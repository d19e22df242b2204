// Sets a chest's live and proposed odds side by side.
import ./blame { Blame, Share }
import ./edits { Edit }
import ./fraction { Fraction }
import ./loot { Loot }
import ./tables { Target }

// These are in the order in which they deserve a reviewer's attention.
pub table Effect | label: Str    | meaning: Str {
  backfired      | "Backfired"   | "It was edited to go one way, but other edits took it the other."
  side_effect    | "Side effect" | "Nobody edited it in this chest, but its chance changed."
  edited         | "Edited"      | "It was edited in one of this chest's tables."
  unchanged      | "Unchanged"   | "Its chance is exactly the same in both versions."
}

// `live` and `proposed` are chances per chest, and the shares add up to their difference.
pub data Shift {
  item: Text,
  live: Fraction,
  proposed: Fraction,
  effect: Effect,
  shares: List<Share>,
}

pub fn Shift.amount(self) -> Fraction { @proposed.minus(@live) }

// Covers every item that any mix of the two versions could put in the chest, so that a partial
// merge can't hold one that isn't listed.
pub fn compare(live: Loot, proposed: Loot, all: [Edit], chest: Str) -> List<Shift> {
  traced = Blame(live, proposed, all, chest)
  reached = Set.of(live.reach(chest).keys() + proposed.reach(chest).keys())
  nearby = all.filter(one => reached.has(one.table))
  listed_items(live, proposed, chest).map(item => {
    (was, now) = (live.chance_per_chest(chest, item), proposed.chance_per_chest(chest, item))
    shares = traced.shares(item)
    own_shares = shares.filter(share => all[share.position].names(item))
    intended = fraction.sum(own_shares.map(share => share.amount))
    effect = effect_of(now.minus(was), intended, nearby.any(one => one.names(item)))
    Shift { item, live: was, proposed: now, effect, shares }
  })
}

fn effect_of(actual: Fraction, intended: Fraction, is_edited: Bool) -> Effect {
  if actual.is_zero() { return :unchanged }
  if not is_edited { return :side_effect }
  if intended.sign() == -actual.sign() { :backfired } else { :edited }
}

fn listed_items(live: Loot, proposed: Loot, chest: Str) -> List<Text> {
  var items = List<Text>(), seen = Set<Target>(), waiting: List<Text> = [chest]
  while waiting.pop() is some(name) {
    for target in targets_in(live, name) + targets_in(proposed, name) {
      if seen.has(target) { continue }
      seen.add(target)
      match target {
        :item(item) => items.push(item)
        :table(inner) => waiting.push(inner)
      }
    }
  }

  items
}

fn targets_in(version: Loot, table: Str) -> List<Target> {
  version.tables.get(table)?.entries.keys() else []
}

// For each edit, the items that it has a share in moving without their being edited.
pub fn victims(shifts: [Shift]) -> Map<Size, List<Text>> {
  var found = Map<Size, List<Text>>()
  for shift in shifts {
    if shift.effect != :side_effect { continue }
    for share in shift.shares {
      edit items = found.get_or_insert(share.position, [])
      if not items.has(shift.item) { items.push(shift.item) }
    }
  }

  found
}
