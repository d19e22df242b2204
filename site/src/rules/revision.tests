import ../formats/figures { Style }
import ../formats/wording
import ./helpers { Few, Stroke, loot_of, sketch }
import ./measure { Measure }
import ./tables { Target }

const live_tables = "Box: 1 Egg, 1 @Gear; Gear: 1 Hat, 1 Boot"

// The sword is accepted, the change to the boot is rejected, and the egg and the hat are locked.
fn under_way() -> Review {
  var made =
    Review(loot_of(live_tables), loot_of("Box: 1 Egg, 1 @Gear; Gear: 1 Hat, 2 Boot, 1 Sword"))
  made.decide([0], :rejected)
  made.decide([1], :accepted)
  made.lock("Box", "Egg")
  made.lock("Box", "Hat")
  made
}

test "verdicts follow their edits to new positions" {
  revised = revise(
    under_way(),
    loot_of(live_tables),
    loot_of("Box: 5 Egg, 1 @Gear; Gear: 1 Hat, 2 Boot, 1 Sword"),
  )
  expect revised.review.verdicts == [:undecided, :rejected, :accepted]
  expect revised.review.locks == under_way().locks
  expect revised.lost_verdicts == 0 and revised.lost_locks.is_empty()
}

test "an edit that has changed loses its verdict, and the lock that relied on it" {
  revised = revise(
    under_way(),
    loot_of(live_tables),
    loot_of("Box: 1 Egg, 1 @Gear; Gear: 1 Hat, 2 Boot, 9 Sword"),
  )
  expect revised.review.verdicts == [:rejected, :undecided]
  expect revised.review.locks.map(lock => lock.item) == ["Egg"]
  expect revised.lost_verdicts == 1 and revised.lost_locks.map(lock => lock.item) == ["Hat"]
}

test "a lock at zero is reported as lost if its chest has gone" {
  var earlier = Review(loot_of("Box: 1 Coin"), loot_of("Box: 1 Coin, 1 Sword"))
  earlier.lock("Box", "Sword")
  revised = revise(earlier, loot_of("Crate: 1 Coin"), loot_of("Crate: 1 Coin, 1 Sword"))
  expect revised.review.locks.is_empty() and revised.lost_locks == earlier.locks
}

test "a locked average is kept or lost by itself" {
  var earlier = Review(loot_of("Box: always 1 Key, 1 Coin"), loot_of("Box: 1 Coin"))
  for item in ["Key", "Coin"] {
    earlier.lock("Box", item)
    earlier.lock("Box", item, measure: :average)
  }

  revised = revise(earlier, loot_of("Box: always 2 Key, 1 Coin"), loot_of("Box: 1 Coin"))
  expect revised.lost_locks == [earlier.locks[1]] and revised.review.locks.size == 3
  expect wording.losses(revised)
    == "This would lose the lock on the average of Key in Box. "
      + "In Box, the average of Key would go from 1 to 2 (+100%)."
}

// Accepts every edit and locks the egg, and then pastes another proposal.
fn after_pasting(live: Str, first: Str, second: Str) -> Revision {
  var earlier = Review(loot_of(live), loot_of(first))
  earlier.decide(earlier.positions_of(:undecided), :accepted)
  earlier.lock("Box", "Egg")
  revise(earlier, loot_of(live), loot_of(second))
}

test "an always line leads to the item, and an entry that's switched off doesn't" {
  box = "Box: always 1 @A, 1 Coin, 0 @B"
  revised = after_pasting(
    "{box}; A: 1 Egg, 1 Hat; B: 1 Egg",
    "{box}; A: 2 Egg, 2 Hat; B: 2 Egg",
    "{box}; A: 2 Egg, 3 Hat; B: 2 Egg",
  )
  expect revised.review.verdicts == [:undecided, :undecided, :accepted]
  expect revised.lost_verdicts == 2 and revised.lost_locks.is_empty()
}

test "the verdicts stay if taking them back would leave a missing table" {
  revised =
    after_pasting("Box: 1 Egg, 1 @Old; Old: 1 Hat", "Box: 2 Egg, 2 Coin", "Box: 3 Egg, 2 Coin")
  expect revised.review.verdicts == [:undecided, :accepted, :accepted, :accepted]
  expect revised.lost_verdicts == 1 and revised.lost_locks.size == 1
}

// The tables on each path that a player can take from the target to the item, if there's any.
fn crossed(version: Loot, from: Target, item: Str) -> List<Text>? {
  :table(name) = from else return if from == :item(item) { some([]) } else { none }
  entries = version.tables[name].entries
  ways = entries.keys().filter(it => entries[it] > 0).filter_map(it => crossed(version, it, item))
  if ways.is_empty() { none } else { [name] + ways.flat_map(it => it) }
}

fn is_on_path(version: Loot, lock: Lock, name: Str) -> Bool {
  if version.rolls(lock.chest) == 0 { return false }
  starts = [Target.table(lock.chest)] + version.tables[lock.chest].always.keys()
  starts.any(start => crossed(version, start, lock.item)?.has(name) else false)
}

fn merged_by(live: Loot, accepted: [Edit]) -> Loot? {
  Loot(edits.applied(live.tables, accepted)) catch _ { return none }
}

// The edits that should stay accepted, worked out from a list of every path.
fn still_accepted(earlier: Review, live: Loot, proposed: Loot) -> List<Edit> {
  given = earlier.positions_of(:accepted).map(at => earlier.edits[at])
  same = edits.between(live.tables, proposed.tables).filter(one => given.has(one))
  merged = merged_by(live, same) else return []
  moved = earlier.locks.filter(lock => not lock.holds_in(merged))
  fewer = same.filter(
    one => not moved.any(
      lock => one.table == lock.chest
        or is_on_path(live, lock, one.table)
        or is_on_path(proposed, lock, one.table)
    )
  )
  spared = merged_by(live, fewer) else return same
  is_enough = earlier.locks.all(
    lock => lock.holds_in(spared) and live.rolls(lock.chest) + proposed.rolls(lock.chest) > 0
  )
  if is_enough { fewer } else { same }
}

data Wish { chest: Few, item: Few, measure: Measure }

// Every table is in play. In one, two edits cancel out, so that a revision often upsets a lock.
fn revised_at_random(
  start: [Stroke],
  proposal: [Stroke],
  paired: Few,
  wishes: [Wish],
  revision: [Stroke],
  is_live_revised: Bool,
) -> (Review, Revision) {
  live: List<Stroke> = [:link(0, 1, 1), :link(0, 2, 1), :link(2, 3, 1)]
    + start
    + [:item(paired, 0, 1), :item(paired, 1, 3), :item(paired, 2, 1)]
  proposed = live + proposal + [:item(paired, 1, 1), :item(paired, 2, 3)]
  var earlier = Review(Loot(sketch(live)), Loot(sketch(proposed)))
  earlier.decide(earlier.positions_of(:undecided), :accepted)
  earlier.lock("T0", "I0")
  for wish in wishes {
    earlier.lock("T{wish.chest}", "I{wish.item}", measure: wish.measure)
  }

  next_live = Loot(sketch(if is_live_revised { live + revision } else { live }))
  next_proposed = Loot(sketch(proposed + [:item(paired, 2, 4)] + revision))
  (earlier, revise(earlier, next_live, next_proposed))
}

type Some<T> = List<T> where it.size <= 2

test "just the verdicts on a moved lock's paths give way, and only if that keeps every lock" (
  start: List<Stroke>,
  proposal: Some<Stroke>,
  paired: Few,
  wishes: Some<Wish>,
  revision: Some<Stroke>,
  is_live_revised: Bool,
) {
  (earlier, revised) = revised_at_random(start, proposal, paired, wishes, revision, is_live_revised)
  next = revised.review
  accepted = next.positions_of(:accepted).map(at => next.edits[at])
  expect accepted == still_accepted(earlier, next.live, next.proposed)
  expect revised.lost_verdicts == earlier.edits.size - accepted.size

  // Whichever it is, no locked odds move without both figures being in the question.
  question = wording.losses(revised) else ""
  for lock in earlier.locks {
    now = lock.measure.of(next.merged, lock.chest, lock.item)
    expect next.locks.has(lock) == (now == lock.value and next.chests().has(lock.chest))
    if now == lock.value { continue }
    (from, to) =
      (Style.rounded.write(lock.measure, lock.value), Style.rounded.write(lock.measure, now))
    expect question.contains(
      "In {lock.chest}, {wording.locked(lock.item, lock.measure)} would go from {from} to {to}"
    )
  }
}
