// Carries a review's decisions over to tables that have been pasted again.
import ./edits { Edit }
import ./loot { Loot }
import ./reach
import ./review { Lock, Review, Verdict }

pub data Revision { review: Review, lost_verdicts: Int, lost_locks: List<Lock> }

spec fn has_only_verdicts_of(next: Review, earlier: Review) -> Bool {
  every at, verdict in next.verdicts {
    verdict == :undecided or was_given(earlier, next.edits[at], verdict)
  }
}

spec fn was_given(earlier: Review, one: Edit, verdict: Verdict) -> Bool {
  any was, other in earlier.edits { other == one and earlier.verdicts[was] == verdict }
}

// A verdict stays with an edit that's exactly the same, unless taking it back helps to keep every
// lock. A lock stays if its value is the same.
pub fn revise(earlier: Review, live: Loot, proposed: Loot) -> Revision {
  // No lock is dropped, or moved to another value, without being reported.
  claim every lock in earlier.locks { result.review.locks.has(lock) or result.lost_locks.has(lock) }

  // The new review is of what was pasted, and has no verdict that the reviewer didn't give.
  claim identical(result.review.live, live) and identical(result.review.proposed, proposed)
  claim has_only_verdicts_of(result.review, earlier)

  var next = Review(live, proposed)
  for verdict in [Verdict.accepted, :rejected] {
    // If they no longer make valid tables, they're all left undecided.
    next.decide(new_positions(earlier, verdict, next.edits), verdict) catch _ {}
  }

  if sparing(earlier.locks, next) is some(spared) { next = spared }
  for lock in earlier.locks {
    if can_keep(next, lock) { next.lock(lock.chest, lock.item, measure: lock.measure) }
  }

  lost_verdicts = verdicts_given(earlier) - verdicts_given(next)
  lost_locks = earlier.locks.filter(lock => not next.locks.has(lock))
  Revision { review: next, lost_verdicts, lost_locks }
}

fn verdicts_given(current: Review) -> Int { current.verdicts.count(it => it != :undecided) }

fn can_keep(next: Review, lock: Lock) -> Bool {
  next.chests().has(lock.chest) and lock.holds_in(next.merged)
}

// Takes back the accepted edits on the way to each lock that would move. Returns none if no lock
// would, or if that doesn't leave valid tables that keep them all.
fn sparing(locks: [Lock], next: Review) -> Review? {
  claim if result is some(spared) {
    identical((spared.live, spared.proposed, spared.edits), (next.live, next.proposed, next.edits))
      and (every at, verdict in spared.verdicts {
        verdict == next.verdicts[at] or (verdict == :undecided and next.verdicts[at] == :accepted)
      })
      and every lock in locks { lock.is_kept_in(spared.merged) }
  }

  moved = locks.filter(lock => not lock.holds_in(next.merged))
  if moved.is_empty() { return none }
  crossed = Set.of(
    moved.flat_map(
      lock => [lock.chest]
        + reach.tables_toward(next.live, lock.chest, lock.item)
        + reach.tables_toward(next.proposed, lock.chest, lock.item)
    )
  )
  var spared = copy next
  taken_back = next.positions_of(:accepted).filter(at => crossed.has(next.edits[at].table))
  spared.decide(taken_back, :undecided) catch _ { return none }
  if locks.all(lock => can_keep(spared, lock)) { spared } else { none }
}

// Where the edits that had this verdict are now, if they're still proposed.
fn new_positions(earlier: Review, verdict: Verdict, now: [Edit]) -> List<Size> {
  claim every at in result { at < now.size and was_given(earlier, now[at], verdict) }

  var found = List<Size>()
  for was, one in earlier.edits {
    if earlier.verdicts[was] == verdict and now.find(one) is some(at) { found.push(at) }
  }

  found
}
