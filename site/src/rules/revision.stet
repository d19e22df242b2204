// Carries a review's decisions over to tables that have been pasted again.
import ./edits { Edit }
import ./loot { Loot }
import ./review { Lock, Review, Verdict }

pub data Revision { review: Review, lost_verdicts: Int, lost_locks: List<Lock> }

spec fn has_only_verdicts_of(next: Review, earlier: Review) -> Bool {
  every at, verdict in next.verdicts {
    verdict == :undecided or was_given(earlier, next.edits[at], verdict)
  }
}

spec fn was_given(earlier: Review, one: Edit, verdict: Verdict) -> Bool {
  any was, other in earlier.edits { other == one and earlier.verdicts[was] == verdict }
}

// A verdict stays with an edit that's exactly the same, and a lock stays if its value is.
pub fn revise(earlier: Review, live: Loot, proposed: Loot) -> Revision {
  // No lock is dropped, or moved to another value, without being reported.
  claim every lock in earlier.locks { result.review.locks.has(lock) or result.lost_locks.has(lock) }

  // The new review is of what was pasted, and has no verdict that the reviewer didn't give.
  claim identical(result.review.live, live) and identical(result.review.proposed, proposed)
  claim has_only_verdicts_of(result.review, earlier)

  var next = Review(live, proposed), lost_verdicts = 0
  for verdict in [Verdict.accepted, :rejected] {
    // If they no longer make valid tables, they're all left undecided.
    next.decide(new_positions(earlier, verdict, next.edits), verdict) catch _ {}
    lost_verdicts += earlier.positions_of(verdict).size - next.positions_of(verdict).size
  }

  for lock in earlier.locks {
    if next.chests().has(lock.chest) and lock.holds_in(next.merged) {
      next.lock(lock.chest, lock.item, measure: lock.measure)
    }
  }

  lost_locks = earlier.locks.filter(lock => not next.locks.has(lock))
  Revision { review: next, lost_verdicts, lost_locks }
}

// Where the edits that had this verdict are now, if they're still proposed.
fn new_positions(earlier: Review, verdict: Verdict, now: [Edit]) -> List<Size> {
  claim every at in result { at < now.size and was_given(earlier, now[at], verdict) }

  var found = List<Size>()
  for was, one in earlier.edits {
    if earlier.verdicts[was] == verdict and now.find(one) is some(at) { found.push(at) }
  }

  found
}
