// Carries a review's decisions over to tables that have been pasted again.
import ./loot { Loot }
import ./review { Lock, Review, Verdict }

pub data Revision { review: Review, lost_verdicts: Int, lost_locks: List<Lock> }

// A verdict stays with an edit that's exactly the same, and a lock stays if its chance is.
pub fn revise(earlier: Review, live: Loot, proposed: Loot) -> Revision {
  // No lock is dropped, or moved to another chance, without being reported.
  claim every lock in earlier.locks { result.review.locks.has(lock) or result.lost_locks.has(lock) }

  var next = Review(live, proposed), lost_verdicts = 0
  for verdict in [Verdict.accepted, :rejected] {
    decided = earlier.positions_of(verdict).map(at => earlier.edits[at])

    // If they no longer make valid tables, they're all left undecided.
    next.decide(decided.filter_map(one => next.edits.find(one)), verdict) catch _ {}
    lost_verdicts += decided.size - next.positions_of(verdict).size
  }

  for lock in earlier.locks {
    if next.chests().has(lock.chest) and lock.holds_in(next.merged) {
      next.lock(lock.chest, lock.item)
    }
  }

  lost_locks = earlier.locks.filter(lock => not next.locks.has(lock))
  Revision { review: next, lost_verdicts, lost_locks }
}
