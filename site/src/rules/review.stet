// A review in progress: which edits are accepted, which odds are locked, and the merged tables.
import json { Json }
import ./changed_rolls { ChangedRoll }
import ./edits { Edit }
import ./faults { Fault }
import ./fraction { Fraction }
import ./loot { Loot }
import ./measure { Measure }
import ./tables { Aspect, Tables, setting_in, settings_are_everything }

pub type Verdict = undecided | accepted | rejected
pub Verdict is Json

pub data Lock { chest: Text, item: Text, measure: Measure, value: Fraction }

// A lock that a decision would break, with the chance or average that it would have left.
pub data Breach { lock: Lock, value: Fraction, rolls: List<ChangedRoll> }

pub fn Breach.tables_crossed(self) -> List<Text> {
  [@lock.chest] + @rolls.flat_map(roll => roll.tables_crossed())
}

// The lock is really broken, and the breach has the new value and the rolls responsible, of which
// there's at least one.
spec fn Breach.is_true_of(self, before: Loot, after: Loot) -> Bool {
  opaque

  not @lock.is_kept_in(after)
    and @lock.measure.is_of(after, @lock.chest, @lock.item, @value)
    and not @rolls.is_empty()
    and changed_rolls.are_changed_rolls(@rolls, before, after, @lock.chest, @lock.item)
}

pub type Refusal = invalid(Fault) | locked(List<Breach>)

// Why an edit can't have another number. An accepted edit's can also be refused as a verdict is.
pub type Objection = out_of_range | live_number | invalid_proposal(Fault) | refused(Refusal)

pub type Review {
  pub readonly live: Loot,
  pub readonly proposed: Loot,
  pub readonly edits: List<Edit>,
  pub readonly verdicts: List<Verdict>,
  pub readonly merged: Loot,
  pub readonly locks: List<Lock>,
}
  claim edits.are_between(@edits, @live.tables, @proposed.tables)
  claim @verdicts.size == @edits.size
  // The merged tables are the live ones with just the accepted edits made.
  claim is_merge(@merged.tables, @live.tables, @proposed.tables, @edits, @verdicts)
  // Players never find that a locked item has become more or less likely, or plentiful: each locked
  // chance and average is exactly what it was when it was locked, and only `unlock` removes one.
  claim every lock in @locks { lock.holds_in(@merged) and lock.is_kept_in(@merged) }
  claim every method except [unlock] {
    every lock in old @locks { @locks.has(lock) }
  }
  claim every method except [decide] { @verdicts == old @verdicts }
  claim every method { identical(@live, old @live) }
  claim every method except [renumber] {
    identical((@proposed, @edits), (old @proposed, old @edits))
  }

// Whatever an accepted edit covers is as it's proposed, and all the rest is as it's live.
pub spec fn is_merge(
  merged: Tables,
  live: Tables,
  proposed: Tables,
  all: [Edit],
  verdicts: [Verdict],
) -> Bool {
  every name: Text {
    every aspect: Aspect {
      is_accepted = any at, one in all {
        verdicts.get(at) == :accepted and one.covers(name, aspect)
      }

      setting_in(merged, name, aspect)
        == if is_accepted {
          setting_in(proposed, name, aspect)
        } else {
          setting_in(live, name, aspect)
        }
    }
  }
}

pub proof fn accepting_all_gives_the_proposal(review: Review) {
  require every verdict in review.verdicts { verdict == :accepted }

  claim review.merged.tables == review.proposed.tables

  settings_are_everything(review.merged.tables, review.proposed.tables)
}

// An edit that wasn't accepted never reaches the players, not even by way of another edit.
pub proof fn each_edit_follows_its_verdict(
  merged: Tables,
  live: Tables,
  proposed: Tables,
  all: [Edit],
  verdicts: [Verdict],
  position: Size,
) {
  require edits.are_between(all, live, proposed) and is_merge(merged, live, proposed, all, verdicts)
  require position < all.size

  spec one = all[position]
  spec source = if verdicts.get(position) == :accepted { proposed } else { live }
  claim every aspect: Aspect {
    if one.change.covers(aspect) {
      setting_in(merged, one.table, aspect) == setting_in(source, one.table, aspect)
    }
  }
}

pub spec fn Lock.is_kept_in(self, version: Loot) -> Bool {
  @measure.is_of(version, @chest, @item, @value)
}

pub fn Lock.holds_in(self, version: Loot) -> Bool {
  claim result == @is_kept_in(version)

  @measure.of(version, @chest, @item) == @value
}

fn Lock.is_on(self, chest: Str, item: Str, measure: Measure) -> Bool {
  @chest == chest and @item == item and @measure == measure
}

fn accepted(all: [Edit], verdicts: [Verdict]) -> List<Edit> {
  claim every at, one in all {
    if verdicts.get(at) == :accepted { result.has(one) }
  }

  claim every one in result {
    any at, other in all { other == one and verdicts.get(at) == :accepted }
  }

  var chosen = List<Edit>()
  for at, one in all {
    if verdicts.get(at) == :accepted { chosen.push(one) }
  }

  chosen
}

pub fn Review.new(live: Loot, proposed: Loot) -> Review {
  claim identical(result.live, live) and identical(result.proposed, proposed)
  claim result.locks.is_empty() and every verdict in result.verdicts { verdict == :undecided }

  found = edits.between(live.tables, proposed.tables)
  verdicts = List.filled(found.size, Verdict.undecided)
  Review { live, proposed, edits: found, verdicts, merged: live, locks: [] }
}

// Gives one verdict to the edits at these positions, either to all of them or to none.
pub fn Review.decide(edit self, positions: [Size], verdict: Verdict) fails Refusal {
  claim if fails { identical(self, old self) }
  claim @locks == old @locks
  claim if succeeds {
    every at, was in old @verdicts {
      @verdicts[at] == if positions.has(at) { verdict } else { was }
    }
  }

  // Its tables are only called invalid if they're unsound, and then the fault is a real one.
  claim if (old self).tables_with((old self).verdicts_after(positions, verdict)) returns wanted {
    (fails :invalid(_)) == (not faults.is_sound(wanted, faults.max_nesting))
      and if fails :invalid(fault) { fault.is_true_of(wanted, faults.max_nesting) }
  }

  // A decision goes through if it leaves valid tables that keep every lock.
  claim if (old self).merge((old self).verdicts_after(positions, verdict)) returns wanted {
    succeeds == every lock in @locks { lock.is_kept_in(wanted) }
  }

  // A refusal over locks reports just those that would break, and is right about each.
  claim if (old self).merge((old self).verdicts_after(positions, verdict)) returns wanted {
    if fails :locked(broken) { are_breaches(broken, @locks, @merged, wanted) }
  }

  verdicts = @verdicts_after(positions, verdict)
  merged = @merge(verdicts) catch fault { fail Refusal.invalid(fault) }
  edited = positions.filter_map(at => @edits.get(at)?.table)
  broken = breaches(@locks, @merged, merged, Set.of(edited).keys())
  if not broken.is_empty() { fail Refusal.locked(broken) }
  (@verdicts, @merged) = (verdicts, merged)
}

// Whether `decide` would go through. This is far quicker than a refusal, since it traces nothing.
pub fn Review.allows(self, positions: [Size], verdict: Verdict) -> Bool {
  merged = @merge(@verdicts_after(positions, verdict)) catch _ { return false }
  @locks.all(lock => lock.holds_in(merged))
}

// Puts another number in the proposal, in place of the one that the edit at this position gives.
pub fn Review.renumber(edit self, position: Size, number: Int) fails Objection {
  require position < @edits.size

  claim if fails { identical(self, old self) }
  claim @verdicts == old @verdicts and @locks == old @locks

  // The edit keeps its place, and the proposal differs by just that number.
  claim if succeeds {
    @edits.size == old @edits.size and every at, was in old @edits {
      some(@edits[at]) == if at == position { was.with_number(number) } else { some(was) }
    }
  }

  claim if succeeds {
    every name: Text {
      every aspect: Aspect {
        setting_in(@proposed.tables, name, aspect)
          == if (old @edits)[position].covers(name, aspect) {
            some(number)
          } else {
            setting_in(old @proposed.tables, name, aspect)
          }
      }
    }
  }

  // Players never get a number that wasn't accepted, and a lock can't be got past by accepting a
  // harmless number and then changing it.
  claim @verdicts[position] == :accepted or identical(@merged, old @merged)
  claim every lock in old @locks {
    lock.measure.of(@merged, lock.chest, lock.item)
      == lock.measure.of(old @merged, lock.chest, lock.item)
  }

  // It goes through exactly when it's in range and isn't the live number, the proposal is still
  // sound, and any merge of it is sound and keeps every lock. The reason that's given is true.
  spec asked = (old @edits)[position].with_number(number)
  claim (fails :out_of_range) == (asked is none)
  claim if asked is some(one) {
    (fails :live_number) == (setting_in(@live.tables, one.table, one.change.subject()) == number)
  }

  claim if asked is some(one) and not (fails :live_number) {
    if edits.applied(old @proposed.tables, [one]) returns wanted {
      (fails :invalid_proposal(_)) == (not faults.is_sound(wanted, faults.max_nesting))
        and if fails :invalid_proposal(fault) { fault.is_true_of(wanted, faults.max_nesting) }
    }
  }

  claim if fails :refused(_) { @verdicts[position] == :accepted }
  claim if asked is some(one)
      and @verdicts[position] == :accepted
      and (succeeds or fails :refused(_)) {
    if edits.applied(old @merged.tables, [one]) returns tables {
      (fails :refused(:invalid(_))) == (not faults.is_sound(tables, faults.max_nesting))
        and (if fails :refused(:invalid(fault)) { fault.is_true_of(tables, faults.max_nesting) })
        and if Loot(tables) returns wanted {
          succeeds == (every lock in @locks { lock.is_kept_in(wanted) })
            and if fails :refused(:locked(broken)) { are_breaches(broken, @locks, @merged, wanted) }
        }
    }
  }

  changed = @edits[position].with_number(number) else fail Objection.out_of_range
  if changed.live_number() == number { fail Objection.live_number }
  proposed = Loot(edits.applied(@proposed.tables, [changed])) catch fault {
    fail Objection.invalid_proposal(fault)
  }

  if @verdicts[position] == :accepted {
    merged = Loot(edits.applied(@merged.tables, [changed])) catch fault {
      fail Objection.refused(:invalid(fault))
    }

    broken = breaches(@locks, @merged, merged, [changed.table])
    if not broken.is_empty() { fail Objection.refused(:locked(broken)) }
    @merged = merged
  }

  (@proposed, @edits[position]) = (proposed, changed)
  proof edits.renumbered_are_between(
    old @edits,
    @edits,
    position,
    number,
    @live.tables,
    old @proposed.tables,
    @proposed.tables,
  )
}

fn Review.verdicts_after(self, positions: [Size], verdict: Verdict) -> List<Verdict> {
  claim result.size == @verdicts.size
  claim every at, was in @verdicts {
    result[at] == if positions.has(at) { verdict } else { was }
  }

  List.filled_by(@verdicts.size, at => if positions.has(at) { verdict } else { @verdicts[at] })
}

fn Review.merge(self, verdicts: [Verdict]) -> Loot fails Fault { Loot(@tables_with(verdicts)) }

fn Review.tables_with(self, verdicts: [Verdict]) -> Tables {
  claim is_merge(result, @live.tables, @proposed.tables, @edits, verdicts)

  edits.applied(@live.tables, accepted(@edits, verdicts))
}

spec fn are_breaches(broken: [Breach], locks: [Lock], before: Loot, after: Loot) -> Bool {
  broken.map(breach => breach.lock) == locks.filter(lock => not lock.is_kept_in(after))
    and every breach in broken { breach.is_true_of(before, after) }
}

fn breaches(locks: [Lock], before: Loot, after: Loot, edited: [Text]) -> List<Breach> {
  proved require every lock in locks { lock.is_kept_in(before) }

  // A lock only gets in the way of a decision that would really change its odds.
  claim are_breaches(result, locks, before, after)

  // That isn't enough for the claims that call `holds_in` or `Measure.of`. Those are code, which
  // could panic, and only this tells the prover that they return for the tables in `after`.
  claim result.is_empty() == every lock in locks { lock.holds_in(after) }

  var found = List<Breach>()
  for lock in locks {
    if lock.holds_in(after) { continue }
    proof measure.same_odds_are_same_value(lock.measure, before, after, lock.chest, lock.item)
    found.push(Breach {
      lock,
      value: lock.measure.of(after, lock.chest, lock.item),
      rolls: changed_rolls.find(before, after, lock.chest, lock.item, edited),
    })
  }

  found
}

pub fn Review.is_locked(self, chest: Str, item: Str, measure: Measure) -> Bool {
  claim result == any lock in @locks {
    lock.chest == chest and lock.item == item and lock.measure == measure
  }

  @locks.any(lock => lock.is_on(chest, item, measure))
}

// Holds an item at the chance or the average that it has in the merged tables now, even if that's
// zero.
pub fn Review.lock(edit self, chest: Str, item: Str, measure: Measure = :chance) {
  claim @is_locked(chest, item, measure) and identical(@merged, old @merged)
  claim every lock in @locks {
    (old @locks).has(lock)
      or (lock.chest == chest and lock.item == item and lock.measure == measure)
  }

  if @is_locked(chest, item, measure) { return }
  @locks.push(Lock { chest, item, measure, value: measure.of(@merged, chest, item) })
}

pub fn Review.unlock(edit self, chest: Str, item: Str, measure: Measure = :chance) {
  claim @locks == (old @locks).filter(
    lock => not (lock.chest == chest and lock.item == item and lock.measure == measure)
  )

  @locks.retain(lock => not lock.is_on(chest, item, measure))
}

// The positions of the edits that have this verdict.
pub fn Review.positions_of(self, verdict: Verdict) -> List<Size> {
  positions_in(@verdicts, verdict)
}

pub fn positions_in(verdicts: [Verdict], verdict: Verdict) -> List<Size> {
  claim every at in result { verdicts.get(at) == verdict }

  var found = List<Size>()
  for at, given in verdicts {
    if given == verdict { found.push(at) }
  }

  found
}

// The chests of either version.
pub fn Review.chests(self) -> List<Text> {
  @live.chests() + @proposed.chests().filter(chest => @live.rolls(chest) == 0)
}
