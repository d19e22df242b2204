// The review that's in progress, and the ways to change it. Each change is saved, and can be
// undone.
import storage
import extra/undo { History }
import ./consent { Agreed }
import ./formats/notation { Sources }
import ./formats/patch
import ./formats/saved { Saved }
import ./rules/companions
import ./rules/edits { Edit }
import ./rules/measure { Measure }
import ./rules/review { Breach, Objection, Refusal, Review, Verdict }
import ./sample

// A verdict that didn't go through on these edits, which are listed by position, and any others
// with which it would.
pub data RefusedVerdict {
  edits: Map<Size, Edit>,
  verdict: Verdict,
  refusal: Refusal,
  companions: List<Size>?,
}

// A number that would have moved locked odds. `wanted` is the edit with that number.
pub data RefusedNumber { position: Size, number: Int, wanted: Edit, breaches: List<Breach> }

pub type Refused = verdict(RefusedVerdict) | number(RefusedNumber)

// A refusal has to show within 20 seconds, and the search's last attempt may run on past this.
const max_search = 6s

data Work { sources: Sources, review: Review }

live slot = storage.slot(
  "review",
  Saved(sample.sources, sample_work().review),
  from_text: saved.from_text,
  area: :unsent,
  on.outside_change: follow_other_tab(),
)

var work = opened(@slot.value)
var history = History<Saved>.new(max_steps: 200)
pub var refused: Refused? = none

pub live sources = @work.sources
pub live current = @work.review
pub live snapshot = Saved(@sources, @current)
pub live can_undo = @history.can_undo()
pub live can_redo = @history.can_redo()

pub live has_save_failed = @slot.has_failed
pub live is_save_damaged = @slot.is_unreadable

pub fn decide(positions: [Size], verdict: Verdict) {
  (before, start) = (copy @snapshot, Clock.monotonic())
  @work.review.decide(positions, verdict) catch refusal {
    found = companions.find(
      @current,
      positions,
      verdict,
      refusal,
      () => Clock.monotonic() - start < max_search,
    )
    asked = Map.of(positions, at => (at, @current.edits[at]))
    @refused = Refused.verdict(RefusedVerdict { edits: asked, verdict, refusal, companions: found })
    return
  }

  record(before)
}

pub fn renumber(position: Size, number: Int) fails Objection {
  if @current.edits[position].number() == number { return }
  (before, was) = (copy @snapshot, copy @current.proposed.tables)
  @work.review.renumber(position, number) catch objected {
    if objected is :refused(:locked(breaches)) {
      wanted = @current.edits[position].with_number(number) else panic("the number is in range")
      @refused = Refused.number(RefusedNumber { position, number, wanted, breaches })
    }

    fail objected
  }

  @work.sources.proposed = patch.renumbered(@sources.proposed, was, @current.proposed.tables)
  record(before)
}

pub fn dismiss_refusal() { @refused = none }

pub fn toggle_lock(chest: Str, item: Str, measure: Measure) {
  before = copy @snapshot
  if @current.is_locked(chest, item, measure) {
    @work.review.unlock(chest, item, measure: measure)
  } else {
    @work.review.lock(chest, item, measure: measure)
  }

  record(before)
}

pub fn replace(pasted: Sources, agreed: Agreed) {
  before = copy @snapshot
  @work = Work { sources: pasted, review: agreed.review }
  record(before)
}

pub fn step_back() {
  var wanted = copy @snapshot
  if @history.undo(edit wanted) { return_to(wanted) }
}

pub fn step_forward() {
  var wanted = copy @snapshot
  if @history.redo(edit wanted) { return_to(wanted) }
}

fn record(before: Saved) {
  @refused = none
  if before == @snapshot { return }
  @history.record(before)
  @slot.set(@snapshot)
}

fn return_to(wanted: Saved) {
  (@work, @refused) = (opened(wanted), none)
  @slot.set(wanted)
}

// The history goes, since an undo would erase the other tab's work.
fn follow_other_tab() {
  (@work, @refused) = (opened(@slot.value), none)
  @history.clear()
}

fn opened(kept: Saved) -> Work {
  Work {
    sources: kept.sources,
    review: kept.restore() else panic("only a review that can be restored is kept"),
  }
}

fn sample_work() -> Work {
  Work {
    sources: sample.sources,
    review: saved.begin(sample.sources) else panic("the sample is valid"),
  }
}
