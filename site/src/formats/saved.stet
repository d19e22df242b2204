// A review as it's kept in the browser and in the history: what was pasted, and what was decided.
import json { Json }
import ../rules/measure { Measure }
import ../rules/review { Review, Verdict }
import ./builder
import ./notation { Notation, Sources }
import ./plain

pub data SavedLock { chest: Text, item: Text, measure: Measure = :chance, value: Text }

// Only chances could be locked when the first reviews were saved.
pub SavedLock is Json { value as "chance" }

pub data Saved is Json { sources: Sources, verdicts: List<Verdict>, locks: List<SavedLock> }

pub fn Saved.new(sources: Sources, current: Review) -> Saved {
  locks = current.locks.map(it => SavedLock {
    chest: it.chest,
    item: it.item,
    measure: it.measure,
    value: it.value.text(),
  })

  Saved { sources, verdicts: current.verdicts, locks }
}

// Returns none unless both versions are valid.
pub fn begin(sources: Sources) -> Review? {
  :valid(live) = notation.read(sources.live) else return none
  :valid(proposed) = notation.read(sources.proposed) else return none
  Review(live, proposed)
}

// Makes the decisions again, so saved text can't get past any rule. Returns none if that doesn't
// give just what was saved.
pub fn Saved.restore(self) -> Review? {
  var restored = try begin(@sources)
  for verdict in [Verdict.accepted, :rejected] {
    restored.decide(review.positions_in(@verdicts, verdict), verdict) catch _ { return none }
  }

  for lock in @locks {
    // A lock at zero outlasts its item, so reading the tables may not have checked this name.
    if builder.flaw_in(lock.item) is not none { return none }
    restored.lock(lock.chest, lock.item, measure: lock.measure)
  }

  if Saved(@sources, restored) == self { restored } else { none }
}

// A review that can't be restored counts as unreadable, so that storage keeps a copy of it.
pub fn from_text(text: Str) -> Saved? {
  var found = try json.try_decode<Saved>(text)
  found.sources = Sources {
    live: mended(found.sources.live),
    proposed: mended(found.sources.proposed),
  }

  if found.restore() is none { none } else { found }
}

// Older reviews may have stray line breaks, which were read as spaces.
fn mended(pasted: Str) -> Text {
  if Notation.used_in(pasted) == :text { plain.without_stray_breaks(pasted) } else { pasted }
}
