// What's been typed or pasted, which only replaces the tables under review when it's compared.
import json { Json }
import storage
import widgets/dialog
import ./consent
import ./formats/notation { Sources }
import ./looking
import ./rules/review { Objection }
import ./sample
import ./session

// `sources` is none while nothing's been changed, so that the fields follow the review.
data Draft is Json { sources: Sources? = none }

live draft = storage.slot("draft", Draft {}, area: :tab)
pub live typed = @draft.value.sources else session.sources
pub live is_changed = @typed != session.sources
pub live has_only_copy = is_only_copy(@typed.live) or is_only_copy(@typed.proposed)

live live_text = @typed.live
live proposed_text = @typed.proposed
pub live live_reading = notation.read(@live_text)
pub live proposed_reading = notation.read(@proposed_text)
pub live can_compare = @live_reading is :valid(_) and @proposed_reading is :valid(_)

pub fn set(sources: Sources) {
  @draft.set(if sources == session.sources { Draft {} } else { Draft { sources } })
}

// The fields follow the new number, unless they have text that hasn't been compared.
pub fn renumber(position: Size, number: Int) fails Objection {
  was_changed = copy @is_changed
  session.renumber(position, number)
  if not was_changed { set(session.sources) }
}

// Whether the text would be gone for good if its field lost it.
fn is_only_copy(text: Str) -> Bool {
  not (text.is_blank() or session.sources.has(text) or sample.sources.has(text))
}

pub fn may_discard(texts: List<Text>) -> Bool {
  not texts.any(text => is_only_copy(text))
    or await dialog.confirm(
      "Discard the text that hasn't been compared?",
      detail: "This can't be undone.",
      accept: "Discard",
      is_destructive: true,
    )
}

pub action compare() {
  skip if running

  :valid(before) = copy @live_reading else return
  :valid(after) = copy @proposed_reading else return
  sources = copy @typed
  loop {
    seen = copy session.snapshot
    agreed = await consent.ask(copy session.current, before, after) else return

    // Another tab may have decided more while the question was open.
    if session.snapshot != seen { continue }
    session.replace(sources, agreed)
    break
  }

  set(sources)
  looking.go_to(:review)
}
