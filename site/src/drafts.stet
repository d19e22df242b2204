// What's been typed or pasted, which only replaces the tables under review when it's compared.
import widgets/dialog
import ./formats/notation { Sources }
import ./formats/wording
import ./looking
import ./rules/revision
import ./session

pub var typed = session.sources
pub live is_changed = @typed != session.sources

live live_text = @typed.live
live proposed_text = @typed.proposed
pub live live_reading = notation.read(@live_text)
pub live proposed_reading = notation.read(@proposed_text)
pub live can_compare = @live_reading is :valid(_) and @proposed_reading is :valid(_)

pub fn set(sources: Sources) { @typed = sources }

pub action compare() {
  skip if running

  :valid(before) = copy @live_reading else return
  :valid(after) = copy @proposed_reading else return
  sources = copy @typed
  revised = revision.revise(session.current, before, after)
  if wording.losses(revised) is some(losses) {
    if not await dialog.confirm(
      "Replace the tables under review?",
      detail: losses,
      accept: "Replace",
      is_destructive: true,
    ) {
      return
    }
  }

  session.replace(sources, revised.review)
  looking.go_to(:review)
}
