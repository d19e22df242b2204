// Asks the reviewer about what pasting again would lose.
import widgets/dialog
import ./formats/wording
import ./rules/loot { Loot }
import ./rules/review { Review }
import ./rules/revision

// Only one of these can replace the review, and only `ask` makes one.
pub type Agreed { pub readonly review: Review }

// Returns none if the reviewer would rather keep what they have.
pub fn ask(current: Review, live: Loot, proposed: Loot) -> Agreed? {
  // It's a revision, and one that loses a lock needs the reviewer's yes.
  claim if result is some(agreed) {
    any revision.revise(_, _, _) returned made {
      identical(made.review, agreed.review)
        and (made.lost_locks.is_empty() or dialog.confirm returned true)
    }
  }

  revised = revision.revise(current, live, proposed)
  if wording.losses(revised) is some(losses) and not await agrees_to(losses) { return none }
  Agreed { review: revised.review }
}

fn agrees_to(losses: Str) -> Bool {
  await dialog.confirm(
    "Replace the tables under review?",
    detail: losses,
    accept: "Replace",
    is_destructive: true,
  )
}
