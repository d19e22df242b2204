// Small views that several others use.
import ../formats/wording
import ../rules/comparison { Effect }
import ../session

pub view EffectBadge(effect: Effect) {
  <span class="effect-badge effect-{effect.name}" title={effect.meaning}>{effect.label}</span>
}

// An edit's number, in the color of its verdict.
pub view EditNumber(position: Size) {
  one = session.current.edits.get(position) else return
  verdict = session.current.verdicts[position]

  <span
    class="edit-number {verdict.name}"
    title="{one.table}: {wording.edit_title(one)} ({verdict.name})"
  >
    "{position + 1}"
  </span>
}
