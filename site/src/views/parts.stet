// Small views that several others use.
import ../formats/wording
import ../rules/comparison { Effect }
import ../rules/edits { Edit }
import ../session

pub view EffectBadge(effect: Effect) {
  <span class="effect-badge effect-{effect.name}" data-tip={effect.meaning}>{effect.label}</span>
}

// An edit's number, in the color of its verdict.
pub view EditNumber(position: Size) {
  one = session.current.edits.get(position) else return
  verdict = session.current.verdicts[position]

  <span class="edit-number {verdict.name}" data-tip="{wording.edit_in_table(one)} ({verdict.name})">
    "{position + 1}"
  </span>
}

// One of the review's edits, as an item of a list.
pub view EditLine(position: Size, children: view()) {
  one = session.current.edits.get(position) else return

  <GivenEditLine position={position} one={one}>children()</GivenEditLine>
}

// The same, for an edit that needn't be as the review has it.
pub view GivenEditLine(position: Size, one: Edit, children: view()) {
  <li class="edit-line">
    <EditNumber position={position}/>
    <span class="words">{wording.edit_in_table(one)}</span>
    children()
  </li>
}

// A bar that goes left or right of a center line, for a size from -1 to 1.
pub view Gauge(size: F64) {
  <span class="gauge" aria-hidden="true">
    <span class.falls={size < 0.0} style.width="{(size.abs() * 50.0).round()}%"></span>
  </span>
}
