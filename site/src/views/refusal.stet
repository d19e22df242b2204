// Explains why a decision was refused.
import icons { Icon }
import widgets/dialog
import ../actions
import ../formats/figures { Style, change, rounded_as, signed }
import ../formats/wording
import ../rules/changed_rolls { ChangedRoll }
import ../rules/paths { max_paths }
import ../rules/review { Breach }
import ../session { Refused }
import ./parts { EditLine }
import ./path_list { PathList }

pub view RefusalDialog(refused: Refused) {
  <dialog.Dialog class="refusal" aria-label="Refused" on.close={session.dismiss_refusal()}>
    // A dialog opens scrolled to whatever has the focus.
    <h2 tabindex="-1" autofocus>
      <Icon name={icons.shield_alert}/>
      if refused.renumbered?.number() is some(number) {
        "You can't change the number in {wording.edit_numbers(refused.positions)} to {number}"
      } else {
        "You can't {wording.verb(refused.verdict).lower_ascii()} {wording.edit_numbers(refused.positions)}"
      }
    </h2>
    match refused.refusal {
      :invalid(fault) => <p>"The merged tables wouldn't work. " <strong>{fault.text()}</strong></p>
      :locked(breaches) => for at, breach in breaches key at {
        <BreachReport breach={breach} refused={refused}/>
      }
    }
    if refused.companions is some(others) { <WayOut others={others}/> }
    <footer class="row">
      <button on.click={session.dismiss_refusal()}>"Close"</button>
      if refused.companions is some(others) {
        all = (copy refused.positions + copy others).sorted()
        <button class="primary" on.click={actions.perform(:decide(all, refused.verdict))}>
          "{wording.verb(refused.verdict)} {wording.edit_numbers(all)} together"
        </button>
      }
    </footer>
  </dialog.Dialog>
}

view WayOut(others: List<Size>) {
  <div class="way-out">
    <strong>"It goes through together with {wording.edit_numbers(others)}."</strong>
    <ul>
      for position in others { <EditLine position={position}/> }
    </ul>
  </div>
}

view BreachReport(breach: Breach, refused: Refused) {
  lock = breach.lock

  <div class="breach">
    <p>
      <strong>{lock.item}</strong>
      " is locked at {Style.percent.locked(lock.measure, lock.value)} in {lock.chest}, and would go to "
      "{rounded_as(lock.measure, breach.value)} ({change(lock.value, breach.value)})."
    </p>
    for at, changed in breach.rolls key at { <RollReport changed={changed} refused={refused}/> }
  </div>
}

view RollReport(changed: ChangedRoll, refused: Refused) {
  listed = changed.listed

  <section class="roll">
    <PathList found={listed}/>
    if not changed.rest.is_zero() {
      <small class="rest">"All other paths: {signed(changed.rest)} per roll"</small>
    } else if listed.paths.size >= max_paths {
      <small class="muted">"Any other paths add up to no change per roll."</small>
    }
    if listed.roll.always is none and listed.after != listed.before {
      <p>
        "The chest would have {listed.after.with_noun("roll", "rolls")} in place of {listed.before}."
      </p>
    }
    <ul aria-label="Refused edits behind these rolls">
      for position in refused.positions {
        if session.current.edits.get(position) is some(one) and changed.blames(one) {
          <EditLine position={position} renumbered={refused.renumbered}/>
        }
      }
    </ul>
  </section>
}
