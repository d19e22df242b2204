// Explains why a decision was refused.
import icons { Icon }
import widgets/dialog
import ../formats/figures { change, percent, signed }
import ../formats/wording
import ../rules/paths { RollPaths, max_paths }
import ../rules/review { Breach }
import ../session { Refused }
import ./parts { EditLine }
import ./path_list { PathList }

pub view RefusalDialog(refused: Refused) {
  <dialog.Dialog class="refusal" aria-label="Refused" on.close={session.dismiss_refusal()}>
    // A dialog opens scrolled to whatever has the focus.
    <h2 tabindex="-1" autofocus>
      <Icon name={icons.shield_alert}/>
      "You can't {wording.verb(refused.verdict).lower_ascii()} {wording.edit_numbers(refused.positions)}"
    </h2>
    match refused.refusal {
      :invalid(fault) => <p>"The merged tables wouldn't work. " <strong>{fault.text()}</strong></p>
      :locked(breaches) => for at, breach in breaches key at {
        <BreachReport breach={breach} positions={refused.positions}/>
      }
    }
    if refused.companions is some(others) { <WayOut others={others}/> }
    <footer class="row">
      <button on.click={session.dismiss_refusal()}>"Close"</button>
      if refused.companions is some(others) {
        all = (copy refused.positions + copy others).sorted()
        <button class="primary" on.click={session.decide(all, refused.verdict)}>
          "{wording.verb(refused.verdict)} {wording.edit_numbers(all)} together"
        </button>
      }
    </footer>
  </dialog.Dialog>
}

view WayOut(others: List<Size>) {
  <div class="way-out">
    <strong>"It goes through together with {wording.edit_numbers(others)}."</strong>
    <ul>
      for position in others { <EditLine position={position}/> }
    </ul>
  </div>
}

view BreachReport(breach: Breach, positions: List<Size>) {
  lock = breach.lock
  blamed = breach.tables_to_blame()
  rolls = session.current.merged.rolls(lock.chest)

  <div class="breach">
    <p>
      <strong>{lock.item}</strong>
      " is locked at {percent(lock.chance)} in {lock.chest}, and would go to "
      "{percent(breach.chance)} ({change(lock.chance, breach.chance)})."
    </p>
    if breach.rolls != rolls {
      <p>"The chest would have {breach.rolls.with_noun("roll", "rolls")} in place of {rolls}."</p>
    }
    <PathList
      found={RollPaths {
        roll: breach.paths[0].roll,
        before: rolls,
        after: breach.rolls,
        paths: breach.paths,
      }}
    />
    if not breach.rest.is_zero() {
      <small class="rest">"All other paths: {signed(breach.rest)} per roll"</small>
    } else if breach.paths.size >= max_paths {
      <small class="muted">"Any other paths add up to no change per roll."</small>
    }
    <ul aria-label="Refused edits to these tables">
      for position in positions {
        if session.current.edits.get(position) is some(one) and blamed.has(one.table) {
          <EditLine position={position}/>
        }
      }
    </ul>
  </div>
}
