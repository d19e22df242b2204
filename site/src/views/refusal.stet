// Explains why a verdict or a number was refused.
import icons { Icon }
import widgets/dialog
import ../actions
import ../formats/figures { Style, change, signed }
import ../formats/wording
import ../rules/changed_rolls { ChangedRoll }
import ../rules/edits { Edit }
import ../rules/paths { max_paths }
import ../rules/review { Breach }
import ../session { Refused, RefusedNumber, RefusedVerdict }
import ./parts { EditLine, GivenEditLine }
import ./path_list { PathList }

// The edits that were asked for, by their positions.
type Asked = Map<Size, Edit>

pub view RefusalDialog(refused: Refused) {
  <dialog.Dialog class="refusal" aria-label="Refused" on.close={session.dismiss_refusal()}>
    match refused {
      :verdict(it) => <VerdictRefusal refused={it}/>
      :number(it) => <NumberRefusal refused={it}/>
    }
  </dialog.Dialog>
}

view VerdictRefusal(refused: RefusedVerdict) {
  live verb = wording.verb(refused.verdict)

  <Heading>"You can't {@verb.lower_ascii()} {wording.edit_numbers(refused.edits.keys())}"</Heading>
  match refused.refusal {
    :invalid(fault) => <p>"{wording.broken_merge} " <strong>{fault.text()}</strong></p>
    :locked(breaches) => <Breaches all={breaches} asked={refused.edits}/>
  }
  if refused.companions is some(others) { <WayOut others={others}/> }
  <Footer>
    if refused.companions is some(others) {
      all = (refused.edits.keys() + copy others).sorted()
      <button class="primary" on.click={actions.perform(:decide(all, refused.verdict))}>
        "{@verb} {wording.edit_numbers(all)} together"
      </button>
    }
  </Footer>
}

view NumberRefusal(refused: RefusedNumber) {
  <Heading>
    "You can't change the number in {wording.edit_numbers([refused.position])} to {refused.number}"
  </Heading>
  <Breaches all={refused.breaches} asked={Map.of_pairs([(refused.position, refused.wanted)])}/>
  <Footer/>
}

// A dialog opens scrolled to whatever has the focus.
view Heading(children: view()) {
  <h2 tabindex="-1" autofocus><Icon name={icons.shield_alert}/>children()</h2>
}

view Footer(children: view()) {
  <footer class="row">
    <button on.click={session.dismiss_refusal()}>"Close"</button>
    children()
  </footer>
}

view WayOut(others: List<Size>) {
  <div class="way-out">
    <strong>"It goes through together with {wording.edit_numbers(others)}."</strong>
    <ul>
      for position in others { <EditLine position={position}/> }
    </ul>
  </div>
}

view Breaches(all: List<Breach>, asked: Asked) {
  for at, breach in all key at { <BreachReport breach={breach} asked={asked}/> }
}

view BreachReport(breach: Breach, asked: Asked) {
  lock = breach.lock

  <div class="breach">
    <p>
      <strong>{lock.item}</strong>
      " is locked at {wording.locked_at(lock, :rounded)} in {lock.chest}, and would go to "
      "{Style.rounded.write(lock.measure, breach.value)} ({change(lock.value, breach.value)})."
    </p>
    for at, changed in breach.rolls key at { <RollReport changed={changed} asked={asked}/> }
  </div>
}

view RollReport(changed: ChangedRoll, asked: Asked) {
  listed = changed.listed

  <section class="roll">
    <PathList found={listed}/>
    if not changed.rest.is_zero() {
      <small class="rest">"All other paths: {signed(changed.rest)} per roll"</small>
    } else if listed.paths.size >= max_paths {
      <small class="muted">"Any other paths add up to no change per roll."</small>
    }
    if listed.roll.always is none and listed.after != listed.before {
      <p>
        "The chest would have {listed.after.with_noun("roll", "rolls")} in place of {listed.before}."
      </p>
    }
    <ul aria-label="Refused edits behind these rolls">
      for position, one in asked {
        if changed.blames(one) { <GivenEditLine position={position} one={one}/> }
      }
    </ul>
  </section>
}
