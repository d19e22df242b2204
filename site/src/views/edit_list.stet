// The proposal's edits, each with its verdict.
import icons { Icon }
import ../actions
import ../formats/wording
import ../looking
import ../rules/edits { Edit }
import ../rules/review { Verdict }
import ../session
import ./locks { LockList }
import ./number_field { NumberField }
import ./parts { EditNumber }

pub view EditList() {
  var ticked = Set<Size>()
  live all = session.current.edits
  live verdicts = session.current.verdicts
  live undecided = session.current.positions_of(:undecided)
  live numbers_aside = @all.map(one => one.with_number(1) else one)

  // Ticks are for one decision, and last through its refusal or a change of number.
  task clear_ticks {
    restart on @verdicts, @numbers_aside

    @ticked.clear()
  }

  fn decide_ticked(verdict: Verdict) { actions.perform(:decide(@ticked.keys().sorted(), verdict)) }

  <aside class="panel edits" aria-label="Edits">
    <header>
      <h2>{@all.size.with_noun("edit", "edits")}</h2>
      <small class="tally muted">{wording.tally(@verdicts)}</small>
    </header>
    if @all.is_empty() {
      <p class="muted">"The two versions have the same tables."</p>
    }
    <ol>
      for position, one in @all key position {
        <EditCard position={position} one={one}>
          <input
            type="checkbox"
            aria-label="Tick edit {position + 1}"
            checked={@ticked.has(position)}
            on.change={if checked { @ticked.add(position) } else { @ticked.swap_remove(position) }}
          />
        </EditCard>
      }
    </ol>
    <LockList/>
    <footer class="row">
      if @ticked.is_empty() {
        <button
          class="primary"
          disabled={@undecided.is_empty()}
          on.click={actions.perform(:decide(@undecided, :accepted))}
        >
          "Accept the rest"
        </button>
        <small class="muted">"Or tick several at once."</small>
      } else {
        <button class="primary" on.click={decide_ticked(:accepted)}>
          "Accept {@ticked.size} ticked"
        </button>
        <button on.click={decide_ticked(:rejected)}>"Reject {@ticked.size} ticked"</button>
      }
    </footer>
  </aside>
}

view EditCard(position: Size, one: Edit, children: view()) {
  live verdict = session.current.verdicts.get(position) else :undecided
  live victims = looking.victims.get(position) else []

  <li
    class="edit {@verdict.name}"
    on.pointerenter={looking.point_at_edit(position)}
    on.pointerleave={looking.point_at_edit(none)}
    on.focusin={looking.point_at_edit(position)}
    on.focusout={looking.point_at_edit(none)}
  >
    <EditNumber position={position}/>
    <div class="what">
      <small class="muted">{one.table}</small>
      <span class="edit-title">{wording.edit_title(one)}</span>
      if not @victims.is_empty() {
        <small class="victims">"Also moves {wording.some_of(@victims)}"</small>
      }
    </div>
    <div class="choices">
      <VerdictButton position={position} gives={:accepted} has={@verdict}/>
      <VerdictButton position={position} gives={:rejected} has={@verdict}/>
      children()
    </div>
    if one.number() is some(number) {
      <NumberField position={position} one={one} number={number}/>
    }
  </li>
}

// A second press takes the verdict back.
view VerdictButton(position: Size, gives: Verdict, has: Verdict) {
  live next: Verdict = if has == gives { :undecided } else { gives }

  <button
    class="icon small gives-{gives.name}"
    aria-label="{wording.verb(gives)} edit {position + 1}"
    data-tip={wording.verb(@next)}
    aria-pressed={has == gives}
    on.click={actions.perform(:decide([position], @next))}
  >
    <Icon name={if gives == :accepted { icons.check } else { icons.x }}/>
  </button>
}
