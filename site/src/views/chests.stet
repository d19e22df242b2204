import icons { Icon }
import ../formats/wording
import ../looking
import ../session
import ./roll_diagram { RollDiagram }

pub view ChestPicker() {
  <div class="chests" role="group" aria-label="Chests">
    for chest in looking.chests {
      count = looking.shifts_by_chest[chest].count(shift => shift.effect == :side_effect)
      is_chosen = chest == looking.chest
      <button class="plain chest" aria-pressed={is_chosen} on.click={looking.choose_chest(chest)}>
        <Icon name={if is_chosen { icons.package_open } else { icons.package }}/>
        <strong>{chest}</strong>
        <small class.found={count > 0}>{count.with_noun("side effect", "side effects")}</small>
      </button>
    }
  </div>
}

pub view ChestSummary() {
  <section class="panel summary">
    <hgroup>
      <h2>{wording.headline(looking.shifts)}</h2>
      <p>
        "{looking.chest} {wording.rolls(session.current.live.rolls(looking.chest), session.current.proposed.rolls(looking.chest))}."
        if looking.has_always_lines { " Each always line is another kind of roll." }
        " Below is a single roll, where each entry is as wide as its chance."
      </p>
    </hgroup>
    if not looking.chests_rolled_once.is_empty() {
      <p class="alert warning">{wording.inner_chests(looking.chests_rolled_once)}</p>
    }
    <RollDiagram key={looking.chest}/>
  </section>
}
