// All that's known about one item in the chosen chest.
import icons { Icon }
import widgets/dialog
import ../formats/figures { Style }
import ../formats/wording
import ../looking
import ../rules/blame { Blame }
import ../rules/comparison { Shift }
import ../rules/fraction { Fraction }
import ../rules/loot { Loot }
import ../rules/measure { Measure }
import ../rules/paths { max_paths }
import ../rules/share_time { Workload }
import ../session
import ./locks { LockButton }
import ./parts { EditLine, EffectBadge, Gauge }
import ./path_list { PathList }

// A longer fraction is folded away until it's asked for, since it would bury the rest of the sheet.
const max_open_fraction = 500

// A sheet has to open within 15 seconds, and the guess at its shares' time can be out by half.
const max_unasked_seconds = 8.0

pub view ItemSheet(shift: Shift) {
  live found =
    paths.by_roll(session.current.live, session.current.proposed, looking.chest, shift.item)
  live listed = @found.sum(kind => kind.paths.size)

  <dialog.Sheet
    side={:right}
    class="item-sheet"
    aria-label={shift.item}
    on.close={looking.open_item(none)}
  >
    <header>
      <h2>{shift.item}" " <small class="muted">"in {looking.chest}"</small></h2>
      <button class="icon ghost" aria-label="Close" on.click={looking.open_item(none)}>
        <Icon name={icons.x}/>
      </button>
    </header>
    <p><EffectBadge effect={shift.effect}/>" {shift.effect.meaning}"</p>
    <Versions item={shift.item} measure={:chance}/>
    if not shift.causes.is_empty() { <SharesOrOffer shift={shift}/> }
    <Versions item={shift.item} measure={:average}/>
    if shift.effect == :count_changed {
      <h3>"The edits behind its average"</h3>
      <ul class="count-causes">
        for position in shift.causes { <EditLine position={position}/> }
      </ul>
    }
    <h3>"How it drops, from live to proposed"</h3>
    if @found.is_empty() {
      <p class="muted">"It can't drop from this chest in either version."</p>
    }
    for at, kind in @found key at { <PathList found={kind}/> }
    if @listed >= max_paths {
      <small class="muted">"At most {@listed} paths are listed, so there may be more."</small>
    }
  </dialog.Sheet>
}

view Versions(item: Str, measure: Measure) {
  <h3>{wording.measure_title(measure)}</h3>
  <div class="versions">
    <VersionCard label="Live" version={session.current.live} item={item} measure={measure}/>
    <VersionCard label="Proposed" version={session.current.proposed} item={item} measure={measure}/>
    <VersionCard label="Merged" version={session.current.merged} item={item} measure={measure}>
      <LockButton chest={looking.chest} item={item} measure={measure}/>
    </VersionCard>
  </div>
}

view VersionCard(label: Str, version: Loot, item: Str, measure: Measure, children: view()) {
  live value = measure.of(version, looking.chest, item)

  <div class={if measure == :chance { "version" } else { "average" }}>
    <div class="label">{label} children()</div>
    <p class="headline">{Style.rounded.write(measure, @value)}</p>
    if measure == :chance { <p>{Style.one_in.write(measure, @value)}</p> }
    <Exact text={@value.text()} unit="chest"/>
    if measure == :chance { <PerRoll version={version} item={item}/> }
  </div>
}

// With a single roll in all, this would only repeat the chance per chest.
view PerRoll(version: Loot, item: Str) {
  live has_always = version.has_always_lines(looking.chest)

  if version.rolls(looking.chest) > 1 or @has_always {
    per_roll = version.chance_per_roll(looking.chest, item)
    <Exact text={per_roll.text()} unit={if @has_always { "own roll" } else { "roll" }}/>
  }
}

view Exact(text: Str, unit: Str) {
  if text.size <= max_open_fraction {
    <p class="exact">"{text} per {unit}"</p>
  } else {
    <details>
      <summary>"All {(text.size - 1).with_commas()} digits per {unit}"</summary>
      <p class="exact">{text}</p>
    </details>
  }
}

view SharesOrOffer(shift: Shift) {
  var is_asked = false
  live traced = Blame(looking.compared, looking.chest)
  live seconds = Workload(@traced, shift.item, Set.of(shift.causes)).seconds()

  if @is_asked or @seconds <= max_unasked_seconds {
    <Shares shift={shift} traced={@traced}/>
  } else {
    <h3>"Each edit's share of the shift"</h3>
    <p class="muted">
      "These fractions are very long, and the page won't respond while it works on them."
    </p>
    <p>
      <button on.click={@is_asked = true}>
        "Work out the shares (a wait of {wording.wait(@seconds)})"
      </button>
    </p>
  }
}

view Shares(shift: Shift, traced: Blame) {
  live shares = traced.shares(shift.item)
  live others = shift.causes.filter(at => not @shares.any(share => share.position == at))
  live amounts = @shares.map(share => share.amount) + [shift.amount()]
  live largest = @amounts.map(amount => amount.to_float().abs()).max() else 0.0

  is_count_changed = shift.effect == :count_changed
  is_guaranteed = looking.has_always_lines and [shift.before, shift.after].has(fraction.one)

  if is_count_changed and @shares.is_empty() { return }
  <h3>"Each edit's share of the shift"</h3>
  <ul class="shares effect-{shift.effect.name}">
    for share in @shares key share.position {
      <EditLine position={share.position}>
        <Amount amount={share.amount} largest={@largest}/>
      </EditLine>
    }
    <li class="total">
      <span>"Together"</span><Amount amount={shift.amount()} largest={@largest}/>
    </li>
  </ul>
  if not @others.is_empty() and not is_count_changed {
    <h3>"Its chance{if is_guaranteed { " or its average" } else { "" }} also depends on"</h3>
    <p class="muted">
      "These have no share of their own. What they do depends on which other edits are accepted."
    </p>
    <ul class="other-causes">
      for position in @others { <EditLine position={position}/> }
    </ul>
  }
}

view Amount(amount: Fraction, largest: F64) {
  <span class="amount" tabindex="0" data-tip="Exactly {amount.text()}">
    {figures.points(amount)}
    <Gauge size={if largest > 0.0 { amount.to_float() / largest } else { 0.0 }}/>
  </span>
}
