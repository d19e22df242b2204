// Each item's chance, or its average count, in the chosen chest, in each version.
import fields
import extra/data_table { FilterOption, column }
import ../formats/figures
import ../formats/wording
import ../looking { Display }
import ../rules/comparison { Effect, Shift }
import ../rules/fraction { Fraction }
import ../rules/loot { Loot }
import ../rules/measure { Measure }
import ../session
import ./locks { LockButton }
import ./parts { EditNumber, EffectBadge, Gauge }

const max_causes_shown = 4

// The floats are only what the table sorts by. Each cell is drawn from the exact fractions.
data Row {
  position: Size,
  item: Text,
  effect: Effect,
  live: F64,
  proposed: F64,
  change: F64,
  merged: F64,
}

pub Row is fields.Fields

fn row_for(position: Size, shift: Shift) -> Row {
  (was, now) = changing_figures(shift)
  Row {
    position,
    item: shift.item,
    effect: shift.effect,
    live: live_figure(shift).to_float(),
    proposed: proposed_figure(shift).to_float(),
    change: change_key(was.to_float(), now.to_float()),
    merged: merged_figure(shift).to_float(),
  }
}

// This sorts as the relative change does, from -1 for an item that's gone to 1 for a new one. It's
// rounded so that equal changes tie.
fn change_key(was: F64, now: F64) -> F64 {
  if was == now { 0.0 } else { ((now - was) / (now + was) * 1e9).round() / 1e9 }
}

fn live_figure(shift: Shift) -> Fraction {
  if looking.measure == :chance { shift.before } else { figure_in(looking.compared.before, shift) }
}

fn proposed_figure(shift: Shift) -> Fraction {
  if looking.measure == :chance { shift.after } else { figure_in(looking.compared.after, shift) }
}

fn merged_figure(shift: Shift) -> Fraction { figure_in(session.current.merged, shift) }

fn figure_in(version: Loot, shift: Shift) -> Fraction {
  looking.measure.of(version, looking.chest, shift.item)
}

// Among the chances, a row whose chance stays has only its average's change to give.
fn gives_average_instead(shift: Shift) -> Bool {
  looking.measure == :chance and shift.effect == :count_changed
}

// What the Change column goes from and to.
fn changing_figures(shift: Shift) -> (Fraction, Fraction) {
  if not gives_average_instead(shift) { return (live_figure(shift), proposed_figure(shift)) }
  (
    Measure.average.of(looking.compared.before, looking.chest, shift.item),
    Measure.average.of(looking.compared.after, looking.chest, shift.item),
  )
}

pub view OddsTable() {
  live rows = List.filled_by(looking.shifts.size, at => row_for(at, looking.shifts[at]))
  live is_average = looking.measure == :average
  live columns = [
    column("item", "Item"),
    column("effect", "Effect", options: Effect.all.map(it => FilterOption {
      value: it.name,
      label: it.label,
    })),
    column("live", "Live", searchable: false),
    column("proposed", "Proposed", searchable: false),
    column("change", "Change", searchable: false),
    column("causes", "Caused by", has_data: false),
    column("merged", "Merged", searchable: false),
    column("lock", if @is_average { "Lock chance" } else { "Lock" }, has_data: false),
  ]
  live table = data_table.table(@rows, row => row.item, @columns, default_sort: "effect,change")

  <section class="panel">
    <div class="row">
      <h3>{wording.measure_title(looking.measure)}</h3>
      <data_table.Search table={@table} label="Find an item"/>
      <data_table.Filter table={@table} field="effect"/>
      <DisplayPicker/>
    </div>
    <data_table.Table
      table={@table}
      label="{if @is_average { "Averages" } else { "Chances" }} per chest"
      class="pin-first"
    >
      view cell(row, field) { <Cell row={row} field={field}/> }
    </data_table.Table>
    <data_table.Footer table={@table}/>
  </section>
}

view DisplayPicker() {
  <div class="segmented" role="group" aria-label="Show chances as">
    for display in Display.all {
      <button aria-pressed={display == looking.display} on.click={looking.choose_display(display)}>
        {display.label}
      </button>
    }
  </div>
}

view Cell(row: Row, field: Str) {
  shift = looking.shifts.get(row.position) else return

  match field {
    "item" => <button class="link item-name" on.click={looking.open_item(shift.item)}>
      {shift.item}
    </button>
    "effect" => <EffectBadge effect={shift.effect}/>
    "live" => <Figure class="live" value={live_figure(shift)}/>
    "proposed" => <Figure class="proposed" value={proposed_figure(shift)}/>
    "merged" => <Figure class="merged" value={merged_figure(shift)}/>
    "lock" => <LockButton chest={looking.chest} item={shift.item} measure={:chance}/>
    "causes" => <Causes shift={shift}/>
    else => <Change shift={shift} size={row.change}/>
  }
}

// A fraction is stacked, which halves its width.
view Figure(value: Fraction, ...span) {
  <span class="chance" class.muted={value.is_zero()} ...>
    text = looking.display.style.write(looking.measure, value)
    if text.cut('/') is (top, some(bottom)) {
      <span class="part">{top}</span>
      <span class="sr-only">"/"</span>
      <span class="part under">{bottom}</span>
    } else {
      {text}
    }
  </span>
}

view Causes(shift: Shift) {
  live shown = min(shift.causes.size, max_causes_shown)

  <span class="causes" class.pointed={looking.pointed_edit is some(at) and shift.causes.has(at)}>
    for position in shift.causes[..@shown] {
      <EditNumber position={position}/>
    }
    if shift.causes.size > @shown { <small class="muted">"+{shift.causes.size - @shown}"</small> }
    if @shown > 0 and shift.effect == :unchanged { <small class="muted">"cancel out"</small> }
  </span>
}

// The bar's length is a square root, so that a small change still shows.
view Change(shift: Shift, size: F64) {
  (was, now) = changing_figures(shift)

  <span class="change effect-{shift.effect.name}">
    <span class="change-text">
      "{if gives_average_instead(shift) { "average " } else { "" }}{figures.change(was, now)}"
    </span>
    <Gauge size={size.abs().sqrt() * F64(now.compare(was))}/>
  </span>
}
