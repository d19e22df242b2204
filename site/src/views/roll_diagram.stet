// One roll of the chosen chest, with the live tables above and the other version mirrored below.
import icons { Icon }
import ../formats/figures { percent }
import ../formats/wording
import ../looking
import ../rules/bands { Band, Span }
import ../rules/comparison { Effect }
import ../rules/diff { Diff }
import ../session
import ./parts { EffectBadge }

const table_row_pixels = 22
const item_row_pixels = 46

pub view RollDiagram() {
  var shows_merged = false
  var chosen_roll = looking.rolls[0]
  var pointed: Size? = none
  live lower = if @shows_merged { session.current.merged } else { session.current.proposed }
  live roll = if looking.rolls.has(@chosen_roll) { @chosen_roll } else { looking.rolls[0] }
  live all = bands.lay_out(session.current.live, @lower, @roll)
  live shifts = if @shows_merged {
    comparison.compare(Diff(session.current.live, @lower), looking.chest)
  } else {
    looking.shifts
  }

  live effects = Map.of(@shifts, shift => (shift.item, shift.effect))

  fn point_at_next() { @pointed = ((@pointed else @all.size - 1) + 1) % @all.size }
  fn point_at_previous() { @pointed = ((@pointed else 0) + @all.size - 1) % @all.size }

  <figure on.pointerleave={@pointed = none}>
    if looking.has_always_lines {
      <div class="kinds" role="group" aria-label="Kind of roll">
        for at, kind in looking.rolls key at {
          count = wording.count_change(session.current.live.count(kind), @lower.count(kind))
          <button
            class="small"
            aria-pressed={kind == @roll}
            on.click={(@chosen_roll, @pointed) = (kind, none)}
          >
            "{wording.roll_name(kind)}: {count}"
          </button>
        }
      </div>
    }
    <div class="side-label">"Live"</div>
    <Strip all={@all} effects={@effects} is_lower={false} pointed={edit @pointed}/>
    <svg viewBox="0 0 1000 100" preserveAspectRatio="none" aria-hidden="true">
      for at, band in @all key at {
        if band.content is :open_table(_) { continue }
        <path
          class="effect-{effect_of(band, @effects).name}"
          class.other={band.content is not :item(_)}
          class.pointed={@pointed == at}
          d={ribbon(band)}
          on.pointerenter={@pointed = at}
        />
      }
    </svg>
    <Strip all={@all} effects={@effects} is_lower={true} pointed={edit @pointed}/>
    <figcaption class="row">
      <div class="segmented" role="group" aria-label="Lower half">
        <button
          class="small"
          aria-label="Draw proposed"
          aria-pressed={not @shows_merged}
          on.click={@shows_merged = false}
        >
          "Proposed"
        </button>
        <button
          class="small"
          aria-label="Draw merged"
          aria-pressed={@shows_merged}
          on.click={@shows_merged = true}
        >
          "Merged"
        </button>
      </div>
      if not @all.is_empty() {
        <button
          class="icon small ghost"
          aria-label="Previous entry"
          data-tip="Read the previous entry"
          on.click={point_at_previous()}
        >
          <Icon name={icons.chevron_left}/>
        </button>
        <button
          class="icon small ghost"
          aria-label="Next entry"
          data-tip="Read the next entry"
          on.click={point_at_next()}
        >
          <Icon name={icons.chevron_right}/>
        </button>
      }
      if @pointed is some(at) and @all.get(at) is some(band) {
        <span class="readout end">
          <strong>{band.content.label()}</strong>
          " by this path: {percent(band.before.chance)} → {percent(band.after.chance)} per roll"
        </span>
      } else {
        <span class="legend end">
          for effect in Effect.all { <EffectBadge effect={effect}/> }
        </span>
      }
    </figcaption>
  </figure>
}

// The table below has the same items for screen readers.
view Strip(all: List<Band>, effects: Map<Text, Effect>, is_lower: Bool, edit pointed: Size?) {
  live height = (all.map(band => band.depth).max() else 0) * table_row_pixels + item_row_pixels

  <div class="strip" class.lower={is_lower} style.height="{@height}px" aria-hidden="true">
    for at, band in all key at {
      span = if is_lower { band.after } else { band.before }
      if span.chance.is_zero() { continue }
      inset = band.depth * table_row_pixels
      tall = if band.content is :open_table(_) { table_row_pixels } else { @height - inset }
      <div
        role="presentation"
        class="band effect-{effect_of(band, effects).name}"
        class.other={band.content is not :item(_)}
        class.pointed={@pointed == at}
        style.left="{span.left * 100.0}%"
        style.width="{span.width() * 100.0}%"
        style.top="{if is_lower { @height - inset - tall } else { inset }}px"
        style.height="{tall}px"
        on.pointerenter={@pointed = at}
        on.click={if band.content is :item(item) { looking.open_item(item) }}
      >
        <span>{band.content.label()}</span>
      </div>
    }
  </div>
}

fn effect_of(band: Band, effects: Map<Text, Effect>) -> Effect {
  :item(item) = band.content else return :unchanged
  effects.get(item) else :unchanged
}

// Joins a band's live span to its other one.
fn ribbon(band: Band) -> Text {
  (top_left, top_right) = edges(band.before)
  (low_left, low_right) = edges(band.after)
  down = "M{top_left} 0 C{top_left} 50 {low_left} 50 {low_left} 100"
  "{down} H{low_right} C{low_right} 50 {top_right} 50 {top_right} 0 Z"
}

fn edges(span: Span) -> (Text, Text) {
  ((span.left * 1000.0).to_fixed(1), (span.right() * 1000.0).to_fixed(1))
}
