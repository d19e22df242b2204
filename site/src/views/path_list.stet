// Draws paths from a chest to an item, with each table's pick on the arrow that leaves it.
import ../formats/wording
import ../rules/paths { Pick, RollPaths, Step }
import ../rules/tables { Target }

pub view PathList(found: RollPaths) {
  live count = wording.count_change(found.before, found.after)
  live is_recounted = found.before != found.after

  <div class="group">
    <div class="kind">
      <strong>{wording.roll_name(found.roll)}</strong>
      ": {@count}{if @is_recounted { "" } else { ", before and after" }}"
    </div>
    <ul class="paths">
      for at, path in found.paths key at {
        <li>
          <div class="path">
            <span class="stop">{found.roll.chest}</span>
            if found.roll.always is some(target) {
              <Hop label="always {@count}" is_changed={@is_recounted} target={target}/>
            }
            for depth, step in path.steps key depth {
              <Hop
                label={step_text(step)}
                is_changed={step.before != step.after}
                target={step.target}
              />
            }
          </div>
          <small class="path-chance muted">
            {path.before.text()}
            if path.after != path.before { " → {path.after.text()}" }
            " per roll"
          </small>
        </li>
      }
    </ul>
  </div>
}

view Hop(label: Str, is_changed: Bool, target: Target) {
  <span class="hop">
    <span class="pick" class.changed={is_changed}>{label}</span>
    <span class="stop" class.prize={target is :item(_)}>{target.name()}</span>
  </span>
}

fn step_text(step: Step) -> Text {
  if step.before == step.after { return pick_text(step.before) }
  "{pick_text(step.before)} → {pick_text(step.after)}"
}

// This isn't reduced, so that it has the numbers that are in the table.
fn pick_text(picked: Pick?) -> Text { picked.map(it => "{it.weight}/{it.total}") else "none" }
