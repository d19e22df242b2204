// Draws paths from a chest to an item, with each table's pick on the arrow that leaves it.
import ../rules/paths { DropPath, Pick, Step }

pub view PathList(found: List<DropPath>) {
  <ul class="paths">
    for at, path in found key at {
      <li>
        <div class="path">
          <span class="stop">{path.steps[0].table}</span>
          for depth, step in path.steps key depth { <Hop step={step}/> }
        </div>
        <small class="path-chance muted">
          {path.before.text()}
          if path.after != path.before { " → {path.after.text()}" }
          " per roll"
        </small>
      </li>
    }
  </ul>
}

view Hop(step: Step) {
  <span class="hop">
    <span class="pick" class.changed={step.before != step.after}>
      {pick_text(step.before)}
      if step.before != step.after { " → {pick_text(step.after)}" }
    </span>
    <span class="stop" class.prize={step.target is :item(_)}>{step.target.name()}</span>
  </span>
}

// This isn't reduced, so that it has the numbers that are in the table.
fn pick_text(picked: Pick?) -> Text { picked.map(it => "{it.weight}/{it.total}") else "none" }
