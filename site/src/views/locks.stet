import icons { Icon }
import ../actions
import ../formats/wording
import ../looking
import ../rules/measure { Measure }
import ../session

pub view LockButton(chest: Str, item: Str, measure: Measure) {
  live is_locked = session.current.is_locked(chest, item, measure)

  <button
    class="icon small ghost {if measure == :chance { "lock" } else { "average-lock" }}"
    aria-label="Lock {wording.locked(item, measure)}"
    aria-pressed={@is_locked}
    data-tip={if @is_locked { "Unlock" } else { "Lock the merged {measure.name}" }}
    on.click={actions.perform(:toggle_lock(chest, item, measure))}
  >
    <Icon name={if @is_locked { icons.lock } else { icons.lock_open }}/>
  </button>
}

// The locks of every chest, since any of them can refuse an edit.
pub view LockList() {
  if session.current.locks.is_empty() { return }
  <ul class="locks" aria-label="Locked odds">
    for lock in session.current.locks key (lock.chest, lock.item, lock.measure) {
      <li>
        <Icon name={icons.lock}/>
        <span>
          <strong>{lock.item}</strong>
          " at {wording.locked_at(lock, looking.display.style)} in {lock.chest}"
        </span>
        <button
          class="link"
          aria-label="Unlock {wording.locked(lock.item, lock.measure)} in {lock.chest}"
          on.click={actions.perform(:toggle_lock(lock.chest, lock.item, lock.measure))}
        >
          "Unlock"
        </button>
      </li>
    }
  </ul>
}
