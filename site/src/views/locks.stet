import icons { Icon }
import ../looking
import ../session

pub view LockButton(chest: Str, item: Str) {
  live is_locked = session.current.is_locked(chest, item)

  <button
    class="icon small ghost lock"
    aria-label="Lock {item}"
    aria-pressed={@is_locked}
    data-tip={if @is_locked { "Unlock" } else { "Lock the merged chance" }}
    on.click={session.toggle_lock(chest, item)}
  >
    <Icon name={if @is_locked { icons.lock } else { icons.lock_open }}/>
  </button>
}

// The locks of every chest, since any of them can refuse an edit.
pub view LockList() {
  if session.current.locks.is_empty() { return }
  <ul class="locks" aria-label="Locked odds">
    for lock in session.current.locks key (lock.chest, lock.item) {
      <li>
        <Icon name={icons.lock}/>
        <span>
          <strong>{lock.item}</strong>" at {looking.style.chance(lock.chance)} in {lock.chest}"
        </span>
        <button
          class="link"
          aria-label="Unlock {lock.item} in {lock.chest}"
          on.click={session.toggle_lock(lock.chest, lock.item)}
        >
          "Unlock"
        </button>
      </li>
    }
  </ul>
}
