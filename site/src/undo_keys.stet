// The keys that undo and redo.
import widgets/shortcuts { Command }
import ./actions { Action }

const commands = [
  Command { id: Action.undo, label: "Undo", keys: "mod+z" },
  Command { id: Action.redo, label: "Redo", keys: "mod+shift+z" },
]

var listener = shortcuts.Listener()

// A text field keeps these keys for its own text.
pub fn press(key: KeyEvent) {
  if @listener.press(key, commands) is some(wanted) { actions.perform(wanted) }
}
