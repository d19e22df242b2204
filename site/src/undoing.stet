// Undo and redo, by button or by key.
import widgets/shortcuts { Command }
import ./drafts
import ./looking
import ./session
import ./typing

pub type Shortcut = undo | redo

const commands = [
  Command { id: Shortcut.undo, label: "Undo", keys: "mod+z" },
  Command { id: Shortcut.redo, label: "Redo", keys: "mod+shift+z" },
]

var listener = shortcuts.Listener()

// A text field keeps these keys for its own text.
pub fn press(key: KeyEvent) {
  if @listener.press(key, commands) is some(shortcut) { step(shortcut) }
}

pub fn step(shortcut: Shortcut) {
  // A step can bring a verdict back, so a refused number stops it too.
  if not typing.apply() { return }
  (was, typed) = (copy session.snapshot, copy drafts.typed)
  match shortcut {
    :undo => session.step_back()
    :redo => session.step_forward()
  }

  // The Paste screen has no verdicts or locks, so one could go there without anyone seeing.
  if looking.screen == :paste and drafts.typed == typed and session.snapshot != was {
    looking.go_to(:review)
  }
}
