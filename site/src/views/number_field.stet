// The field on an edit's card, for giving the edit another number.
import unicode
import ../drafts
import ../formats/wording
import ../rules/edits { Edit }
import ../rules/review { Objection }
import ../session
import ../undoing

// The last number to be refused, by its edit's position, with the reason.
var objection: (Size, Text)? = none

task forget_objection {
  restart on session.snapshot

  @objection = none
}

// The list of edits scrolls, and the field may be at its edge.
task show_objection {
  run while @objection is not none
  restart on @objection

  await next_draw()
  Window.scroll_into_view("objection")
}

pub view NumberField(position: Size, one: Edit, number: Int) {
  // This is none while the field shows the edit's own number.
  var typed: Text? = none
  live label = if one.change is :entry(_, _, _) { "Weight" } else { "Count" }
  live reason = if @objection is some((at, text)) and at == position { some(text) } else { none }

  // Another tab may put a different edit here while someone is typing.
  task drop_typing {
    restart on one

    @typed = none
  }

  fn apply() {
    text = unicode.trim(@typed else return)
    (@typed, @objection) = (none, none)
    wanted = text.to_int() else return refuse(text, :out_of_range)
    drafts.renumber(position, wanted) catch objected { refuse(text, objected) }
  }

  fn refuse(text: Str, objected: Objection) {
    @objection = (position, wording.objection(one, text, objected))
  }

  // The focus stays here after Enter, when there's no typing for the keys to undo.
  fn press(key: KeyEvent) {
    if @typed is none { undoing.press(KeyEvent { ..key, in_text_field: false }) }
  }

  <div class="number-field" on.keydown={press(event)}>
    <label>
      {@label}
      // It has no inputmode, since some phones' keypads for numbers have no Enter.
      <input
        aria-label="{@label} of edit {position + 1}"
        autocomplete="off"
        enterkeyhint="done"
        value={@typed else "{number}"}
        on.input={@typed = value}
        on.keydown.enter={apply()}
        on.keydown.escape={(@typed, @objection) = (none, none)}
        on.blur={@typed = none}
      />
    </label>
    if @typed is not none {
      <small class="muted">"Enter to apply"</small>
    }
    if @reason is some(reason) {
      <small id="objection" class="objection danger" role="alert">{reason}</small>
    }
  </div>
}
