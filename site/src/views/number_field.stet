// The field on an edit's card, for giving the edit another number.
import ../actions
import ../rules/edits { Edit }
import ../typing
import ../undo_keys

pub view NumberField(position: Size, one: Edit, number: Int) {
  // This is none while the field shows the edit's own number.
  live typed = typing.text_at(position)
  live label = if one.change is :entry(_, _, _) { "Weight" } else { "Count" }
  live reason = typing.reason_at(position)

  // The focus stays here after Enter, when there's no typing for the keys to undo.
  fn press(key: KeyEvent) {
    if @typed is none { undo_keys.press(KeyEvent { ..key, in_text_field: false }) }
  }

  <div class="number-field" on.keydown={press(event)}>
    <label>
      {@label}
      // It has no inputmode, since some phones' keypads for numbers have no Enter.
      <input
        aria-label="{@label} of edit {position + 1}"
        autocomplete="off"
        enterkeyhint="done"
        value={@typed else "{number}"}
        on.input={actions.type_number(position, value)}
        on.keydown.enter={actions.enter_number()}
        on.keydown.escape={typing.drop()}
        on.blur={typing.leave()}
      />
    </label>
    if @typed is not none {
      <small class="muted">"Enter to apply"</small>
    }
    if @reason is some(reason) {
      <small id="objection" class="objection danger" role="alert">{reason}</small>
    }
  </div>
}
