// Explains why a decision was refused.
import icons { Icon }
import widgets/dialog
import ../formats/wording
import ../session { Refused }

pub view RefusalDialog(refused: Refused) {
  <dialog.Dialog class="refusal" aria-label="Refused" on.close={session.dismiss_refusal()}>
    <h2>
      <Icon name={icons.shield_alert}/>
      "You can't {wording.verb(refused.verdict)} {wording.edit_numbers(refused.positions)}"
    </h2>
    if refused.refusal is :invalid(fault) {
      <p>"The merged tables wouldn't work:"</p>
      <p class="alert danger">{fault.text()}</p>
    }
    <footer class="row">
      <button autofocus on.click={session.dismiss_refusal()}>"Close"</button>
    </footer>
  </dialog.Dialog>
}
