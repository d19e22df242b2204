import icons { Icon }
import router
import site
import widgets/dialog
import widgets/tabs
import widgets/toasts
import widgets/tooltips
import ./actions
import ./drafts
import ./looking { Screen }
import ./session
import ./undo_keys
import ./views/export_screen { ExportScreen }
import ./views/paste_screen { PasteScreen }
import ./views/review_screen { ReviewScreen }

const config = site.Config { wasm: ["site/src/rules/integers"] }

// Every verdict and lock waits for the number that's being typed.
claim never uses session.decide except [actions.perform]
claim never uses session.toggle_lock except [actions.perform]

task guard_unsaved_work {
  run while drafts.has_only_copy or session.has_save_failed

  await router.ask_before_leaving("Leave, and lose the work that only this tab has?")
}

view Page() {
  <div on.keydown={undo_keys.press(event)}>
    <header class="top-bar dark">
      <h1><Icon name={icons.dices}/>"Loot Table Odds Review"</h1>
      <tabs.Tabs
        id="screens"
        aria-label="Steps"
        items={Screen.all}
        selected={looking.screen}
        on.select={looking.go_to(value)}
      >
        view label(screen) { {screen.label} }
      </tabs.Tabs>
      <div class="history">
        <button
          class="icon ghost"
          aria-label="Undo"
          data-tip="Undo"
          disabled={not session.can_undo}
          on.click={actions.perform(:undo)}
        >
          <Icon name={icons.undo_2}/>
        </button>
        <button
          class="icon ghost"
          aria-label="Redo"
          data-tip="Redo"
          disabled={not session.can_redo}
          on.click={actions.perform(:redo)}
        >
          <Icon name={icons.redo_2}/>
        </button>
      </div>
    </header>
    <main>
      if session.is_save_damaged {
        <p class="alert danger damaged">
          "The review saved in this browser couldn't be read, so this is the sample."
        </p>
      }
      if drafts.is_changed and looking.screen != :paste {
        <p class="alert warning stale">
          "The text under Paste isn't what's being reviewed. Press Compare there to use it."
        </p>
      }
      <tabs.Panel id="screens">
        match looking.screen {
          :paste => <PasteScreen key={session.sources}/>
          :review => <ReviewScreen/>
          :merged => <ExportScreen/>
        }
      </tabs.Panel>
    </main>
    <dialog.ConfirmDialog/>
    <tooltips.Tooltips/>
    <toasts.ToastList/>
  </div>
}
