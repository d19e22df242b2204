import icons { Icon }
import widgets/dialog
import widgets/tabs
import widgets/toasts
import ./drafts
import ./looking { Screen }
import ./views/paste_screen { PasteScreen }
import ./views/review_screen { ReviewScreen }

view Page() {
  <div class="app">
    <header class="top-bar dark">
      <h1><Icon name={icons.dices}/>"Loot Table Odds Review"</h1>
      <tabs.Tabs
        id="screens"
        aria-label="Steps"
        items={Screen.all}
        selected={looking.screen}
        on.select={looking.go_to(value)}
      >
        view label(screen) { {screen.label} }
      </tabs.Tabs>
    </header>
    <main>
      if drafts.is_changed and looking.screen != :paste {
        <p class="alert warning stale">
          "The text under Paste isn't what's being reviewed. Press Compare there to use it."
        </p>
      }
      <tabs.Panel id="screens">
        match looking.screen {
          :paste => <PasteScreen/>
          :review => <ReviewScreen/>
        }
      </tabs.Panel>
    </main>
    <dialog.ConfirmDialog/>
    <toasts.ToastList/>
  </div>
}
