import icons { Icon }
import ./views/chests
import ./views/odds_table

view Page() {
  <div class="app">
    <header class="top-bar">
      <h1><Icon name={icons.dices}/>"Loot Table Odds Review"</h1>
    </header>
    <main class="review">
      <div class="odds">
        <chests.ChestPicker/>
        <chests.ChestSummary/>
        <odds_table.OddsTable/>
      </div>
    </main>
  </div>
}
