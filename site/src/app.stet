import icons { Icon }
import ./looking
import ./session
import ./views/chests
import ./views/edit_list
import ./views/item_sheet
import ./views/odds_table
import ./views/refusal

view Page() {
  <div class="app">
    <header class="top-bar">
      <h1><Icon name={icons.dices}/>"Loot Table Odds Review"</h1>
    </header>
    <main class="review">
      <div class="odds">
        <chests.ChestPicker/>
        <chests.ChestSummary/>
        <odds_table.OddsTable/>
      </div>
      <edit_list.EditList/>
    </main>
    if looking.opened is some(shift) { <item_sheet.ItemSheet shift={shift}/> }
    if session.refused is some(refused) { <refusal.RefusalDialog refused={refused}/> }
  </div>
}
