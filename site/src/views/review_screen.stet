import ../drafts
import ../looking
import ../sample
import ../session
import ./chests { ChestPicker, ChestSummary }
import ./edit_list { EditList }
import ./item_sheet { ItemSheet }
import ./odds_table { OddsTable }
import ./refusal { RefusalDialog }

pub view ReviewScreen() {
  <div class="review">
    <div class="odds">
      if session.sources == sample.sources and not drafts.is_changed {
        <p class="muted">
          "This is a sample. Try locking Dragon Egg and then accepting edit 7, or "
          <button class="link" on.click={looking.go_to(:paste)}>"paste your own tables"</button>"."
        </p>
      }
      <ChestPicker/>
      <ChestSummary/>
      <OddsTable/>
    </div>
    <EditList/>
  </div>
  if looking.opened is some(shift) { <ItemSheet shift={shift}/> }
  if session.refused is some(refused) { <RefusalDialog refused={refused}/> }
}
