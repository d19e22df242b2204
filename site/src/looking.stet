// What the reviewer is looking at. None of this changes the review.
import ./formats/figures { Style }
import ./rules/comparison
import ./rules/diff { Diff }
import ./rules/loot { Loot }
import ./rules/measure { Measure }
import ./rules/reach
import ./session

pub table Screen | label: Str {
  paste          | "Paste"
  review         | "Review"
  merged         | "Export"
}

// The buttons above the table of odds. Each says what the table has, and how figures are written.
pub table Display | label: Str | measure: Measure | style: Style {
  percent         | "Percent"  | :chance          | :rounded
  one_in          | "1 in N"   | :chance          | :one_in
  fraction        | "Fraction" | :chance          | :exact
  average         | "Average"  | :average         | :rounded
}

pub var screen = Screen.review
var chosen_chest = ""
var opened_item: Text? = none
pub var pointed_edit: Size? = none
pub var display = Display.percent

// The table's rows follow this, so that another style doesn't have them worked out again.
pub live measure = @display.measure

// These are separate from the review, so that a verdict doesn't have the chests compared again.
live live_loot = session.current.live
live proposed_loot = session.current.proposed
pub live compared = Diff(@live_loot, @proposed_loot)

pub live chests = session.current.chests()
pub live chest = if @chests.has(@chosen_chest) { @chosen_chest } else { @chests[0] }

pub live shifts_by_chest = Map.of(@chests, name => (name, comparison.compare(@compared, name)))

pub live shifts = @shifts_by_chest[@chest]
pub live rolls = loot.kinds_in_either(@live_loot, @proposed_loot, @chest)

pub live has_always_lines =
  @live_loot.has_always_lines(@chest) or @proposed_loot.has_always_lines(@chest)

// Each inner chest to point out, and whether that's for its always lines.
pub live chests_rolled_once =
  inner_chests([@live_loot, @proposed_loot, session.current.merged], @chest)

pub live opened = @shifts.first_where(shift => shift.item == @opened_item)
pub live victims = comparison.victims(@shifts_by_chest.values().flat_map(it => it))

// No item is left waiting for a sheet that isn't showing.
tested claim @opened_item is none or @opened is not none

task close_missing_item {
  run while @opened is none

  @opened_item = none
}

fn inner_chests(versions: [Loot], outer: Str) -> Map<Text, Bool> {
  var found = Map<Text, Bool>()
  for version in versions {
    for name in reach.chests_rolled_once(version, outer) {
      found[name] = version.has_always_lines(name) or (found.get(name) else false)
    }
  }

  found
}

pub fn go_to(next: Screen) { (@screen, @pointed_edit) = (next, none) }
pub fn point_at_edit(position: Size?) { @pointed_edit = position }
pub fn choose_chest(name: Str) { @chosen_chest = name }
pub fn open_item(item: Text?) { @opened_item = item }
pub fn choose_display(chosen: Display) { @display = chosen }
