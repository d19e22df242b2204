// Looks for other edits that would let a refused decision go through, if they went with it.
import ./review { Refusal, Review, Verdict }

// Each attempt solves all the tables again, and the reviewer is waiting.
const max_attempts = 24

// Smaller groups are tried first. It may miss a group that would work, but what it returns does.
pub fn find(current: Review, positions: [Size], verdict: Verdict) -> List<Size>? {
  var groups: List<List<Size>> = [[]], trial = copy current
  for attempt in 0..max_attempts {
    group = copy try groups.get(attempt)
    tried = positions + group
    trial.decide(tried, verdict) catch refusal {
      extras = suspects(current, refusal, verdict).filter(at => not tried.has(at))
      for larger in extras.map(at => group + [at]) + [group + extras] {
        if not groups.has(larger.sorted()) { groups.push(larger.sorted()) }
      }

      continue
    }

    return group
  }

  none
}

// The edits to the tables that a refusal names. One that's been rejected is never brought back.
fn suspects(current: Review, refusal: Refusal, verdict: Verdict) -> List<Size> {
  involved = tables_in(refusal)
  movable = current.positions_of(if verdict == :accepted { :undecided } else { :accepted })
  movable.filter(at => involved.has(current.edits[at].table))
}

fn tables_in(refusal: Refusal) -> List<Text> {
  match refusal {
    :invalid(:no_chest) => []
    :invalid(:no_weight(table)) | :invalid(:too_deep(table)) => [table]
    :invalid(:stray_always(table, _)) | :invalid(:too_many_rolls(table, _)) => [table]
    :invalid(:missing_table(table, missing)) => [table, missing]
    :invalid(:cycle(path)) => path
    :locked(breaches) => breaches.flat_map(breach => breach.tables_crossed())
  }
}
