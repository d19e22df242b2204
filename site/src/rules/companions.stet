// Looks for other edits that would let a refused decision go through, if they went with it.
import ./review { Refusal, Review, Verdict }

// Each attempt solves all the tables again, and the reviewer is waiting.
const max_attempts = 24

// Smaller groups are tried first. It may miss a group that would work, but what it returns does.
// `refusal` is the one that the decision got by itself.
pub fn find(
  current: Review,
  positions: [Size],
  verdict: Verdict,
  refusal: Refusal,
  has_time: fn() -> Bool,
) -> List<Size>? {
  var groups: List<List<Size>> = [[]], trial = copy current
  add_larger(edit groups, [], suspects(current, refusal, verdict, positions))
  for attempt in 1..max_attempts {
    group = copy try groups.get(attempt)
    tried = positions + group
    if not has_time() { return none }

    // Tracing a refusal is the slow part, and only serves to suggest more groups.
    if groups.size >= max_attempts {
      if current.allows(tried, verdict) { return group }
      continue
    }

    trial.decide(tried, verdict) catch again {
      add_larger(edit groups, group, suspects(current, again, verdict, tried))
      continue
    }

    return group
  }

  none
}

fn add_larger(edit groups: List<List<Size>>, group: List<Size>, extras: List<Size>) {
  for larger in extras.map(at => group + [at]) + [group + extras] {
    if groups.size < max_attempts and not groups.has(larger.sorted()) {
      groups.push(larger.sorted())
    }
  }
}

// The other edits to the tables that a refusal names. One that's been rejected is never brought
// back.
fn suspects(current: Review, refusal: Refusal, verdict: Verdict, tried: [Size]) -> List<Size> {
  involved = tables_in(refusal)
  movable = current.positions_of(if verdict == :accepted { :undecided } else { :accepted })
  movable.filter(at => involved.has(current.edits[at].table) and not tried.has(at))
}

fn tables_in(refusal: Refusal) -> List<Text> {
  match refusal {
    :invalid(:no_chest) => []
    :invalid(:no_weight(table)) | :invalid(:too_deep(table)) => [table]
    :invalid(:stray_always(table, _)) | :invalid(:too_many_rolls(table, _)) => [table]
    :invalid(:missing_table(table, missing)) => [table, missing]
    :invalid(:cycle(path)) => path
    :locked(breaches) => breaches.flat_map(breach => breach.tables_crossed())
  }
}
