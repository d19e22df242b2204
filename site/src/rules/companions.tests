import ./helpers { Few, Stroke, loot_of, sketch }
import ./loot { Loot }

// A decision that goes through by itself needs no other edits.
fn offered(
  current: Review,
  positions: [Size],
  verdict: Verdict,
  has_time: Bool = true,
) -> List<Size>? {
  var trial = copy current
  trial.decide(positions, verdict) catch refusal {
    return find(current, positions, verdict, refusal, () => has_time)
  }

  some([])
}

test "an entry for a new table brings the tables that it needs, and no other edit" {
  var current = Review(loot_of("Box: 1 Coin"), loot_of("Box: 2 Coin, 1 @A; A: 1 @B; B: 1 Egg"))
  expect offered(current, [1], :accepted) == some([2, 3])
  current.decide([3], :rejected)
  expect offered(current, [1], :accepted) is none
}

test "an edit that breaks a lock brings the one that makes up for it" {
  var current = Review(loot_of("Box: 1 Egg, 9 Coin"), loot_of("Box: 1 Egg, 7 Coin, 5 Hat, 2 Sword"))
  current.lock("Box", "Egg")
  expect offered(current, [2], :accepted) == some([0])
  expect offered(current, [1], :accepted) is none
  current.decide([0, 2], :accepted)
  expect offered(current, [0], :rejected) == some([2])
}

test "a table whose weights are all scaled is accepted whole" {
  var current = Review(
    loot_of("Box: 1 A, 1 B, 1 C, 1 D, 1 E, 1 F, 1 G"),
    loot_of("Box: 2 A, 2 B, 2 C, 2 D, 2 E, 2 F, 2 G"),
  )
  current.lock("Box", "A")
  expect offered(current, [0], :accepted) == some([1, 2, 3, 4, 5, 6])
}

test "the last attempts still find a group, and none is offered once the time is up" {
  swords = List.filled_by(21, at => "1 Sword {at}").join(", ")
  var current =
    Review(loot_of("Box: 1 Egg, 9 Coin"), loot_of("Box: 1 Egg, 2 Hat, {swords}, 7 Coin, 1 Boot"))
  current.lock("Box", "Egg")
  expect offered(current, [0], :accepted) == some([22])
  expect offered(current, [0], :accepted, has_time: false) is none
}

// The search with no shortcuts, which traces the refusal at every attempt.
fn found_slowly(current: Review, positions: [Size], verdict: Verdict) -> List<Size>? {
  var groups: List<List<Size>> = [[]], trial = copy current
  for attempt in 0..24 {
    group = copy try groups.get(attempt)
    trial.decide(positions + group, verdict) catch refusal {
      extras = suspects(current, refusal, verdict, positions + group)
      for larger in extras.map(at => group + [at]) + [group + extras] {
        if not groups.has(larger.sorted()) { groups.push(larger.sorted()) }
      }

      continue
    }

    return group
  }

  none
}

test "small tables get the group that the slow search finds" (
  start: List<Stroke>,
  more: List<Stroke>,
  locked: Few,
  verdict: Verdict,
) {
  var current = Review(Loot(sketch(start)), Loot(sketch(start + more)))
  if verdict != :accepted { current.decide(current.positions_of(:undecided), :accepted) }
  current.lock("T0", "I{locked}")
  for at in 0..current.edits.size {
    group = found_slowly(current, [at], verdict)
    expect offered(current, [at], verdict) == group
    expect current.allows([at], verdict) == (group == some([]))
  }
}
