import random
import ./helpers { Move, Stroke, loot_of, play, route, sketch, table_of, tables_of }
import ./paths { DropPath }
import ./tables { Target }

fn review_of(live: Str, proposed: Str) -> Review { Review(loot_of(live), loot_of(proposed)) }

fn refusal_of(take review: Review, positions: [Size], verdict: Verdict) -> Refusal? {
  review.decide(positions, verdict) catch refusal { return refusal }
  none
}

fn Breach.paths(self) -> List<DropPath> { @rolls.flat_map(roll => roll.listed.paths) }

test "only accepted edits are merged" {
  var review = review_of("Box: 1 Egg, 2 Hat, 3 Coin", "Box: 4 Egg, 5 Hat, 6 Coin")
  review.decide([0], :rejected)
  review.decide([1], :accepted)
  expect review.merged.tables == tables_of("Box: 1 Egg, 5 Hat, 3 Coin")
  review.decide([1], :undecided)
  expect review.merged.tables == review.live.tables
}

test "an edit that would dilute a locked item is refused with the path" {
  var review =
    review_of("Box: 1 @Gear, 3 Coin; Gear: 1 Egg", "Box: 1 @Gear, 3 Coin; Gear: 1 Egg, 2 Sword")
  review.lock("Box", "Egg")
  some(:locked([breach])) = refusal_of(review, [0], :accepted) else panic("it wasn't refused")
  expect (breach.lock.value.text(), breach.value.text()) == ("1/4", "1/12")
  expect breach.paths().map(route) == ["Box → Gear → Egg"]
  review.unlock("Box", "Egg")
  review.lock("Box", "Coin")
  review.decide([0], :accepted)
}

test "a change too small for a float to show still breaks a lock" {
  outer = "Box: 4000000000 Coin, 1 @A; A: 4000000000 Coin, 1 @B"
  var review = review_of("{outer}; B: 1 Coin, 1 Egg", "{outer}; B: 1 Coin, 2 Egg")
  review.lock("Box", "Coin")
  expect review.decide([0], :accepted) fails Refusal.locked(_)
}

test "edits that cancel out pass a lock together, in both directions" {
  var review = review_of("Box: 1 Egg, 9 Coin", "Box: 1 Egg, 7 Coin, 2 Sword")
  review.lock("Box", "Egg")
  expect review.decide([each(0, 1)], :accepted) fails Refusal.locked(_)
  review.decide([0, 1], :accepted)
  expect review.decide([0], each(Verdict.undecided, Verdict.rejected)) fails Refusal.locked(_)
}

test "a lock at zero keeps an item out" {
  var review = review_of("Box: 1 Coin", "Box: 1 Coin, 1 Sword")
  review.lock("Box", "Sword")
  expect review.decide([0], :accepted) fails Refusal.locked(_)
}

test "a lock is on the chance per chest, so another roll breaks it" {
  var review = Review(loot_of("Box: 1 Egg, 1 Coin"), loot_of("Box: 1 Egg, 1 Coin", rolls: 2))
  review.lock("Box", "Egg")
  expect review.decide([0], :accepted) fails Refusal.locked(_)
}

test "part of a proposal can't make a cycle that neither version has" {
  var review =
    review_of("Box: 1 @A; A: 1 Hat, 1 @B; B: 1 Egg", "Box: 1 @A; A: 1 Hat; B: 1 Egg, 1 @A")
  expect review.decide([1], :accepted) fails Refusal.invalid(:cycle(["A", "B", "A"]))
  review.decide([0], :accepted)
  review.decide([1], :accepted)
  expect review.merged.tables == review.proposed.tables
}

test "a roll that becomes a guaranteed one passes a lock, but only as a pair of edits" {
  var review = Review(
    loot_of("Box: 1 @Pool; Pool: 1 Egg, 3 Coin", rolls: 2),
    loot_of("Box: always 1 @Pool, 1 @Pool; Pool: 1 Egg, 3 Coin"),
  )
  review.lock("Box", "Egg", measure: each(Measure.chance, Measure.average))
  expect review.decide([each(0, 1)], :accepted) fails Refusal.locked(_)
  review.decide([0, 1], :accepted)
}

test "a locked average lets through what a locked chance doesn't" {
  var review = Review(loot_of("Box: 1 Egg, 1 Coin", rolls: 2), loot_of("Box: always 1 Egg, 1 Coin"))
  all = review.positions_of(:undecided)
  review.lock("Box", "Egg", measure: :average)
  review.lock("Box", "Egg")
  some(:locked([breach])) = refusal_of(review, all, :accepted) else panic("it wasn't refused")
  expect breach.lock.measure == :chance
  review.unlock("Box", "Egg")
  review.decide(all, :accepted)
  expect review.locks.map(lock => "{lock.measure.name} {lock.value.text()}") == ["average 1"]
}

test "an always line is refused until the rolls leave room for it" {
  var review =
    Review(loot_of("Box: 1 Coin", rolls: 18), loot_of("Box: always 5 Key, 1 Coin", rolls: 2))
  expect review.decide([1], :accepted) fails Refusal.invalid(:too_many_rolls("Box", 23))
  review.decide([0], :accepted)
  review.decide([1], :accepted)
  expect review.decide([0], :undecided) fails Refusal.invalid(:too_many_rolls("Box", 23))
}

test "a merge can't leave an always line outside a chest, or without its table" {
  var review =
    review_of("Box: 1 Hat; Bag: 1 Hat", "Bag: always 1 @New, 1 Hat; Box: 1 Hat; New: 1 Egg")
  expect review.decide([1, 3], :accepted) fails Refusal.invalid(:stray_always("Bag", :table("New")))
  expect review.decide([0, 1], :accepted) fails Refusal.invalid(:missing_table("Bag", "New"))
  review.decide([0, 1, 3], :accepted)
}

test "every breach names a path to its item" (a: List<Stroke>, b: List<Stroke>, moves: List<Move>) {
  var review = Review(Loot(sketch(a)), Loot(sketch(b, is_reversed: true)))
  for refusal in play(edit review, moves) {
    :locked(broken) = refusal else continue
    for breach in broken {
      routes = breach.paths().map(route)
      expect not routes.is_empty()
      expect routes.all(it => it.starts_with(breach.lock.chest) and it.ends_with(breach.lock.item))
    }
  }
}

// Six tables with up to 32 paths to the egg, and weights so small that changes often cancel out.
// `revision` redraws some of the weights, and may change the rolls or turn the links around.
fn thicket(seed: u32, revision: u32? = none) -> Loot {
  var dice = random.new(seed), revising = random.new(revision else 0), made = Tables()
  is_reversed = revision is not none and revising.below(6) == 0
  for at in 0..6 {
    var table = table_of("1 Coin")
    inner = [1, 2, 3, 4, 5].filter(it => if is_reversed and at > 0 { it < at } else { it > at })
    for target in [Target.item("Egg")] + inner.map(it => Target.table("T{it}")) {
      table.entries[target] = u16(dice.below(3))
      if revision is not none and revising.below(4) == 0 {
        table.entries[target] = u16(revising.below(3))
      }
    }

    made["T{at}"] = table
  }

  made["T0"].rolls = if revision is not none and revising.below(4) == 0 { 2 } else { 1 }
  Loot(made)
}

// A slow model: every path from the table to the egg, by the names along it, with its chance.
fn every_path(version: Loot, name: Str) -> Map<List<Text>, Fraction> {
  var found = Map<List<Text>, Fraction>()
  table = version.tables[name]
  for target, weight in table.entries {
    picked = Fraction.of(weight, table.total_weight())
    if target == :item("Egg") { found[[name]] = picked }
    :table(inner) = target else continue
    for names, chance in every_path(version, inner) {
      found[[Text(name)] + names] = picked.times(chance)
    }
  }

  found
}

fn with_guarantees(version: Loot) -> Loot {
  var made = copy version.tables
  for name in ["T1", "T3"] { made["T0"].always[:table(name)] = 1 }
  Loot(made)
}

// Locks the egg and accepts every edit. If that's refused, each kind of roll in the refusal adds
// up, and has a changed path through each edited table that moves the egg.
fn check_refusal(before: Loot, after: Loot, measure: Measure) {
  var review = Review(before, after)
  review.lock("T0", "Egg", measure: measure)
  some(:locked([breach])) =
    refusal_of(review, review.positions_of(:undecided), :accepted) else return
  expect before.has_always_lines("T0") or breach.rolls.size == 1
  moving = review.edits.filter(
    one => before.chance_per_roll(one.table, "Egg") != after.chance_per_roll(one.table, "Egg")
  )
  expect moving.all(one => breach.rolls.any(kind => kind.blames(one)))
  for kind in breach.rolls {
    start = kind.listed.roll.source().name()
    (was, now) = (every_path(before, start), every_path(after, start))
    changed = (was.keys() + now.keys()).filter(
      names => (was.get(names) else fraction.zero) != (now.get(names) else fraction.zero)
    )
    listed = kind.listed.paths.map(path => path.steps.map(step => step.table))
    expect Set.of(listed).size == listed.size
    expect fraction.sum(kind.listed.paths.map(path => path.after.minus(path.before)) + [kind.rest])
      == fraction.sum(now.values()).minus(fraction.sum(was.values()))
    for one in moving {
      through = changed.filter(names => names.has(one.table))
      expect through.is_empty() or (kind.blames(one) and listed.any(names => through.has(names)))
    }
  }
}

test "a refusal adds up, and has the paths to blame, with always lines and without" (
  seed: u32,
  revision: u32,
) {
  (before, after) = (thicket(seed), thicket(seed, revision: revision))
  check_refusal(before, after, :chance)
  check_refusal(with_guarantees(before), with_guarantees(after), :average)
}

// Gear is picked half as often and gives eggs twice as often, so its paths cancel out.
test "an edited table whose paths cancel out gets one that has changed, if any has" {
  (gear, expected) =
    each(("1 Egg, 3 @Pets", "Box → Egg; Box → Gear → Egg"), ("2 Egg, 2 @Pets", "Box → Egg"))

  var review = review_of(
    "Box: 2 @Gear, 1 Egg, 5 Coin; Gear: 1 Egg, 1 @Pets, 6 Hat; Pets: 1 Egg",
    "Box: 1 @Gear, 2 Egg, 5 Coin; Gear: {gear}, 4 Hat; Pets: 1 Egg",
  )
  review.lock("Box", "Egg")
  some(:locked([breach])) =
    refusal_of(review, review.positions_of(:undecided), :accepted) else panic("it wasn't refused")
  expect breach.paths().map(route).join("; ") == expected
  expect review.edits.all(one => one.table != "Gear" or breach.rolls[0].blames(one))
}

test "a chest that's no longer opened loses all of its chance per roll" {
  var review = review_of("Box: 1 Egg, 3 Hat; Bag: 1 Hat", "Bag: 1 Hat; Box: 1 Egg, 3 Hat")
  review.lock("Box", "Egg")
  some(:locked([breach])) = refusal_of(review, [0, 1], :accepted) else panic("it wasn't refused")
  expect breach.paths().map(path => path.after) == [fraction.zero]
    and breach.rolls[0].rest.is_zero()
}

test "another number replaces the proposal's, and is only merged if its edit is accepted" {
  (verdict, merged) = each(
    (Verdict.accepted, "Box: 9 Egg, 1 Coin"),
    (Verdict.rejected, "Box: 1 Egg, 1 Coin"),
    (Verdict.undecided, "Box: 1 Egg, 1 Coin"),
  )

  var review = review_of("Box: 1 Egg, 1 Coin", "Box: 2 Egg, 6 Coin")
  review.decide([0], verdict)
  review.renumber(0, 9)
  expect review.proposed.tables == tables_of("Box: 9 Egg, 6 Coin")
  expect review.merged.tables == tables_of(merged) and review.verdicts == [verdict, :undecided]
}

test "a number is refused if it's out of range, is the live one or spoils the proposal" {
  var review = review_of("Box: always 2 Key, 1 Coin", "Box: always 5 Key, 2 Coin")
  for (position, number) in [(0, 0), (0, 21), (1, -1), (1, 4_000_000_001)] {
    expect review.renumber(position, number) fails Objection.out_of_range
  }

  expect review.renumber(0, 2) fails Objection.live_number
  expect review.renumber(1, 1) fails Objection.live_number
  expect review.renumber(0, 20) fails Objection.invalid_proposal(:too_many_rolls("Box", 21))
  expect review.renumber(1, 0) fails Objection.invalid_proposal(:no_weight("Box"))
  review.renumber(0, 19)
  review.renumber(1, 4_000_000_000)
  expect review.proposed.tables == tables_of("Box: always 19 Key, 4000000000 Coin")
}

test "a new entry can be switched off, and is still an edit" {
  var review = review_of("Box: 1 Coin", "Box: 1 Coin, 3 Sword")
  review.renumber(0, 0)
  expect review.edits == [Edit { table: "Box", change: :entry(:item("Sword"), none, 0) }]
}

test "an accepted edit's number is refused if it only works with edits that aren't accepted" {
  var review =
    Review(loot_of("Box: 1 Coin", rolls: 18), loot_of("Box: always 1 Key, 2 Coin, 1 Hat", rolls: 2))
  review.decide([1, 2], :accepted)
  expect review.renumber(1, 5) fails Objection.refused(:invalid(:too_many_rolls("Box", 23)))
  expect review.renumber(2, 0) fails Objection.refused(:invalid(:no_weight("Box")))
  review.decide([0, 3], :accepted)
  review.renumber(1, 5)
  review.renumber(2, 0)
}

test "a lock lets a number through if its edit isn't accepted, or doesn't move the item" {
  var review = review_of("Box: 1 Egg, 1 @Gear; Gear: 1 Hat", "Box: 2 Egg, 1 @Gear; Gear: 2 Hat")
  review.decide([1], :accepted)
  review.lock("Box", "Egg", measure: each(Measure.chance, Measure.average))
  review.renumber(0, 3)
  review.renumber(1, 3)
  expect review.merged.tables == tables_of("Box: 1 Egg, 1 @Gear; Gear: 3 Hat")
}

test "an accepted edit's number is refused if it would move a locked chance or average" {
  var review = review_of("Box: 1 Egg", "Box: 1 Egg, 1 Sword")
  review.decide([0], :accepted)
  review.lock("Box", "Egg", measure: each(Measure.chance, Measure.average))
  expect review.renumber(0, 2) fails Objection.refused(:locked([_]))
}
