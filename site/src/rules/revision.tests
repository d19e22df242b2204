import ../formats/wording
import ./helpers { loot_of }

const live_tables = "Box: 1 Egg, 1 @Gear; Gear: 1 Hat, 1 Boot"

// The sword is accepted, the change to the boot is rejected, and the egg and the hat are locked.
fn under_way() -> Review {
  var made =
    Review(loot_of(live_tables), loot_of("Box: 1 Egg, 1 @Gear; Gear: 1 Hat, 2 Boot, 1 Sword"))
  made.decide([0], :rejected)
  made.decide([1], :accepted)
  made.lock("Box", "Egg")
  made.lock("Box", "Hat")
  made
}

test "verdicts follow their edits to new positions" {
  revised = revise(
    under_way(),
    loot_of(live_tables),
    loot_of("Box: 5 Egg, 1 @Gear; Gear: 1 Hat, 2 Boot, 1 Sword"),
  )
  expect revised.review.verdicts == [:undecided, :rejected, :accepted]
  expect revised.review.locks == under_way().locks
  expect revised.lost_verdicts == 0 and revised.lost_locks.is_empty()
}

test "an edit that has changed loses its verdict, and the lock that relied on it" {
  revised = revise(
    under_way(),
    loot_of(live_tables),
    loot_of("Box: 1 Egg, 1 @Gear; Gear: 1 Hat, 2 Boot, 9 Sword"),
  )
  expect revised.review.verdicts == [:rejected, :undecided]
  expect revised.review.locks.map(lock => lock.item) == ["Egg"]
  expect revised.lost_verdicts == 1 and revised.lost_locks.map(lock => lock.item) == ["Hat"]
}

test "a lock at zero is reported as lost if its chest has gone" {
  var earlier = Review(loot_of("Box: 1 Coin"), loot_of("Box: 1 Coin, 1 Sword"))
  earlier.lock("Box", "Sword")
  revised = revise(earlier, loot_of("Crate: 1 Coin"), loot_of("Crate: 1 Coin, 1 Sword"))
  expect revised.review.locks.is_empty() and revised.lost_locks == earlier.locks
}

test "a locked average is kept or lost by itself" {
  var earlier = Review(loot_of("Box: always 1 Key, 1 Coin"), loot_of("Box: 1 Coin"))
  for item in ["Key", "Coin"] {
    earlier.lock("Box", item)
    earlier.lock("Box", item, measure: :average)
  }

  revised = revise(earlier, loot_of("Box: always 2 Key, 1 Coin"), loot_of("Box: 1 Coin"))
  expect revised.lost_locks == [earlier.locks[1]] and revised.review.locks.size == 3
  expect wording.losses(revised) == "This would lose the lock on the average of Key in Box."
}
