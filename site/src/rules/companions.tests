import ./helpers { loot_of }

test "an entry for a new table brings the tables that it needs, and no other edit" {
  var current = Review(loot_of("Box: 1 Coin"), loot_of("Box: 2 Coin, 1 @A; A: 1 @B; B: 1 Egg"))
  expect find(current, [1], :accepted) == some([2, 3])
  current.decide([3], :rejected)
  expect find(current, [1], :accepted) is none
}

test "an edit that breaks a lock brings the one that makes up for it" {
  var current = Review(loot_of("Box: 1 Egg, 9 Coin"), loot_of("Box: 1 Egg, 7 Coin, 5 Hat, 2 Sword"))
  current.lock("Box", "Egg")
  expect find(current, [2], :accepted) == some([0])
  expect find(current, [1], :accepted) is none
  current.decide([0, 2], :accepted)
  expect find(current, [0], :rejected) == some([2])
}

test "a table whose weights are all scaled is accepted whole" {
  var current = Review(
    loot_of("Box: 1 A, 1 B, 1 C, 1 D, 1 E, 1 F, 1 G"),
    loot_of("Box: 2 A, 2 B, 2 C, 2 D, 2 E, 2 F, 2 G"),
  )
  current.lock("Box", "A")
  expect find(current, [0], :accepted) == some([1, 2, 3, 4, 5, 6])
}
