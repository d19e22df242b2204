import ../rules/helpers { loot_of }

test "a name in angle brackets isn't taken for a tag" {
  found = write(Review(loot_of("Box: 1 Coin"), loot_of("Box: 1 Coin, 1 <Epic> fire_axe")))
  expect found.lines().last() == `- Box: Add \<Epic\> fire_axe at weight 1`
}
