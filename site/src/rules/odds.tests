fn item(weight: u32, name: Str) -> Choice { Choice { weight, odds: Odds.certain(name) } }

test "an item that two choices give has the sum of their chances" {
  gear = mix([item(1, "Sword"), item(2, "Coin")])
  chest = mix([item(3, "Coin"), Choice { weight: 1, odds: gear }])
  expect chest.chance("Sword") == Fraction.of(1, 12)
  expect chest.chance("Coin") == Fraction.of(11, 12)
  expect chest.chance("Hat") == fraction.zero
}

test "a choice with no weight gives nothing" {
  expect mix([item(0, "Sword"), item(2, "Coin")]).items() == ["Coin"]
}
