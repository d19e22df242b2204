import ./helpers { Stroke, loot_of, sketch }

const box = Roll { chest: "Box" }

fn described(band: Band) -> Text {
  (was, now) = (band.before, band.after)
  "{band.content.label()} {band.depth}: {was.left * 8.0}-{was.right() * 8.0}, {now.left * 8.0}-{now.right() * 8.0}"
}

test "a new entry grows from nothing, and squeezes its neighbors" {
  before = loot_of("Box: 1 @Gear, 1 Coin; Gear: 1 Hat")
  after = loot_of("Box: 1 @Gear, 1 Coin; Gear: 3 Hat, 1 Sword")

  // The edges are in eighths.
  expect lay_out(before, after, box).map(described)
    == ["Gear 0: 0-4, 0-4", "Hat 1: 0-4, 0-3", "Sword 1: 4-4, 3-4", "Coin 0: 4-8, 4-8"]
}

test "entries that are too thin to see share a band" {
  version = loot_of("Box: 1 Egg, 9997 Coin, 2 Gem")
  expect lay_out(version, version, box).map(band => band.content.label())
    == ["Coin", "2 rare entries"]
}

test "an always line's target fills the line, in the versions that have it" {
  before = loot_of("Box: always 2 Key, 1 Coin")
  after = loot_of("Box: always 1 @Gear, 1 Coin; Gear: 3 Hat, 1 Sword")
  expect lay_out(before, after, Roll { chest: "Box", always: :item("Key") }).map(described)
    == ["Key 0: 0-8, 0-0"]
  gear = Roll { chest: "Box", always: :table("Gear") }
  expect lay_out(before, after, gear).map(described)
    == ["Gear 0: 0-0, 0-8", "Hat 1: 0-0, 0-6", "Sword 1: 0-0, 6-8"]
  expect lay_out(before, before, gear).is_empty()
}

test "the innermost bands fill the line exactly" (a: List<Stroke>, b: List<Stroke>) {
  (before, after) = (Loot(sketch(a)), Loot(sketch(b, is_reversed: true)))
  for roll in loot.kinds_in_either(before, after, "T0") {
    innermost = lay_out(before, after, roll).filter(band => band.content is not :open_table(_))
    expect fraction.sum(innermost.map(band => band.before.chance))
      == Fraction.of(min(before.count(roll), 1), 1)
    expect fraction.sum(innermost.map(band => band.after.chance))
      == Fraction.of(min(after.count(roll), 1), 1)
  }
}
