import ./helpers { Stroke, loot_of, sketch }

fn described(band: Band) -> Text {
  (was, now) = (band.before, band.after)
  "{band.content.label()} {band.depth}: {was.left * 8.0}-{was.right() * 8.0}, {now.left * 8.0}-{now.right() * 8.0}"
}

test "a new entry grows from nothing, and squeezes its neighbors" {
  before = loot_of("Box: 1 @Gear, 1 Coin; Gear: 1 Hat")
  after = loot_of("Box: 1 @Gear, 1 Coin; Gear: 3 Hat, 1 Sword")

  // The edges are in eighths.
  expect lay_out(before, after, "Box").map(described)
    == ["Gear 0: 0-4, 0-4", "Hat 1: 0-4, 0-3", "Sword 1: 4-4, 3-4", "Coin 0: 4-8, 4-8"]
}

test "entries that are too thin to see share a band" {
  version = loot_of("Box: 1 Egg, 9997 Coin, 2 Gem")
  expect lay_out(version, version, "Box").map(band => band.content.label())
    == ["Coin", "2 rare entries"]
}

test "the innermost bands fill the line exactly" (a: List<Stroke>, b: List<Stroke>) {
  all = lay_out(Loot(sketch(a)), Loot(sketch(b, is_reversed: true)), "T0")
  innermost = all.filter(band => band.content is not :open_table(_))
  expect fraction.sum(innermost.map(band => band.before.chance)) == fraction.one
  expect fraction.sum(innermost.map(band => band.after.chance)) == fraction.one
}
