import ./helpers { Stroke, loot_of, sketch, sketched_items, sketched_tables }
import ./tables { Target }

fn texts(measure: Measure, version: Loot, items: [Str]) -> List<Text> {
  items.map(item => measure.of(version, "Pack", item).text())
}

test "a guaranteed roll counts beside the chest's own" {
  pack = "Pack: always 1 @Rare, 9 Coin, 1 @Rare; Rare: 9 Hat, 1 Egg"
  (before, after) = (loot_of(pack, rolls: 3), loot_of("{pack}, 10 Sword", rolls: 3))
  expect texts(:average, before, ["Coin", "Hat", "Egg"]) == ["27/10", "117/100", "13/100"]
  expect texts(:chance, before, ["Coin", "Egg"]) == ["999/1000", "1267309/10000000"]
  expect texts(:chance, after, ["Coin", "Egg"]) == ["999/1000", "10268619/160000000"]
  expect texts(:average, after, ["Egg"]) == ["13/200"]
}

// A slow model, which lists every roll singly and follows how many of the item a player has. The
// chance of having n is at position n.
fn counts_of(version: Loot, chest: Str, item: Str) -> List<Fraction> {
  var rolls = List<Target>(), chances: List<Fraction> = [fraction.one]
  table = version.tables.get(chest) else return chances
  for _ in 0..(table.rolls else 0) { rolls.push(:table(chest)) }
  for target, count in table.always { rolls.append(List.filled(count, target)) }
  for target in rolls {
    hit = version.chance_through(target, item)
    missed = chances.map(chance => chance.times(fraction.one.minus(hit))) + [fraction.zero]
    gained = [fraction.zero] + chances.map(chance => chance.times(hit))
    chances = List.filled_by(missed.size, count => missed[count].plus(gained[count]))
  }

  chances
}

test "chances and averages match a model that counts the items" (strokes: List<Stroke>) {
  version = Loot(sketch(strokes))
  for chest in sketched_tables {
    for item in sketched_items {
      chances = counts_of(version, chest, item)
      weighed = List.filled_by(chances.size, count => chances[count].times(Fraction.of(count, 1)))
      expect Measure.chance.of(version, chest, item) == fraction.sum(chances[1..])
      expect Measure.average.of(version, chest, item) == fraction.sum(weighed)
    }
  }
}

test "the averages add up to a chest's rolls and always counts" (strokes: List<Stroke>) {
  version = Loot(sketch(strokes))
  for name, table in version.tables {
    expect fraction.sum(sketched_items.map(item => Measure.average.of(version, name, item)))
      == Fraction.of((table.rolls else 0) + table.always.values().sum(), 1)
  }
}
