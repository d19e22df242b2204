expect Fraction.of(6, 8).text() == "3/4"
expect Fraction.of(0, 8) == zero and zero.text() == "0"
expect Fraction.of(1, 10).plus(Fraction.of(2, 10)) == Fraction.of(3, 10)
expect Fraction.of(1, 3).minus(Fraction.of(1, 2)).text() == "-1/6"
expect Fraction.of(2, 3).times(Fraction.of(3, 2)) == one
expect Fraction.of(1, 3).over(Fraction.of(-1, 2)) == Fraction.of(-2, 3)
expect one.over(zero) is none
expect Fraction.of(1, 6).at_least_once(2).text() == "11/36"

test "a fraction can outgrow a machine word" {
  tiny = Fraction.of(1, 1_000_000_000)
  expect tiny.times(tiny).times(tiny).text() == "1/1{"0".repeat(27)}"
}

test "equal values are equal fractions" (top: i16, bottom: u16, scale: u16) {
  (divisor, factor) = (Int(bottom) + 1, Int(scale) + 1)
  expect Fraction.of(top * factor, divisor * factor) == Fraction.of(top, divisor)
}

test "a product is in lowest terms" (a: i16, b: u8, c: i16, d: u8) {
  expect Fraction.of(a, Int(b) + 1).times(Fraction.of(c, Int(d) + 1))
    == Fraction.of(Int(a) * c, (Int(b) + 1) * (Int(d) + 1))
}

test "at least once is the opposite of missing every time" (hits: u8, misses: u8) {
  tries = each(0..5)
  chance = Fraction.of(hits, max(Int(hits) + misses, 1))
  var all_missed = one
  for _ in 0..tries { all_missed = all_missed.times(one.minus(chance)) }
  expect chance.at_least_once(tries) == one.minus(all_missed)
}

test "dividing several at once gives what dividing each does" (parts: List<(i16, u8)>, by: u16) {
  all = parts.map(((top, bottom)) => Fraction.of(top, Int(bottom) + 1))
  divisor = (Int(by) + 1) * each(1, 720)
  expect each_over(all, Integer.from_int(divisor))
    == all.map(part => part.times(Fraction.of(1, divisor)))
}
