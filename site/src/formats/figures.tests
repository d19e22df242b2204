test "a chance is written in each style" {
  (top, bottom, expected) = each(
    (0, 1, "0% | never | 0"),
    (1, 1, "100% | always | 1"),
    (2, 3, "66.67% | 1 in 1.50 | 2/3"),
    (1, 800, "0.125% | 1 in 800 | 1/800"),
    (2, 300_001, "0.000667% | 1 in 150,001 | 2/300001"),
    (1, 4_000_000_000, "<0.000001% | 1 in 4,000,000,000 | 1/4000000000"),
    (99_999, 100_000, ">99.99% | 1 in <1.01 | 99999/100000"),
  )

  expect [Style.rounded, :one_in, :exact]
      .map(style => style.write(:chance, Fraction.of(top, bottom)))
      .join(" | ")
    == expected
}

test "an average is rounded, but never to nothing" {
  (top, bottom, expected) = each(
    (0, 1, "0"),
    (2, 1, "2"),
    (27, 10, "2.70"),
    (13, 200, "0.0650"),
    (19_999, 1000, "20.00"),
    (1, 4_000_000_000, "<0.000001"),
  )

  expect average(Fraction.of(top, bottom)) == expected
}

expect points(Fraction.of(-1, 40)) == "−2.50 pts"
expect (signed(Fraction.of(-1, 40)), signed(Fraction.of(3, 40))) == ("−1/40", "+3/40")
expect change(Fraction.of(1, 4), Fraction.of(1, 5)) == "−20.00%"
expect change(Fraction.of(1, 5), Fraction.of(1, 2)) == "+150.00%"
expect change(fraction.zero, fraction.one) == "new"
expect change(fraction.one, fraction.zero) == "gone"
expect change(fraction.zero, fraction.zero) == "same"

// These are as long as the chances of 20 rolls through 50 tables of the largest weights.
test "the changes of a chest at the limits are written at once" {
  before = Fraction.of(1, 3_999_999_979).at_least_once(1000)
  after = Fraction.of(2, 3_999_999_959).at_least_once(1000)
  for _ in 0..150 { expect change(before, after) == "rises by more than 99.99%" }
}

test "a change is the difference over the old chance" (a: u8, b: u8, c: u8, d: u8) {
  (before, after) =
    (Fraction.of(Int(a) + 1, Int(a) + b + 1), Fraction.of(Int(c) + 1, Int(c) + d + 1))
  if before == after { return }
  relative = after.minus(before).over(before) else panic("it isn't zero")
  expect change(before, after) == points(relative).replace(" pts", "%")
}

test "a change is a signed figure, or else says in words which way it went" (
  chance: u16,
  places: u8,
  is_near_whole: Bool,
) {
  tiny = Fraction.of(Int(chance) + 1, 100_000 * 10.pow(places % 12))
  part = if is_near_whole { fraction.one.minus(tiny) } else { tiny }
  (amount, sign, verb) = each((part, "+", "rises"), (fraction.zero.minus(part), "−", "falls"))
  before = Fraction.of(1, 2)
  for text in [points(amount), change(before, before.plus(before.times(amount)))] {
    is_figure = text.starts_with(sign) and text[sign.size].is_digit()
    expect is_figure
      or text.starts_with("{verb} by {if is_near_whole { "more" } else { "less" }} than ")
  }
}
