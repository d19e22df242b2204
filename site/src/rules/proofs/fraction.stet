// Why fractions stay in lowest terms, and why a number has only one such form.
part of fraction

// Bézout's identity, by the extended form of Euclid's algorithm.
spec fn multiples_for_gcd(a: Int, b: Int) -> Multiples {
  claim result.sum_of(a, b) == gcd(a, b)
  decreases max(b, 0)

  if b <= 0 or a < 0 { return Multiples { first: 1, second: 0 } }
  inner = multiples_for_gcd(b, a % b)
  Multiples { first: inner.second, second: inner.first - a / b * inner.second }
}

proof fn coprime_by(a: Int, b: Int, first: Int, second: Int) {
  require first * a + second * b == 1

  claim are_coprime(a, b) and are_coprime(b, a)

  prove Multiples { first, second }.sum_of(a, b) == 1
  prove Multiples { first: second, second: first }.sum_of(b, a) == 1
}

proof fn reduced_is_coprime(top: Int, bottom: Int, new_top: Int, new_bottom: Int) {
  require bottom > 0
  require new_top * gcd(max(top, -top), bottom) == top
  require new_bottom * gcd(max(top, -top), bottom) == bottom

  claim are_coprime(new_top, new_bottom)

  times = multiples_for_gcd(max(top, -top), bottom)
  first = if top < 0 { -times.first } else { times.first }
  coprime_by(new_top, new_bottom, first, times.second)
}

proof fn complement_is_coprime(a: Int, b: Int) {
  require are_coprime(a, b)

  claim are_coprime(b - a, b)

  prove every times: Multiples {
    if times.sum_of(a, b) == 1 { are_coprime(b - a, b) }
  } by {
    coprime_by(b - a, b, -times.first, times.first + times.second)
  }
}

proof fn product_is_coprime(a: Int, b: Int, other: Int) {
  require are_coprime(a, other) and are_coprime(b, other)

  claim are_coprime(a * b, other) and are_coprime(other, a * b)

  prove every x: Multiples {
    if x.sum_of(a, other) == 1 { are_coprime(a * b, other) and are_coprime(other, a * b) }
  } by {
    prove every y: Multiples {
      if y.sum_of(b, other) == 1 { are_coprime(a * b, other) and are_coprime(other, a * b) }
    } by {
      coprime_by(a * b, other, x.first * y.first, x.second + x.first * a * y.second)
    }
  }
}

spec fn Ratio.is_reduced_from(self, top: Int, bottom: Int) -> Bool {
  factor = gcd(max(top, -top), bottom)
  @bottom > 0 and are_coprime(@top, @bottom) and @top * factor == top and @bottom * factor == bottom
}

proof fn factors_are_coprime(a: Int, a_factor: Int, b: Int, b_factor: Int) {
  require are_coprime(a * a_factor, b * b_factor)

  claim are_coprime(a, b)

  prove every times: Multiples {
    if times.sum_of(a * a_factor, b * b_factor) == 1 { are_coprime(a, b) }
  } by {
    coprime_by(a, b, times.first * a_factor, times.second * b_factor)
  }
}

// Once each top is cancelled with the other's bottom, no top has a factor of either bottom.
proof fn cancelled_product_is_coprime(a: Fraction, b: Fraction, left: Ratio, right: Ratio) {
  require left.is_reduced_from(a.top(), b.bottom()) and right.is_reduced_from(b.top(), a.bottom())

  claim are_coprime(left.top * right.top, right.bottom * left.bottom)

  left_factor = gcd(max(a.top(), -a.top()), b.bottom())
  right_factor = gcd(max(b.top(), -b.top()), a.bottom())
  factors_are_coprime(left.top, left_factor, right.bottom, right_factor)
  factors_are_coprime(right.top, right_factor, left.bottom, left_factor)

  // So the product of the tops has no factor of either bottom.
  product_is_coprime(left.top, right.top, right.bottom)
  product_is_coprime(left.top, right.top, left.bottom)

  // Nor of their product.
  product_is_coprime(right.bottom, left.bottom, left.top * right.top)
}

proof fn power_is_coprime(a: Int, other: Int, exponent: Int) {
  require are_coprime(a, other) and exponent >= 0

  claim are_coprime(big.power(a, exponent), other) and are_coprime(other, big.power(a, exponent))

  if exponent == 0 {
    coprime_by(1, other, 1, 0)
  } else {
    power_is_coprime(a, other, exponent - 1)
    product_is_coprime(a, big.power(a, exponent - 1), other)
  }
}

proof fn at_least_once_is_coprime(top: Int, bottom: Int, tries: Int) {
  require are_coprime(top, bottom) and tries >= 0

  claim are_coprime(
    big.power(bottom, tries) - big.power(bottom - top, tries),
    big.power(bottom, tries),
  )

  complement_is_coprime(top, bottom)

  // The chance of a miss stays in lowest terms as its top and then its bottom are raised.
  power_is_coprime(bottom - top, bottom, tries)
  power_is_coprime(bottom, big.power(bottom - top, tries), tries)

  // So does one minus that.
  complement_is_coprime(big.power(bottom - top, tries), big.power(bottom, tries))
}

// Any other way to write the same number has a bottom that's a multiple of this one.
proof fn lowest_terms_are_least(top: Int, bottom: Int, other_top: Int, other_bottom: Int) {
  require are_coprime(top, bottom) and bottom > 0 and other_bottom > 0
  require top * other_bottom == other_top * bottom

  claim bottom <= other_bottom

  prove every times: Multiples {
    if times.sum_of(top, bottom) == 1 { bottom <= other_bottom }
  } by {
    multiple_is_no_less(bottom, times.first * other_top + times.second * other_bottom, other_bottom)
  }
}

proof fn multiple_is_no_less(n: Int, factor: Int, multiple: Int) {
  require n > 0 and multiple > 0 and n * factor == multiple

  claim n <= multiple
}

// Whatever divides both `a` and `b` also divides a number that's a sum of their multiples.
spec fn is_combination(number: Int, a: Int, b: Int) -> Bool {
  any times: Multiples { times.sum_of(a, b) == number }
}

proof fn combination_by(a: Int, b: Int, first: Int, second: Int) {
  claim is_combination(first * a + second * b, a, b)

  prove Multiples { first, second }.sum_of(a, b) == first * a + second * b
}

proof fn combines(a: Int, b: Int, number: Int, scale: Int, first: Int, second: Int) {
  require is_combination(number, a, b)

  claim is_combination(scale * number + first * a + second * b, a, b)

  prove every times: Multiples {
    if times.sum_of(a, b) == number {
      is_combination(scale * number + first * a + second * b, a, b)
    }
  } by {
    combination_by(a, b, scale * times.first + first, scale * times.second + second)
  }
}

// `left` comes from the tops before the last one.
proof fn product_is_combination(all: [Fraction], divisor: Int, left: Int, quotient: Int) {
  require all.size > 0
  require every part in all[..all.size - 1] { is_combination(left, part.top(), divisor) }

  spec last = all[all.size - 1].top()
  claim every part in all {
    is_combination(left * last - quotient * divisor, part.top(), divisor)
  }

  combination_by(last, divisor, left, -quotient)
  prove every part in all[..all.size - 1] {
    is_combination(left * last - quotient * divisor, part.top(), divisor)
  } by {
    combines(part.top(), divisor, left, last, 0, -quotient)
  }
}

proof fn gcd_is_combination(a: Int, b: Int, either: Int, number: Int) {
  require (either == a or either == b) and is_combination(number, a, b)

  claim is_combination(gcd(max(either, -either), max(number, -number)), a, b)

  times = multiples_for_gcd(max(either, -either), max(number, -number))
  first = if either < 0 { -times.first } else { times.first }
  scale = if number < 0 { -times.second } else { times.second }
  if either == a {
    combines(a, b, number, scale, first, 0)
  } else {
    combines(a, b, number, scale, 0, first)
  }
}

proof fn quotient_is_coprime(part: Fraction, divisor: Int, factor: Int, top: Int, rest: Int) {
  require divisor > 0 and factor >= 0 and is_combination(factor, part.top(), divisor)
  require top * factor == part.top() and rest * factor == divisor

  claim rest > 0 and are_coprime(top, part.bottom() * rest)

  prove every times: Multiples {
    if times.sum_of(part.top(), divisor) == factor { are_coprime(rest, top) }
  } by {
    coprime_by(top, rest, times.first, times.second)
  }

  factors_are_coprime(top, factor, part.bottom(), 1)
  prove every times: Multiples {
    if times.sum_of(top, part.bottom()) == 1 { are_coprime(part.bottom(), top) }
  } by {
    coprime_by(top, part.bottom(), times.first, times.second)
  }

  product_is_coprime(part.bottom(), rest, top)
}
