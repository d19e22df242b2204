// The work on whole numbers that grows with the square of their length. A chance can have thousands
// of digits, so long numbers go to the exports below, which the page runs as Wasm. That's about ten
// times as quick as JavaScript, but isn't worth the copying for short ones.
import big { Division, Integer, Nat }

fn are_short(a: Integer, b: Integer) -> Bool {
  a.magnitude.limbs.size + b.magnitude.limbs.size <= 4
}

pub fn product(a: Integer, b: Integer) -> Integer {
  claim result.value() == a.value() * b.value()

  if are_short(a, b) { a.mul(b) } else { long_product(Parts(a), Parts(b)).whole() }
}

pub fn divide(whole: Integer, divisor: Integer) -> Division {
  claim result.quotient.value() * divisor.value() + result.remainder.value() == whole.value()

  if are_short(whole, divisor) { return floor_division(whole, divisor) }
  (quotient, remainder) = long_division(Parts(whole), Parts(divisor))
  Division { quotient: quotient.whole(), remainder: remainder.whole() }
}

// It's checked on every call that nothing is left.
pub fn divide_exactly(whole: Integer, divisor: Integer) -> Integer {
  claim result.value() * divisor.value() == whole.value()

  division = divide(whole, divisor)
  if not division.remainder.is_zero() { panic("a factor leaves no remainder") }
  division.quotient
}

pub fn common_factor(a: Integer, b: Integer) -> Integer {
  claim result.value() == gcd(a.magnitude.value(), b.magnitude.value())

  if are_short(a, b) { euclid(a, b) } else { long_common_factor(Parts(a), Parts(b)).whole() }
}

pub fn least_common_multiple(a: Integer, b: Integer) -> Integer {
  proved require a.value() > 0 and b.value() > 0
  claim result.value() > 0

  product(a, divide_exactly(b, common_factor(a, b)))
}

pub fn digits(whole: Integer) -> Text {
  if are_short(whole, whole) { whole.decimal() } else { long_digits(Parts(whole)) }
}

pub spec fn gcd(a: Int, b: Int) -> Int {
  claim a < 0 or result >= 0
  decreases max(b, 0)

  if b <= 0 or a < 0 { a } else { gcd(b, a % b) }
}

// The library has a gcd too, but that one isn't proved.
fn euclid(a: Integer, b: Integer) -> Integer {
  claim result.value() == gcd(a.magnitude.value(), b.magnitude.value())

  var larger = copy a.magnitude, smaller = copy b.magnitude
  while larger.div_rem(smaller) is some(division) {
    // Each pair has the same common factors as the one before it.
    invariant gcd(larger.value(), smaller.value()) == gcd(a.magnitude.value(), b.magnitude.value())
    decreases smaller.value()

    (larger, smaller) = (smaller, division.remainder)
  }

  larger.to_integer()
}

fn floor_division(whole: Integer, divisor: Integer) -> Division {
  whole.div_rem_floor(divisor) else panic("a divisor is never zero")
}

// An Integer can only go to Wasm as its parts.
pub data Parts { negative: Bool, limbs: List<u64> }
  where if limbs.size == 0 { not negative } else { limbs[limbs.size - 1] != 0 }

fn Parts.new(whole: Integer) -> Parts {
  Parts { negative: whole.negative, limbs: copy whole.magnitude.limbs }
}

fn Parts.whole(self) -> Integer {
  Integer { negative: @negative, magnitude: Nat { limbs: @limbs } }
}

export fn long_product(a: Parts, b: Parts) -> Parts { Parts(a.whole().mul(b.whole())) }

export fn long_division(whole: Parts, divisor: Parts) -> (Parts, Parts) {
  division = floor_division(whole.whole(), divisor.whole())
  (Parts(division.quotient), Parts(division.remainder))
}

export fn long_common_factor(a: Parts, b: Parts) -> Parts { Parts(euclid(a.whole(), b.whole())) }
export fn long_digits(whole: Parts) -> Text { whole.whole().decimal() }
