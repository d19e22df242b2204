// Exact fractions of any size. Nothing is rounded until it's shown.
import big { Integer }
import ./integers { common_factor, digits, divide, divide_exactly, gcd, product }

part proofs/fraction

// A fraction is kept in lowest terms, so `==` compares values.
pub type Fraction { pub readonly numerator: Integer, pub readonly denominator: Integer }
  claim @denominator.value() > 0
  claim are_coprime(@numerator.value(), @denominator.value())

// Two fractions are `==` exactly when they're the same number.
pub proof fn equality_is_by_value(a: Fraction, b: Fraction) {
  claim (a == b) == a.equals(b.top(), b.bottom())

  if a.equals(b.top(), b.bottom()) {
    lowest_terms_are_least(a.top(), a.bottom(), b.top(), b.bottom())
    lowest_terms_are_least(b.top(), b.bottom(), a.top(), a.bottom())
  }

  a.numerator.equals_by_value(b.numerator)
  a.denominator.equals_by_value(b.denominator)
}

// The same, for fractions that are known by other tops and bottoms.
pub proof fn compares_as(
  a: Fraction,
  a_top: Int,
  a_bottom: Int,
  b: Fraction,
  b_top: Int,
  b_bottom: Int,
) {
  require a.equals(a_top, a_bottom) and a_bottom > 0
  require b.equals(b_top, b_bottom) and b_bottom > 0

  claim (a == b) == (a_top * b_bottom == b_top * a_bottom)

  equality_is_by_value(a, b)
}

// If multiples of two numbers add up to one, then nothing larger divides them both.
spec fn are_coprime(a: Int, b: Int) -> Bool {
  any times: Multiples { times.sum_of(a, b) == 1 }
}

spec data Multiples { first: Int, second: Int }

spec fn Multiples.sum_of(self, a: Int, b: Int) -> Int { @first * a + @second * b }

pub const zero = Fraction.of(0, 1)
pub const one = Fraction.of(1, 1)

// Says that the fraction is exactly `top / bottom`.
pub spec fn Fraction.equals(self, top: Int, bottom: Int) -> Bool {
  @top() * bottom == top * @bottom()
}

pub spec fn Fraction.top(self) -> Int { @numerator.value() }
pub spec fn Fraction.bottom(self) -> Int { @denominator.value() }

// Claims do their own sums on these, which are never reduced.
pub spec data Ratio { top: Int, bottom: Int }

pub spec fn Fraction.ratio(self) -> Ratio { Ratio { top: @top(), bottom: @bottom() } }

pub spec fn Ratio.is_value_of(self, exact: Fraction) -> Bool {
  opaque

  @bottom > 0 and exact.equals(@top, @bottom)
}

pub spec fn Ratio.equals(self, other: Ratio) -> Bool {
  opaque

  @bottom > 0 and other.bottom > 0 and @top * other.bottom == other.top * @bottom
}

pub spec fn Ratio.plus(self, other: Ratio) -> Ratio {
  Ratio { top: @top * other.bottom + other.top * @bottom, bottom: @bottom * other.bottom }
}

pub spec fn Ratio.minus(self, other: Ratio) -> Ratio {
  Ratio { top: @top * other.bottom - other.top * @bottom, bottom: @bottom * other.bottom }
}

// Reducing along the way doesn't change a sum or a difference.
pub proof fn sums_agree(a: Fraction, a_ratio: Ratio, b: Fraction, b_ratio: Ratio, total: Fraction) {
  require a_ratio.is_value_of(a) and b_ratio.is_value_of(b)
  require a.ratio().plus(b.ratio()).is_value_of(total)

  claim a_ratio.plus(b_ratio).is_value_of(total)
}

pub proof fn differences_agree(
  a: Fraction,
  a_ratio: Ratio,
  b: Fraction,
  b_ratio: Ratio,
  left: Fraction,
) {
  require a_ratio.is_value_of(a) and b_ratio.is_value_of(b)
  require a.ratio().minus(b.ratio()).is_value_of(left)

  claim a_ratio.minus(b_ratio).is_value_of(left)
}

pub fn Fraction.new(top: Integer, bottom: Integer) -> Fraction {
  proved require bottom.value() > 0
  claim result.equals(top.value(), bottom.value())

  (numerator, denominator) = cancelled(top, bottom)
  Fraction { numerator, denominator }
}

fn cancelled(top: Integer, bottom: Integer) -> (Integer, Integer) {
  proved require bottom.value() > 0
  claim Ratio { top: result.0.value(), bottom: result.1.value() }.is_reduced_from(
    top.value(),
    bottom.value(),
  )

  factor = common_factor(top, bottom)
  (new_top, new_bottom) = (divide_exactly(top, factor), divide_exactly(bottom, factor))
  proof reduced_is_coprime(top.value(), bottom.value(), new_top.value(), new_bottom.value())
  (new_top, new_bottom)
}

pub fn Fraction.of(top: Int, bottom: Int) -> Fraction {
  require bottom > 0
  claim result.equals(top, bottom)

  Fraction(Integer.from_int(top), Integer.from_int(bottom))
}

pub fn Fraction.plus(self, other: Fraction) -> Fraction {
  claim result.equals(@top() * other.bottom() + other.top() * @bottom(), @bottom() * other.bottom())

  top = product(@numerator, other.denominator).add(product(other.numerator, @denominator))
  Fraction(top, product(@denominator, other.denominator))
}

pub fn Fraction.minus(self, other: Fraction) -> Fraction {
  claim result.equals(@top() * other.bottom() - other.top() * @bottom(), @bottom() * other.bottom())

  top = product(@numerator, other.denominator).sub(product(other.numerator, @denominator))
  Fraction(top, product(@denominator, other.denominator))
}

// Cancelling before multiplying is quick if either fraction is short, however long the other is.
pub fn Fraction.times(self, other: Fraction) -> Fraction {
  claim result.equals(@top() * other.top(), @bottom() * other.bottom())

  (top, other_bottom) = cancelled(@numerator, other.denominator)
  (other_top, bottom) = cancelled(other.numerator, @denominator)
  proof cancelled_product_is_coprime(
    self,
    other,
    Ratio { top: top.value(), bottom: other_bottom.value() },
    Ratio { top: other_top.value(), bottom: bottom.value() },
  )
  Fraction { numerator: product(top, other_top), denominator: product(bottom, other_bottom) }
}

// Returns none if `other` is zero.
pub fn Fraction.over(self, other: Fraction) -> Fraction? {
  claim (result is none) == (other.top() == 0)
  claim if result is some(quotient) {
    quotient.equals(@top() * other.bottom(), @bottom() * other.top())
  }

  if other.is_zero() { return none }
  (top, bottom) = (product(@numerator, other.denominator), product(@denominator, other.numerator))
  if bottom.negative { Fraction(top.neg(), bottom.neg()) } else { Fraction(top, bottom) }
}

// The chance that something with this chance happens at least once in so many tries, which is
// 1 - (1 - chance)^tries. That's in lowest terms already, so it needs no reducing.
pub fn Fraction.at_least_once(self, tries: Size) -> Fraction {
  claim result.bottom() == big.power(@bottom(), tries)
  claim result.top() == result.bottom() - big.power(@bottom() - @top(), tries)

  outcomes = @denominator.pow(tries)
  misses = @denominator.sub(@numerator).pow(tries)
  proof at_least_once_is_coprime(@top(), @bottom(), tries)
  Fraction { numerator: outcomes.sub(misses), denominator: outcomes }
}

// The chance that this happens, or that something independent does at least once in so many tries.
pub fn Fraction.or_at_least_once(self, chance: Fraction, tries: Size) -> Fraction {
  spec outcomes = @bottom() * big.power(chance.bottom(), tries)
  spec misses = (@bottom() - @top()) * big.power(chance.bottom() - chance.top(), tries)
  claim result.equals(outcomes - misses, outcomes)

  if @is_zero() { return chance.at_least_once(tries) }
  if chance.is_zero() { return self }

  // Taking one try at a time means never reducing two long numbers.
  var missed = @complement()
  for done in 0..tries {
    invariant missed.equals(
      (@bottom() - @top()) * big.power(chance.bottom() - chance.top(), done),
      @bottom() * big.power(chance.bottom(), done),
    )

    missed = missed.times(chance.complement())
  }

  missed.complement()
}

// One minus this, which is in lowest terms already.
pub fn Fraction.complement(self) -> Fraction {
  claim result.top() == @bottom() - @top() and result.bottom() == @bottom()

  proof complement_is_coprime(@top(), @bottom())
  Fraction { numerator: @denominator.sub(@numerator), denominator: copy @denominator }
}

// Returns -1, 0 or 1, as this is less than, equal to or more than `other`.
pub fn Fraction.compare(self, other: Fraction) -> Int {
  claim result == (@top() * other.bottom() - other.top() * @bottom()).clamp(-1, 1)

  product(@numerator, other.denominator).compare(product(other.numerator, @denominator))
}

pub fn Fraction.is_zero(self) -> Bool { @numerator.is_zero() }
pub fn Fraction.sign(self) -> Int { @numerator.sign() }

// The nearest float, which is only for drawing and sorting.
pub fn Fraction.to_float(self) -> F64 {
  @numerator.divide_to_float(@denominator) else panic("no chance is too large for a float")
}

pub fn Fraction.text(self) -> Text {
  if @denominator == Integer.from_int(1) { return @numerator.decimal() }
  "{digits(@numerator)}/{digits(@denominator)}"
}

pub fn sum(parts: [Fraction]) -> Fraction {
  var total = zero
  for part in parts { total = total.plus(part) }
  total
}

// Divides each fraction by one long number. What any top shares with that number also divides the
// product of them all, so this only looks for a factor of two long numbers once.
pub fn each_over(all: [Fraction], divisor: Integer) -> List<Fraction> {
  require divisor.sign() > 0
  claim result.size == all.size and every at, part in all {
    result[at].equals(part.top(), part.bottom() * divisor.value())
  }

  var left = Integer.from_int(1)
  for at, part in all {
    // The product is only kept as a remainder, which has those factors too.
    invariant every done in all[..at] { is_combination(left.value(), done.top(), divisor.value()) }

    division = divide(product(left, part.numerator), divisor)
    proof product_is_combination(
      all[..at + 1],
      divisor.value(),
      left.value(),
      division.quotient.value(),
    )
    left = division.remainder
  }

  shared = common_factor(divisor, left)
  all.map(part => {
    proof gcd_is_combination(part.top(), divisor.value(), divisor.value(), left.value())
    part.over_sharing(divisor, shared)
  })
}

// `shared` has every factor that the top and the divisor have in common, and divides the divisor.
fn Fraction.over_sharing(self, divisor: Integer, shared: Integer) -> Fraction {
  proved require divisor.value() > 0 and is_combination(shared.value(), @top(), divisor.value())
  claim result.equals(@top(), @bottom() * divisor.value())

  factor = common_factor(@numerator, shared)
  (top, rest) = (divide_exactly(@numerator, factor), divide_exactly(divisor, factor))
  proof gcd_is_combination(@top(), divisor.value(), @top(), shared.value())
  proof quotient_is_coprime(self, divisor.value(), factor.value(), top.value(), rest.value())
  Fraction { numerator: top, denominator: product(@denominator, rest) }
}
