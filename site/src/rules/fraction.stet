// Exact fractions of any size. Nothing is rounded until it's shown.
import big { Integer }

// A fraction is kept in lowest terms, so `==` compares values.
pub type Fraction { pub readonly numerator: Integer, pub readonly denominator: Integer }
  claim @denominator.value() > 0

pub const zero = Fraction.of(0, 1)
pub const one = Fraction.of(1, 1)

// Says that the fraction is exactly `top / bottom`.
pub spec fn Fraction.equals(self, top: Int, bottom: Int) -> Bool {
  @top() * bottom == top * @bottom()
}

pub spec fn Fraction.top(self) -> Int { @numerator.value() }
pub spec fn Fraction.bottom(self) -> Int { @denominator.value() }

pub fn Fraction.new(top: Integer, bottom: Integer) -> Fraction {
  proved require bottom.value() > 0
  claim result.equals(top.value(), bottom.value())

  factor = common_factor(top, bottom)
  Fraction { numerator: divide_exactly(top, factor), denominator: divide_exactly(bottom, factor) }
}

pub fn Fraction.of(top: Int, bottom: Int) -> Fraction {
  require bottom > 0
  claim result.equals(top, bottom)

  Fraction(Integer.from_int(top), Integer.from_int(bottom))
}

pub fn Fraction.plus(self, other: Fraction) -> Fraction {
  claim result.equals(@top() * other.bottom() + other.top() * @bottom(), @bottom() * other.bottom())

  top = @numerator.mul(other.denominator).add(other.numerator.mul(@denominator))
  Fraction(top, @denominator.mul(other.denominator))
}

pub fn Fraction.minus(self, other: Fraction) -> Fraction {
  claim result.equals(@top() * other.bottom() - other.top() * @bottom(), @bottom() * other.bottom())

  top = @numerator.mul(other.denominator).sub(other.numerator.mul(@denominator))
  Fraction(top, @denominator.mul(other.denominator))
}

pub fn Fraction.times(self, other: Fraction) -> Fraction {
  claim result.equals(@top() * other.top(), @bottom() * other.bottom())

  Fraction(@numerator.mul(other.numerator), @denominator.mul(other.denominator))
}

// Returns none if `other` is zero.
pub fn Fraction.over(self, other: Fraction) -> Fraction? {
  claim (result is none) == (other.top() == 0)
  claim if result is some(quotient) {
    quotient.equals(@top() * other.bottom(), @bottom() * other.top())
  }

  if other.is_zero() { return none }
  (top, bottom) = (@numerator.mul(other.denominator), @denominator.mul(other.numerator))
  if bottom.negative { Fraction(top.neg(), bottom.neg()) } else { Fraction(top, bottom) }
}

// The chance that something with this chance happens at least once in so many tries, which is
// 1 - (1 - chance)^tries. That's in lowest terms already, so it needs no reducing.
pub fn Fraction.at_least_once(self, tries: Size) -> Fraction {
  claim result.bottom() == big.power(@bottom(), tries)
  claim result.top() == result.bottom() - big.power(@bottom() - @top(), tries)

  outcomes = @denominator.pow(tries)
  misses = @denominator.sub(@numerator).pow(tries)
  Fraction { numerator: outcomes.sub(misses), denominator: outcomes }
}

// Returns -1, 0 or 1, as this is less than, equal to or more than `other`.
pub fn Fraction.compare(self, other: Fraction) -> Int {
  @numerator.mul(other.denominator).compare(other.numerator.mul(@denominator))
}

pub fn Fraction.is_zero(self) -> Bool { @numerator.is_zero() }
pub fn Fraction.sign(self) -> Int { @numerator.sign() }

// The nearest float, which is only for drawing and sorting.
pub fn Fraction.to_float(self) -> F64 {
  @numerator.divide_to_float(@denominator) else panic("no chance is too large for a float")
}

pub fn Fraction.text(self) -> Text {
  if @denominator == Integer.from_int(1) { return @numerator.decimal() }
  "{@numerator.decimal()}/{@denominator.decimal()}"
}

pub fn sum(parts: [Fraction]) -> Fraction {
  var total = zero
  for part in parts { total = total.plus(part) }
  total
}

pub fn least_common_multiple(a: Integer, b: Integer) -> Integer {
  proved require a.value() > 0 and b.value() > 0
  claim result.value() > 0

  a.mul(divide_exactly(b, common_factor(a, b)))
}

// The library's gcd isn't proved, so each division that relies on it checks that nothing is left.
pub fn divide_exactly(whole: Integer, divisor: Integer) -> Integer {
  claim result.value() * divisor.value() == whole.value()

  division = whole.div_rem_floor(divisor) else panic("a divisor is never zero")
  if not division.remainder.is_zero() { panic("a factor leaves no remainder") }
  division.quotient
}

fn common_factor(a: Integer, b: Integer) -> Integer {
  claim result.value() >= 0

  a.magnitude.gcd(b.magnitude).to_integer()
}
