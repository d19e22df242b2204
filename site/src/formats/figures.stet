// Writes exact fractions as people read them. Rounding never turns a rare thing into an impossible
// one, or a likely thing into a certain one.
//
// A chance can have 10,000 digits. Reducing such a fraction takes far longer than rounding it, so
// nothing here makes a new one.
import big { Integer }
import ../rules/fraction { Fraction }
import ../rules/measure { Measure }

const max_places = 8

pub type Style = rounded | one_in | exact

// Only a chance can be put as "1 in N", so in that style an average is rounded.
pub fn Style.write(self, measure: Measure, value: Fraction) -> Text {
  claim never uses Fraction.new

  match (self, measure) {
    (:exact, _) => value.text()
    (:rounded, :chance) => percent(value)
    (:one_in, :chance) => one_in(value)
    (_, :average) => average(value)
  }
}

pub fn percent(chance: Fraction) -> Text { "{hundredths(chance.numerator, chance.denominator)}%" }

// An average count, which only reads as a whole number if it is one.
pub fn average(count: Fraction) -> Text {
  if count.denominator == Integer.from_int(1) { return count.text() }
  significant(count.numerator, count.denominator, 0)
}

// A difference of two chances, in percentage points.
pub fn points(amount: Fraction) -> Text { "{movement(amount.numerator, amount.denominator)} pts" }

// A difference of two chances, as an exact fraction.
pub fn signed(amount: Fraction) -> Text {
  if amount.sign() > 0 { "+{amount.text()}" } else { amount.text().replace("-", "−") }
}

// How much likelier or rarer something has become, compared with what it was.
pub fn change(before: Fraction, after: Fraction) -> Text {
  claim never uses Fraction.new

  if before == after { return "same" }
  if after.is_zero() { return "gone" }
  if before.is_zero() { return "new" }
  (was, now) = (before.numerator.mul(after.denominator), after.numerator.mul(before.denominator))
  "{movement(now.sub(was), was)}%"
}

fn one_in(chance: Fraction) -> Text {
  if chance == fraction.one { return "always" }
  if chance.is_zero() { return "never" }
  whole = rounded(chance.denominator, chance.numerator, 0)
  if whole.size > 2 { return "1 in {whole.to_int()?.with_commas() else whole}" }
  digits = rounded(chance.denominator, chance.numerator, 2)
  if digits == "100" { "1 in <1.01" } else { "1 in {with_point(digits, 2)}" }
}

// A rise or a fall, in hundredths. A sign before "<" or ">" is hard to read, so those get words.
fn movement(top: Integer, bottom: Integer) -> Text {
  if top.is_zero() { return "0" }
  (sign, verb) = if top.sign() > 0 { ("+", "rises") } else { ("−", "falls") }
  size = hundredths(top.abs(), bottom)
  if size.strip_prefix("<") is some(bound) { return "{verb} by less than {bound}" }
  if size.strip_prefix(">") is some(bound) { return "{verb} by more than {bound}" }
  "{sign}{size}"
}

// `top / bottom` times 100.
fn hundredths(top: Integer, bottom: Integer) -> Text {
  if top.is_zero() { return "0" }
  if top == bottom { return "100" }
  text = significant(top, bottom, 2)
  if text == "100.00" and top.compare(bottom) < 0 { ">99.99" } else { text }
}

// `top / bottom` times 10 to the power `scale`, with two places, or as many more as three digits
// take.
fn significant(top: Integer, bottom: Integer, scale: Size) -> Text {
  for places in 2..=max_places {
    digits = rounded(top, bottom, places + scale)
    if digits.size >= 3 { return with_point(digits, places) }
  }

  "<{with_point("1", max_places - 2)}"
}

// The digits of `top / bottom`, times 10 to the power `places`.
fn rounded(top: Integer, bottom: Integer, places: Size) -> Text {
  scaled = top.mul(Integer.from_int(10).pow(places))
  (scaled.div_rounded(bottom, :half_up) else panic("a denominator isn't zero")).decimal()
}

fn with_point(digits: Str, places: Size) -> Text {
  padded = digits.pad_start(places + 1, fill: '0')
  "{padded[..padded.size - places]}.{padded[padded.size - places..]}"
}
