// Adds up each edit's terms. The answers are those of plain sums, but come far sooner when the
// fractions are long.
import big { Integer }
import ./fraction { Fraction }
import ./integers { least_common_multiple }

// An amount for each edit, by its position.
pub type Amounts = Map<Size, Fraction>

// Each of some edits has the term `gain × rate`, with a gain of its own and the same rate.
pub data Term { gains: Amounts, rate: Fraction }

// The edits that are in just the same terms are worked out together.
pub fn total(terms: [Term]) -> Amounts {
  var groups = Map<List<Int>, List<Size>>()
  for position in Set.of(terms.flat_map(term => term.gains.keys())) {
    places = List.filled_by(terms.size, at => Int(at)).filter(at => terms[at].gains.has(position))
    groups.get_or_insert(places, []).push(position)
  }

  var found = Amounts()
  for places, positions in groups {
    for at, amount in group_totals(places.map(place => terms[place]), positions) {
      found[positions[at]] = amount
    }
  }

  found
}

// A rate is far longer than a gain, and reducing a sum of two long fractions can take a second. So
// the rates are made whole, and their common denominator is divided out of all the sums at once.
fn group_totals(terms: [Term], positions: [Size]) -> List<Fraction> {
  if terms is [only] { return positions.map(at => only.gains[at].times(only.rate)) }
  var bottom = Integer.from_int(1)
  for term in terms {
    bottom = least_common_multiple(bottom, term.rate.denominator)
  }

  scale = Fraction(bottom, Integer.from_int(1))
  whole = terms.map(term => Term { ..term, rate: term.rate.times(scale) })
  tops = positions.map(at => fraction.sum(whole.map(term => term.gains[at].times(term.rate))))
  fraction.each_over(tops, bottom)
}
