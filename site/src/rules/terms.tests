type Part { gains: List<(u8, i8)>, top: i16, bottom: u16 }

fn term_of(part: Part) -> Term {
  Term {
    gains: Map.of(part.gains, ((at, gain)) => (Size(at % 4), Fraction.of(gain, Int(at) + 1))),
    rate: Fraction.of(part.top, Int(part.bottom) + 1),
  }
}

test "the totals are those of plain sums" (parts: List<Part>) {
  all = parts.map(term_of)
  found = total(all)
  for position in 0..4 {
    own = all.filter_map(term => term.gains.get(position).map(gain => gain.times(term.rate)))
    expect found.get(position) == if own.is_empty() { none } else { some(fraction.sum(own)) }
  }
}
