// Guesses how long an item's shares take to work out and write, before any of them is worked out.
//
// Most of that time goes to reducing long fractions, so the guess counts reductions. The counts
// below aren't exact, but were fitted to waits in Chromium. To fit them again, run
// slow/share_times.py. It prints the Workload and the real wait for several shapes of tables.
// Choose counts that bring Workload.seconds close to each wait.
import big { Integer }
import ./blame { Blame }
import ./fraction

// An edit's gain is a difference and a product of fractions that are about as long as itself.
const reductions_per_gain = 1.5

// The stages' rates and their common denominator are as long as a share, and are found only once.
const reductions_for_rates = 4.0

// A share is then only multiplied out and written in digits, so this many cost one reduction.
const shares_per_reduction = 16.0

pub data Workload {
  // The seconds that it takes to reduce every gain once.
  all_gains: F64,
  // The seconds that it takes to reduce one fraction that's as long as a share.
  one_share: F64,
  shares: Size,
}

// `named` are the positions of the edits that are named for the item.
pub fn Workload.new(traced: Blame, item: Str, named: Set<Size>) -> Workload {
  var all_gains = 0.0
  for kind in traced.kinds {
    for lever in kind.levers {
      if not named.has(lever.position) { continue }
      tickets = traced.before.odds_of(lever.table).total
      all_gains += seconds_to_reduce(bits_in(lever.strength.denominator) + bits_in(tickets))
    }
  }

  one_share = seconds_to_reduce(bits_in_share(traced, item))
  Workload { all_gains, one_share, shares: named.size }
}

pub fn Workload.seconds(self) -> F64 {
  long_reductions = reductions_for_rates + F64(@shares) / shares_per_reduction
  reductions_per_gain * @all_gains + long_reductions * @one_share
}

// A share is about as long as the chances of all the rolls together, unless the item is guaranteed.
fn bits_in_share(traced: Blame, item: Str) -> Int {
  var bits = 0
  for kind in traced.kinds {
    was = traced.before.chance_through(kind.source, item)
    now = traced.after.chance_through(kind.source, item)
    if min(kind.before, kind.after) > 0 and was == fraction.one and now == was { return 0 }
    per_roll = bits_in(was.denominator) + bits_in(now.denominator)
    bits += max(kind.before, kind.after) * per_roll
  }

  bits
}

fn bits_in(whole: Integer) -> Int { whole.magnitude.bit_length() }

// A reduction takes more steps the more words its numbers have. Each step goes through those words,
// and has a fixed cost that's worth this many more.
const step_overhead_in_words = 200.0

// This only scales the whole guess, so it can stay as it is when the counts are fitted again.
const words_per_second = 8_000_000.0

fn seconds_to_reduce(bits: Int) -> F64 {
  words = F64(bits) / 64.0
  words * (words + step_overhead_in_words) / words_per_second
}
