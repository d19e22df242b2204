import ../formats/plain
import ./causes { Causes }
import ./diff { Diff }

// This is for the first chest. slow/share_times.py calls it too.
fn workload_of(live: Str, proposed: Str, item: Str) -> Workload {
  compared = Diff(plain.read(live), plain.read(proposed))
  chest = compared.before.chests()[0]
  Workload(Blame(compared, chest), item, Set.of(Causes(compared, chest).behind(item, :chance)))
}

fn box(rolls: Int, coins: Int, eggs: Int) -> Text {
  "chest Box\nrolls {rolls}\nalways 2 @A\n{coins} Coin\n1 @A\ntable A\n{eggs} Egg\n3999999998 Hat"
}

// Fitting the counts again changes this figure.
test "the guess counts each named edit, and every roll of every kind" {
  found = workload_of(box(18, 3_999_999_999, 1), box(17, 3_999_999_997, 2), "Egg")
  expect found.shares == 3 and found.seconds().to_fixed(9) == "0.004839310"
}

test "a guaranteed item has no long share to wait for" {
  (live, proposed) = (box(2, 9, 1), box(2, 7, 2))
  always = "always 1 Egg\nalways 2"
  found = workload_of(live.replace("always 2", always), proposed.replace("always 2", always), "Egg")
  expect found.one_share == 0.0
}
