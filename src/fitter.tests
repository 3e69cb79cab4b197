// These tests call the real Python.
import ./helpers { drifting }

const same_rate = Rate { host: 1, guest: 1 }
const slow_clock = Rate { host: 10_001, guest: 10_000 }
const only_drift = Fit { rate: slow_clock, offset: 5000 }

fn fit(matches: [Match]) -> Fit { Fitter.fit(matches, same_rate, 240) }

test "clean matches give the exact drift and offset" {
  expect fit(drifting(List.filled(each(2, 3, 50), 0))) == only_drift
}

test "one match gives an offset at the nominal rate" {
  nominal = Rate { host: 160, guest: 147 }
  expect Fitter.fit([Match { host: 100, guest: 147 }], nominal, 240)
    == Fit { rate: nominal, offset: -60 }
}

test "one bad match changes nothing, wherever it is" {
  var shifts = List.filled(each(4, 5, 12), 0)
  shifts[each(0..shifts.size)] = each(-900_000, -2000, 2000, 50_000_000)
  expect fit(drifting(shifts)) == only_drift
}

test "the order of the matches doesn't matter, and nor do repeats" {
  matches = drifting([0, 0, 9000, 0, 0])
  expect fit(matches.reversed() + List.filled(9, matches[2])) == only_drift
}

test "three matches can overrule the stated sample rate, but two can't" {
  wrong = Rate { host: 160, guest: 147 }
  expect Fitter.fit(drifting([0, 0, 0]), wrong, 240) == only_drift
  expect Fitter.fit(drifting([0, 0]), wrong, 240).rate == wrong
}

test "any matches get a fit" (first: Match, rest: List<Match>, nominal: Rate, tolerance: Positive) {
  _ = Fitter.fit([first] + rest, nominal, tolerance)
}
