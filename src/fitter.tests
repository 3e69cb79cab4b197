// These tests call the real Python.
import ./helpers { drifting }

const same_rate = Rate { host: 1, guest: 1 }
const slow_clock = Rate { host: 10_001, guest: 10_000 }
const only_drift = Fit { rate: slow_clock, offset: 5000, jumps: [] }

fn fit(matches: [Match]) -> Fit { Fitter.fit(matches, same_rate, 240) }

test "clean matches give the exact drift and offset" {
  expect fit(drifting(List.filled(each(2, 3, 50), 0))) == only_drift
}

test "one match gives an offset at the nominal rate" {
  nominal = Rate { host: 160, guest: 147 }
  expect Fitter.fit([Match { host: 100, guest: 147 }], nominal, 240)
    == Fit { rate: nominal, offset: -60, jumps: [] }
}

test "one bad match changes nothing, wherever it is" {
  var shifts = List.filled(each(4, 5, 12), 0)
  shifts[each(0..shifts.size)] = each(-900_000, -2000, 2000, 50_000_000)
  expect fit(drifting(shifts)) == only_drift
}

// The bad match is just beyond the tolerance, so it agrees with a good one that's a little off.
test "one bad match causes no jump, even where a noisy neighbor agrees with it" {
  var shifts = List.filled(each(6, 40), 0)
  bad = each(1, 2, 3, shifts.size - 2)
  sign = each(1, -1)
  shifts[bad] = 280 * sign
  shifts[bad + each(-1, 1)] = 48 * sign
  expect fit(drifting(shifts)).jumps == []
}

test "a bad first match causes no jump, even if the second agrees with it" {
  sign = each(1, -1)
  expect fit(drifting([241 * sign, sign] + List.filled(38, 0))) == only_drift
}

test "the order of the matches doesn't matter, and nor do repeats" {
  matches = drifting([0, 0, 9000, 0, 0])
  expect fit(matches.reversed() + List.filled(9, matches[2])) == only_drift
}

test "three matches can overrule the stated sample rate, but two can't" {
  wrong = Rate { host: 160, guest: 147 }
  expect Fitter.fit(drifting([0, 0, 0]), wrong, 240) == only_drift
  expect Fitter.fit(drifting([0, 0]), wrong, 240).rate == wrong
}

// The jumps, each as the number of matches before it and the shift after it.
fn jumps(shifts: [Int]) -> List<(Int, Int)> {
  found = fit(drifting(shifts))
  expect found.rate == slow_clock and found.offset == 5000
  found.jumps.map(jump => (jump.at / 1_000_000, Int(jump.offset - 5000)))
}

test "a lasting jump is put halfway between two matches, and leaves the drift alone" {
  shift = each(480, 4800, 48_000_000)
  expect fit(drifting([0, 0, 0, shift, shift, shift]))
    == Fit { ..only_drift, jumps: [Jump { at: 3_500_000, offset: 5000 + shift }] }
}

test "a jump that barely exceeds the tolerance needs more matches, since drift explains a few as well" {
  expect fit(drifting([0, 0, 0, 300, 300, 300]))
    == Fit { rate: Rate { host: 6251, guest: 6250 }, offset: 4940, jumps: [] }
  expect jumps(List.filled(6, 0) + List.filled(6, 300)) == [(6, 300)]
}

test "a jump needs two matches before it and three after" {
  expect jumps([0, 0, 9000, 9000, 9000]) == [(2, 9000)]
  expect jumps([0, 0, 0, 0, 9000, 9000]) == []
  expect jumps([0, 0, 0, 0, 9000, 18_000, 14_000]) == []
  expect jumps([-9000, 0, 0, 0, 0]) == []
}

test "a bad match among the confirming ones doesn't hide a jump" {
  expect jumps([0, 0, 0, 9000, -70_000, 9000, 55_000, 9000]) == [(3, 9000)]
}

test "several jumps are found, either way" {
  expect jumps([0, 0, 0, 900, 900, 900, 9000, 9000, 9000, 2000, 2000, 2000])
    == [(3, 900), (6, 9000), (9, 2000)]
}

test "a jump that's soon undone is only bad matches" {
  steady = List.filled(12, 0)
  expect jumps(steady + List.filled(each(3, 9), 9000) + steady) == []
  expect jumps(steady + List.filled(10, 9000) + steady) == [(12, 9000), (22, 0)]
  expect jumps([0, 0, 0, 9000, 0, 9000, 0, 9000, 0]) == []
}

test "matches that would put the audio out of order are bad, however well they agree" {
  expect jumps([0, 0, 0, 0, 0, -3_000_000, -3_000_000, -3_000_000]) == []
}

test "a clock that changes speed gradually doesn't jump, even if it ends up far off" {
  bend = each(1, 2, 3, -3)
  expect fit(drifting(List.filled_by(60, i => bend * (i - 30) * (i - 30)))).jumps == []
}

test "any matches get a fit" (first: Match, rest: List<Match>, nominal: Rate, tolerance: Positive) {
  _ = Fitter.fit([first] + rest, nominal, tolerance)
}
