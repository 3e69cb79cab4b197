// These tests call the real Python.
import random
import ./helpers { drifting }

const same_rate = Rate { host: 1, guest: 1 }
const slow_clock = Rate { host: 10_001, guest: 10_000 }
const only_drift = Fit { rate: slow_clock, offset: 5000, jumps: [] }

fn fit(matches: [Match]) -> Fit { Fitter.fit(matches, same_rate, 240) }

test "clean matches give the exact drift and offset" {
  expect fit(drifting(List.filled(each(2, 3, 50), 0))) == only_drift
}

test "one match gives an offset at the nominal rate" {
  nominal = Rate { host: 160, guest: 147 }
  expect Fitter.fit([Match { host: 100, guest: 147 }], nominal, 240)
    == Fit { rate: nominal, offset: -60, jumps: [] }
}

test "one bad match changes nothing, wherever it is" {
  var shifts = List.filled(each(4, 5, 12), 0)
  shifts[each(0..shifts.size)] = each(-900_000, -2000, 2000, 50_000_000)
  expect fit(drifting(shifts)) == only_drift
}

// The bad match is just beyond the tolerance, so it agrees with a good one that's a little off.
test "one bad match causes no jump, even where a noisy neighbor agrees with it" {
  var shifts = List.filled(each(6, 40), 0)
  bad = each(1, 2, 3, shifts.size - 2)
  sign = each(1, -1)
  shifts[bad] = 280 * sign
  shifts[bad + each(-1, 1)] = 48 * sign
  expect fit(drifting(shifts)).jumps == []
}

test "a bad first match causes no jump, even if the second agrees with it" {
  sign = each(1, -1)
  expect fit(drifting([241 * sign, sign] + List.filled(38, 0))) == only_drift
}

// How far each of the fit's jumps moves the offset.
fn jump_sizes(found: Fit) -> List<Int> {
  List.filled_by(found.jumps.size, i => {
    Int(found.jumps[i].offset - if i == 0 { found.offset } else { found.jumps[i - 1].offset })
  })
}

// Three or four clusters have a small dropout inside one of them, and one match that suits neither
// side of it. Now and then drift alone suits them all as well, and that hides the dropout.
test "one bad match among clusters adds no jump, and rarely hides one" {
  set_time_limit(120s)
  var rng = random.new(u64(each(0..4))), hidden = 0
  for _ in 0..150 {
    var ticks = List<Int>(), tick = 0
    for _ in 0..rng.between(3, 4) {
      tick += rng.between(10, 60)
      for _ in 0..rng.between(3, 4) {
        tick += 1
        ticks.push(tick)
      }
    }

    lost_before = rng.between(3, ticks.size - 4)
    loss = [400, 480, 600, 960][rng.below(4)]
    var matches = List.filled_by(ticks.size, i => Match {
      guest: ticks[i] * 500_000,
      host: 5000 + ticks[i] * 500_050 + if i < lost_before { 0 } else { loss },
    })

    good = matches.remove(rng.below(matches.size))
    mistake = if rng.below(2) == 0 {
      rng.between(-1200, -300)
    } else {
      loss + rng.between(300, 1200)
    }

    bad = Match { ..good, host: 5000 + good.guest / 10_000 * 10_001 + mistake }
    if jump_sizes(fit(matches)) != [loss] { continue }  // The good matches alone don't show it.

    found = fit(matches + [bad])
    if found.jumps.is_empty() {
      hidden += 1
      continue
    }

    expect jump_sizes(found) == [loss] and found.rate == slow_clock
  }

  expect hidden <= 2
}

test "a bad first match doesn't hide a small dropout among clusters" {
  good = [61, 62, 120, 121, 122, 150, 151].map(tick => Match {
    guest: tick * 480_000,
    host: 5000 + tick * 480_000 + if tick < 122 { 0 } else { 480 },
  })

  bad = Match { guest: 60 * 480_000, host: 5000 + 60 * 480_000 + each(-480, 480) }
  expect fit([bad] + good) == fit(good) and jump_sizes(fit(good)) == [480]
}

test "the order of the matches doesn't matter, and nor do repeats" {
  matches = drifting([0, 0, 9000, 0, 0])
  expect fit(matches.reversed() + List.filled(9, matches[2])) == only_drift
}

test "three matches can overrule the stated sample rate, but two can't" {
  wrong = Rate { host: 160, guest: 147 }
  expect Fitter.fit(drifting([0, 0, 0]), wrong, 240) == only_drift
  expect Fitter.fit(drifting([0, 0]), wrong, 240).rate == wrong
}

test "two matches can show up to 1,000 ppm of drift" {
  ppm = each(990, -990, 1010, -1010)
  matches = [Match { host: 0, guest: 0 }, Match { host: 1_000_000 + ppm, guest: 1_000_000 }]
  rate = fit(matches).rate
  expect rate.host * 1_000_000 == rate.guest * (1_000_000 + if ppm.abs() < 1000 { ppm } else { 0 })
}

test "if no two matches agree, the middle offset stands" {
  matches = [90_000, 0, 40_000].map(host => Match { host, guest: 0 })
  expect fit(matches) == Fit { rate: same_rate, offset: 40_000, jumps: [] }
}

test "an offset is rounded to the nearest sample" {
  quarter = Rate { host: 1, guest: 4 }
  expect Fitter.fit([Match { host: 100, guest: 1 }], quarter, 240).offset == 100
  expect Fitter.fit([Match { host: 100, guest: 3 }], quarter, 240).offset == 99
}

// The jumps, each as the number of matches before it and the shift after it.
fn jumps(shifts: [Int]) -> List<(Int, Int)> {
  found = fit(drifting(shifts))
  expect found.rate == slow_clock and found.offset == 5000
  found.jumps.map(jump => (jump.at / 1_000_000, Int(jump.offset - 5000)))
}

test "a lasting jump is put halfway between two matches, and leaves the drift alone" {
  shift = each(480, 4800, 48_000_000)
  expect fit(drifting([0, 0, 0, shift, shift, shift]))
    == Fit { ..only_drift, jumps: [Jump { at: 3_500_000, offset: 5000 + shift }] }
}

test "a jump that barely exceeds the tolerance needs more matches, since drift explains a few as well" {
  expect fit(drifting([0, 0, 0, 300, 300, 300]))
    == Fit { rate: Rate { host: 6251, guest: 6250 }, offset: 4940, jumps: [] }
  expect jumps(List.filled(6, 0) + List.filled(6, 300)) == [(6, 300)]
}

test "a jump needs two matches before it and three after" {
  expect jumps([0, 0, 9000, 9000, 9000]) == [(2, 9000)]
  expect jumps([0, 0, 0, 0, 9000, 9000]) == []
  expect jumps([0, 0, 0, 0, 9000, 18_000, 14_000]) == []
  expect jumps([-9000, 0, 0, 0, 0]) == []
}

test "a bad match among the confirming ones doesn't hide a jump" {
  expect jumps([0, 0, 0, 9000, -70_000, 9000, 55_000, 9000]) == [(3, 9000)]
}

test "several bad matches in a row don't hide a jump" {
  bad = [-70_000, 55_000, -20_000, 31_000]
  expect jumps([0, 0, 0, 9000, 9000] + bad + [9000]) == [(3, 9000)]
}

test "the confirming matches have to be at three places, all after the matches before the jump" {
  steady = drifting([0, 0, 0, 0, 0, 9000, 9000])
  beside = steady[each(4, 6)]
  twin = Match { guest: beside.guest, host: 5000 + beside.guest / 10_000 * 10_001 + 9001 }
  expect fit(steady + [twin]) == only_drift
}

test "a dropout between two neighboring samples goes between them" {
  matches = [0, 100_000, 200_000, 200_001, 300_000, 400_000].map(guest => Match {
    guest,
    host: guest + if guest <= 200_000 { 0 } else { 9000 },
  })

  expect fit(matches).jumps == [Jump { at: 200_001, offset: 9000 }]
}

test "many dropouts are found, even if the stated sample rate is wrong" {
  matches = drifting(List.filled_by(80, i => i / 8 * 2000))
  found = Fitter.fit(matches, Rate { host: 160, guest: 147 }, 240)
  expect found.rate == slow_clock
  expect found.jumps.map(jump => jump.at) == List.filled_by(9, i => 8_500_000 + i * 8_000_000)
}

test "several jumps are found, either way" {
  expect jumps([0, 0, 0, 900, 900, 900, 9000, 9000, 9000, 2000, 2000, 2000])
    == [(3, 900), (6, 9000), (9, 2000)]
}

test "a jump that's soon undone is only bad matches" {
  steady = List.filled(12, 0)
  expect jumps(steady + List.filled(each(3, 9), 9000) + steady) == []
  expect jumps(steady + List.filled(10, 9000) + steady) == [(12, 9000), (22, 0)]
  expect jumps([0, 0, 0, 9000, 0, 9000, 0, 9000, 0]) == []
}

test "a jump that's soon undone still counts, if its matches are as many as those around it" {
  expect jumps([0, 0] + List.filled(5, 9000) + [0, 0, 0]) == [(2, 9000), (7, 0)]
  expect jumps([0, 0] + List.filled(4, 9000) + [0, 0, 0]) == []
}

test "a jump that's soon undone is only bad matches, even if they put the audio out of order" {
  steady = List.filled(20, 0)
  expect jumps([0, 0, 0] + List.filled(4, -3_500_000) + steady) == []
}

test "two bursts of bad matches in a row are soon undone too" {
  steady = List.filled(20, 0)
  expect jumps(steady + List.filled(3, 9000) + List.filled(3, 500_000) + steady) == []
}

test "two matches are enough to undo a jump, but one isn't" {
  burst = List.filled(20, 0) + List.filled(3, 900_000)
  expect jumps(burst + [0, 0]) == []
  expect jumps(burst + [0]) == [(20, 900_000)]
}

test "bad matches that are out of order don't take a dropout's first matches with them" {
  (before, after) = (List.filled(20, 0), List.filled(20, 9000))
  expect jumps(before + List.filled(3, 9000) + List.filled(4, -15_000_000) + after) == [(20, 9000)]
}

// At the nominal rate the two sides don't agree, so there the burst looks like two real jumps.
test "the drift isn't bent to make a burst look real" {
  matches = drifting(List.filled(5, 0) + List.filled(8, -31_480) + List.filled(4, 0))
  expect Fitter.fit(matches, Rate { host: 100_007, guest: 100_000 }, 240) == only_drift
}

// Up to nine bad matches come in a row, in groups that may point anywhere in the host's recording.
// There are more good ones around them, with two or more on each side. Where a dropout comes first,
// it has its three matches before the burst.
test "a burst of bad matches changes nothing, however they agree and wherever they point" {
  var rng = random.new(u64(each(0..300)))
  loss = each(0, 9000)
  before = rng.between(if loss == 0 { 2 } else { 3 }, 12)
  bad = rng.between(1, 9)
  after = max(2, bad + 1 - before) + rng.below(12)
  lead = List.filled(if loss == 0 { 0 } else { 12 }, 0)

  var shifts = lead + List.filled(before + bad + after, loss), wrong = 0
  first_bad = lead.size + before
  for i in first_bad..first_bad + bad {
    if i == first_bad or rng.below(4) == 0 { wrong = rng.between(-i, 30) * 1_000_000 - 500_000 }
    shifts[i] = wrong
  }

  expected: List<(Int, Int)> = if loss == 0 { [] } else { [(12, loss)] }
  expect jumps(shifts) == expected
  noisy = shifts.map(shift => shift + rng.between(-48, 48))
  expect fit(drifting(noisy)).jumps.size == expected.size
}

// Up to six bursts, of up to nine bad matches each, have two or more good ones on each side. The
// good ones outnumber them all, but may do so only far from the bursts, on either side.
test "bursts of bad matches change nothing, however close together they come" {
  var rng = random.new(u64(each(0..200)))
  loss = each(0, 4800)
  mistakes = [24_000, 24_000, 24_000, -14_400, 9000, 5_500_000].first_items(rng.between(1, 6))

  var errors: List<Int> = [0, 0]
  for _ in 0..rng.between(2, 6) {
    var wrong = 0
    for i in 0..rng.between(1, 9) {
      if i == 0 or rng.below(4) == 0 { wrong = mistakes[rng.below(mistakes.size)] }
      errors.push(wrong)
    }

    errors.grow_by(max(2, rng.below(5)), 0)
  }

  more_good = max(0, 2 * errors.count(error => error != 0) + 1 - errors.size)
  before = [0, more_good, rng.between(0, more_good)][rng.below(3)]
  errors = List.filled(before, 0) + errors + List.filled(more_good - before, 0)

  shifts = List.filled(if loss == 0 { 0 } else { 12 }, 0) + errors.map(error => loss + error)
  expected: List<(Int, Int)> = if loss == 0 { [] } else { [(12, loss)] }
  expect jumps(shifts) == expected
  noisy = shifts.map(shift => shift + rng.between(-48, 48))
  expect fit(drifting(noisy)).jumps.size == expected.size
}

test "matches that would put the audio out of order are bad, however well they agree" {
  expect jumps([0, 0, 0, 0, 0, -3_000_000, -3_000_000, -3_000_000]) == []
  expect jumps([4_000_000, 4_000_000, 4_000_000, 0, 0, 0, 0, 0]) == []
}

test "of groups that are out of order, those with the most matches between them stand" {
  (before, few, after) = (List.filled(20, 0), List.filled(3, 9000), List.filled(20, 20_000))
  expect jumps(before + few + List.filled(4, -15_000_000) + after) == [(20, 9000), (25, 20_000)]
  expect jumps(before + List.filled(4, 15_000_000) + few + after) == [(22, 9000), (27, 20_000)]
}

// The host lacks the guest's audio in up to three gaps, which have four or more good matches on
// each side. Each gap has a bad match inside it, which has the offset from one side of the gap and
// is out of order with the other.
test "a bad match inside a host gap changes nothing, whichever side it agrees with" {
  var rng = random.new(u64(each(0..200)))
  var good = List<Match>(), bad = List<Match>(), host = 60_000_000, guest = 0
  gaps = rng.between(1, 3)
  for side in 0..=gaps {
    for _ in 0..rng.between(4, 20) {
      host += 1_000_100
      guest += 1_000_000
      good.push(Match { host, guest })
    }

    if side == gaps { break }
    ticks = rng.between(200, 5000)
    depth = rng.between(101, ticks + 49)
    bad.push(
      if rng.below(2) == 0 {
        Match { host: host + depth * 10_001, guest: guest + depth * 10_000 }
      } else {
        Match { host: host + (100 - depth) * 10_001, guest: guest + (ticks + 100 - depth) * 10_000 }
      }
    )

    guest += ticks * 10_000
  }

  true_fit = fit(good)
  expect true_fit.rate == slow_clock and true_fit.jumps.size == gaps
  expect fit(good + bad) == true_fit
}

// The host lacks 3,000,000 samples between the first `before` good matches and the next `after`.
// The bad ones have the offset from before the gap, and are at `depths` past the last good match.
fn fit_with_gap(before: Size, after: Size, depths: [Size]) -> Fit {
  good = drifting(List.filled(before + 3, 0) + List.filled(after, -3_000_300))
  last = good[before - 1]
  bad = depths.map(depth => Match {
    host: last.host + depth / 10_000 * 10_001,
    guest: last.guest + depth,
  })

  fit(good[..before] + bad + good[before + 3..])
}

test "a few bad matches inside a host gap change nothing, unless they're half of one side" {
  depths: List<Size> = [3_200_000, 3_400_000]
  expect fit_with_gap(2, 3, depths[..1]) == fit_with_gap(2, 3, [])
  expect fit_with_gap(9, 5, depths) == fit_with_gap(9, 5, [])
  expect fit_with_gap(9, 4, depths).jumps == []
}

test "a bad match that's out of order is left out even if it comes after the gap" {
  expect fit_with_gap(40, 9, [each(4_200_000, 5_200_000)]) == fit_with_gap(40, 9, [])
}

// Leaving out either the bad match or the first good one after the gap would put the rest in order.
test "if either of two matches could be the bad one, a jump has to stand without each" {
  expect fit_with_gap(9, 4, [1_500_000]) == fit_with_gap(9, 4, [])
  expect fit_with_gap(9, 3, [1_500_000]).jumps == []
}

test "matches that are out of order by no more than the tolerance may both be right" {
  expect fit(drifting([0, 0, 0, 0, 0] + List.filled(3, -1_000_100 - 240))).jumps.size == 1
  expect fit(drifting([0, 0, 0, 0, 0] + List.filled(3, -1_000_100 - 241))).jumps.size == 0
}

test "noise that runs one way and then the other isn't a jump" {
  steady = List.filled(20, 0)
  expect fit(drifting(steady + List.filled(5, -130) + List.filled(5, 130) + steady)).jumps == []
}

test "a shift that comes in steps within the tolerance isn't a jump" {
  shifts = List.filled(30, 0) + [100, 150, 340, 340] + List.filled(31, 400)
  expect fit(drifting(shifts)).jumps == []
}

test "a clock that changes speed gradually doesn't jump, even if it ends up far off" {
  bend = each(1, 2, 3, -3)
  expect fit(drifting(List.filled_by(60, i => bend * (i - 30) * (i - 30)))).jumps == []
}

test "any matches get a fit" (first: Match, rest: List<Match>, nominal: Rate, tolerance: Positive) {
  _ = Fitter.fit([first] + rest, nominal, tolerance)
}
