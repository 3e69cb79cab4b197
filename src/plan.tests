// These tests call the real Python.
import json
import random
import ./episode { SampleRate }
import ./helpers { drifting, quiet_spans }
import ./printed { Concern }

const host = Host { sample_rate: 48_000, samples: 30_000_000 }

fn planned(matches: [Match]) -> GuestPlan {
  for_guest(Guest { name: "ann", sample_rate: 48_000, samples: 31_000_000, matches }, host, 240)
}

fn errors(plan: GuestPlan) -> List<Int> { plan.matches.map(each => each.error_samples) }

test "each match gets its error, in the order that it was given" {
  plan = planned(drifting([0, 0, 9000, 0, 0, -30, 0, 0]).reversed())
  expect errors(plan) == [0, 0, 30, 0, 0, -9000, 0, 0]
  expect plan.matches.filter(each => each.status != :in_step).map(each => each.guest) == [3_000_000]
}

test "a match is in step up to the tolerance, and off beyond it" {
  sign = each(1, -1)
  expect planned(drifting([0, 0, 0, 240 * sign, 0, 0, 0])).matches[3].status == :in_step
  expect planned(drifting([0, 0, 0, 241 * sign, 0, 0, 0])).matches[3].status == :off
}

test "a match in skipped audio is measured from the cut" {
  stray = Match { host: 29_999_000, guest: 30_900_000 }
  expect planned(drifting([0, 0, 0]) + [stray]).matches[3]
    == MatchResult { host: 29_999_000, guest: 30_900_000, error_samples: 1000, status: :skipped }
}

test "three skipped matches that agree with each other are a concern" {
  elsewhere =
    List.filled_by(3, i => Match { host: 1000 + i * 10_001, guest: 30_500_000 + i * 10_000 })
  plan = planned(drifting(List.filled(20, 0)) + elsewhere)
  expect plan.matches[20..].all(each => each.status == :skipped) and plan.concern == :lasting_error
}

// The guest's clock is 100 ppm slow, so at the stated rates these two differ by 480 samples more.
test "two skipped matches at an end agree or differ at the fitted rate" {
  (extra, expected): (Int, Concern?) =
    each((240, :unsure_end), (-240, :unsure_end), (241, none), (-241, none))
  played = List.filled_by(6, i => Match { host: i * 4_800_480, guest: i * 4_410_000 })
  matches = played + [
    Match { host: 1000, guest: 28_000_000 },
    Match { host: 1000 + 4_800_480 + extra, guest: 28_000_000 + 4_410_000 },
  ]
  plan =
    for_guest(Guest { name: "ann", sample_rate: 44_100, samples: 33_000_000, matches }, host, 240)
  expect plan.matches[6..].all(each => each.status == :skipped) and plan.concern == expected
}

test "a good match at the host's first sample is no concern, even if it's just skipped" {
  later = [1_000_000, 2_000_000, 3_000_000].map(at => Match { host: at, guest: at + 5000 })
  plan = planned([Match { host: 0, guest: 4980 }] + later)
  expect plan.matches[0].status == :skipped and plan.concern is none
}

test "a dropout's silence is as long as the audio that was lost" {
  plan = planned(drifting([0, 0, 0, 4800, 4800, 4800]))
  expect plan.segments.filter(each => each.reason == :dropout) == [
    Correction {
      action: :silence,
      reason: :dropout,
      guest_start: 3_500_000,
      guest_samples: 0,
      output_start: 3_505_350,
      output_samples: 4800,
      window: Span { start: 3_000_001, end: 4_000_000 },
      placed: :halfway,
    },
  ]
  expect errors(plan) == [0, 0, 0, 0, 0, 0]
}

fn interruptions(plan: GuestPlan) -> List<Correction> {
  plan.segments.filter(each => each.reason is :dropout | :host_gap)
}

// The guest records `cut` samples that the host lacks, somewhere between the third match and the
// fourth. Apart from those, the two are 1,000,000 samples apart.
test "a host gap of any length is skipped, and spares the matches on both sides" {
  cut = each(4800, 900_000, 3_000_000, 20_000_000)
  plan = planned(List.filled_by(6, i => {
    Match { host: (i + 1) * 1_000_000, guest: (i + 1) * 1_000_000 + if i < 3 { 0 } else { cut } }
  }))

  expect interruptions(plan) == [
    Correction {
      action: :skip,
      reason: :host_gap,
      guest_start: 3_500_000,
      guest_samples: cut,
      output_start: 3_500_000,
      output_samples: 0,
      window: Span { start: 3_000_001, end: 4_000_000 + cut },
      placed: :halfway,
    },
  ]
  expect plan.matches.all(each => each.status == :in_step and each.error_samples == 0)
}

test "a host gap fits exactly between matches that touch it, at any sample rate" {
  (sample_rate, step): (SampleRate, Int) = each((48_000, 6), (96_000, 12), (8000, 1))
  cut = 100_000 * step
  matches = [0, 100_000, 199_999, 200_001, 300_000, 400_000].map(tick => Match {
    host: 6 * tick,
    guest: step * tick + if tick < 200_000 { 0 } else { cut },
  })

  plan = for_guest(Guest { name: "ann", sample_rate, samples: 6 * cut, matches }, host, 240)
  expect interruptions(plan).map(each => (each.guest_start, each.guest_samples))
    == [(200_000 * step, cut)]
  expect errors(plan) == [0, 0, 0, 0, 0, 0]
}

test "the matches that confirm a jump may use all of the tolerance" {
  sign = each(1, -1)
  shifts = List.filled(12, 0) + [9000, 9000 + 240 * sign, 9000]
  expect interruptions(planned(drifting(shifts))).map(each => each.output_samples) == [9000]
}

test "good matches that use most of the tolerance don't look like a dropout" {
  plan = planned(drifting([100, 30, -190, 110, -190, -140, 200, 160, 190, 70, 170, 10]))
  expect interruptions(plan) == []
}

// Noise this large can really line up as a step, so no fitter could get every recording right.
test "noise up to the tolerance rarely adds or hides a jump" {
  set_time_limit(120s)
  noise = each(160, 200, 240)
  loss = each(0, 9000)
  var rng = random.new(1), wrong = 0
  for _ in 0..100 {
    shifts = List.filled_by(28, i => rng.between(-noise, noise) + if i < 14 { 0 } else { loss })
    if interruptions(planned(drifting(shifts))).size != loss.sign() { wrong += 1 }
  }

  expect wrong <= 3
}

// The matches are 10,000,000,000 of the guest's samples apart, so each extra one is 0.0001 ppm.
test "the limit on drift goes by the number that's printed, either way and at any sample rate" {
  (extra, printed) = each((2_000_004, 200.0), (2_000_006, 200.001))
  sign = each(1, -1)
  (sample_rate, host_step): (SampleRate, Int) =
    each((48_000, 10_000_000_000), (16_000, 30_000_000_000))
  guest_step = 10_000_000_000 + sign * extra
  matches = List.filled_by(3, i => Match { host: i * host_step, guest: i * guest_step })
  guest = Guest { name: "ann", sample_rate, samples: 3 * guest_step, matches }
  plan = for_guest(guest, Host { sample_rate: 48_000, samples: 3 * host_step }, 240)
  expect plan.drift_ppm == F64(sign) * printed
  expect plan.concern == if printed == 200.0 { none } else { :odd_drift }
}

// Makes up an hour's recording whose drift and dropouts are known. Its 120 matches are up to 1 ms
// off, and every seventh is plain wrong.
test "known drift and dropouts are recovered from noisy matches" {
  var rng = random.new(u64(each(0..20)))
  sample_rate: SampleRate = each(16_000, 44_100, 96_000)
  ppm = rng.between(-300, 300)
  losses = List.filled_by(rng.below(4), _ => rng.between(960, 96_000))
  start = rng.between(-96_000, 96_000)

  var matches = List<Match>()
  for i in 0..120 {
    guest = (30 * i + rng.between(10, 25)) * Int(sample_rate)
    elapsed = guest / Int(sample_rate) * 48_000 * 1_000_000 / (1_000_000 + ppm)
    mistake = if i % 7 == 3 { rng.between(1000, 200_000) * (1 - i % 2 * 2) } else { 0 }
    lost = losses.first_items(i / 30).sum()
    matches.push(Match { guest, host: start + elapsed + lost + rng.between(-48, 48) + mistake })
  }

  plan = for_guest(
    Guest { name: "ann", sample_rate, samples: 3600 * Int(sample_rate), matches },
    Host { sample_rate: 48_000, samples: 3610 * 48_000 },
    240,
  )

  expect (plan.drift_ppm - F64(ppm)).abs() < 1.0
  jumps = interruptions(plan)
  expect jumps.size == losses.size
  for i, jump in jumps { expect (jump.output_samples - losses[i]).abs() <= 96 }
  expect plan.concern
    == if jumps.any(jump => jump.output_samples > 48_000) {
      :long_jump
    } else if plan.drift_ppm.abs() > 200.0 {
      :odd_drift
    } else {
      none
    }

  for i, reported in plan.matches { expect (reported.status == :in_step) == (i % 7 != 3) }
}

test "any valid guest gets a plan" (
  first: Match,
  rest: List<Match>,
  rates: (SampleRate, SampleRate),
  spare: (u8, u8),
  tolerance: Positive,
) {
  matches = [first] + rest
  guest_samples = Size.of((matches.map(pair => pair.guest).max() else 0) + 1 + spare.0) else return
  host_samples = Size.of((matches.map(pair => pair.host).max() else 0) + 1 + spare.1) else return
  guest = Guest { name: "ann", sample_rate: rates.0, samples: guest_samples, matches }
  plan = for_guest(guest, Host { sample_rate: rates.1, samples: host_samples }, tolerance)
  expect json.encode(plan.drift_ppm) != "null" and plan.matches.size == matches.size
}

// Short steps and a few shifts give ties, repeats and many jumps, some of them impossible.
test "a crowd of small jumps gets a plan" (steps: List<(u8, u8, i8)>) {
  var matches: List<Match> = [Match { host: 200, guest: 0 }], guest = 0
  for (count, gap, shift) in steps {
    for _ in 0..count % 5 {
      guest += gap % 40
      matches.push(Match { guest, host: 200 + guest + shift })
    }
  }

  recording = Guest { name: "ann", sample_rate: 8000, samples: guest + 1, matches }
  plan = for_guest(recording, Host { sample_rate: 8000, samples: guest + 400 }, 2)
  expect plan.matches.size == matches.size
}

// The jumps are close together here, so some stretches are only a few samples long.
test "a crowd of small jumps can be moved, at any sample rate" (
  steps: List<(u8, u8, i8)>,
  pauses: List<(u16, u8)>,
  marks: List<u16>,
) {
  (times, per) = each((1, 1), (5, 1), (1, 3))
  var matches: List<Match> = [Match { host: 200, guest: 0 }], at = 0
  for (count, gap, shift) in steps {
    for _ in 0..count % 5 {
      at += gap % 40
      matches.push(Match { guest: at, host: 200 + at * times / per + shift })
    }
  }

  spans: List<(Size, Size)> =
    pauses.map(((start, length)) => { (start % (at + 1), min(start % (at + 1) + length, at) + 1) })

  guest = Guest { name: "ann", sample_rate: SampleRate(8000 * per), samples: at + 1, matches }
  listed = Guest { ..guest, quiet: quiet_spans(spans), splices: marks.map(mark => mark % (at + 1)) }
  recorder = Host { sample_rate: SampleRate(8000 * times), samples: at * times / per + 400 }
  expect for_guest(listed, recorder, 2).segments.map(each => (each.reason, each.window))
    == for_guest(guest, recorder, 2).segments.map(each => (each.reason, each.window))
}
