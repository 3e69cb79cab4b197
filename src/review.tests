import ./printed { Status }

fn results(errors: [Int]) -> List<MatchResult> {
  List.filled_by(errors.size, i => {
    status: Status = if errors[i].abs() <= 5 { :in_step } else { :off }
    MatchResult { host: i * 100, guest: i * 100, error_samples: errors[i], status }
  })
}

fn played(start: Size, end: Size) -> Correction {
  Correction {
    action: :resample,
    reason: :drift,
    guest_start: start,
    guest_samples: end - start,
    output_start: start,
    output_samples: end - start,
  }
}

fn concern_with(matches: [MatchResult], segments: [Correction]) -> Concern? {
  plan = GuestPlan { name: "ann", drift_ppm: 0.0, concern: none, segments, matches }
  guest = Guest { name: "ann", sample_rate: 8000, samples: 6000, matches: [] }
  concern(
    plan,
    guest,
    Host { sample_rate: 8000, samples: 2000 },
    Rate { host: 8000, guest: 8000 },
    5,
  )
}

// The track is 2,000 samples long, and plays the start of the recording as it is.
fn concern_for(matches: [MatchResult]) -> Concern? { concern_with(matches, [played(0, 2000)]) }

test "up to a quarter of the matches may be off, and a repeat counts once" {
  one_in_four = results([0, 90, 0, 0])
  expect concern_for(one_in_four + [one_in_four[1], one_in_four[1]]) is none
  expect concern_for(results([0, 90, 0, 0, -90, 0, 0])) == :poor_fit
}

test "a plan that plays none of its matches is a poor fit" {
  expect concern_for([MatchResult { host: 0, guest: 9, error_samples: 0, status: :skipped }])
    == :poor_fit
}

fn skipped(guest: Size, error_samples: Int) -> MatchResult {
  MatchResult { host: 2000 - error_samples, guest, error_samples, status: :skipped }
}

test "a skipped match counts against a plan, as one that's off does" {
  expect concern_for(results([0, 0, 0]) + [skipped(5000, 900)]) is none
  expect concern_for(results([0, 0]) + [skipped(5000, 900)]) == :poor_fit
}

test "a match that's skipped within the tolerance of the cut counts neither way" {
  expect concern_for(results([0]) + [skipped(2005, 5)]) is none
  expect concern_for(results([0]) + [each(skipped(2006, 5), skipped(2005, 6))]) == :poor_fit
  expect concern_for(results([0, 90, 0]) + [skipped(2005, 5)]) == :poor_fit
}

test "three skipped neighbors are a concern, whether or not they agree on an offset" {
  steady = results(List.filled(9, 0)) + [skipped(5000, 900), skipped(5100, 800)]
  expect concern_for(steady + [skipped(5200, each(695, 705, 694, 706, 800))]) == :lasting_error
}

test "three neighbors that are off together are a concern, in any order" {
  steady = List.filled(9, 0)
  together = results(steady + [90, 95, 100])
  expect concern_for(together[10..] + together[..10]) == :lasting_error
  expect concern_for(results([90, 95, 100] + steady)) == :lasting_error
  expect concern_for(results(steady + [90, 95, 100, 0])) == :lasting_error
  expect concern_for(results(steady + [89, 95, 100, 0])) is none
  expect concern_for(results(steady + [90, 95, 101, 0])) is none
  expect concern_for(results(steady + [90, 90, 0, 90])) is none
}

test "three neighbors that disagree are a concern at either end" {
  (steady, apart) = (List.filled(9, 0), each([89, 95, 100], [90, 95, 101]))
  expect concern_for(results(steady + apart)) == :lasting_error
  expect concern_for(results(apart + steady)) == :lasting_error
  expect concern_for(results([0] + apart + steady)) is none
}

// The misses are at 900, 1,000 and 1,100, between matches that are in step at 800 and 1,200.
test "three neighbors that disagree are a concern if a jump comes between the good ones beside them" {
  matches = results(List.filled(9, 0) + [50, 70, 90] + List.filled(3, 0))
  (at, expected): (Size, Concern?) =
    each((800, none), (801, :lasting_error), (1200, :lasting_error), (1201, none))
  silence = Correction {
    action: :silence,
    reason: :dropout,
    guest_start: at,
    guest_samples: 0,
    output_start: at,
    output_samples: 10,
  }

  segments = [played(0, at), silence, Correction { ..played(at, 2000), output_start: at + 10 }]
  expect concern_with(matches, segments) == expected
}

test "two that are off together are a concern at either end, but not in the middle" {
  steady = List.filled(6, 0)
  expect concern_for(results([90, each(85, 95)] + steady)) == :unsure_end
  expect concern_for(results(steady + [90, each(85, 95)])) == :unsure_end
  expect concern_for(results([90, each(84, 96)] + steady)) is none
  expect concern_for(results(steady + [90, each(84, 96)])) is none
  expect concern_for(results([0, 90, 90] + steady + [90, 90, 0] + steady)) is none
}

test "one missed match at an end is no concern, even if it's repeated" {
  matches = results([90] + List.filled(10, 0) + [90])
  expect concern_for(matches + [matches[0], matches[11]]) is none
}

test "a match that isn't counted doesn't hide an unsure end" {
  steady = results(List.filled(6, 0))
  expect concern_for(results(List.filled(6, 0) + [90, 90]) + [skipped(2005, 5)]) == :unsure_end

  // The first of these is off, and needs the same shift as the last, which is skipped.
  off = MatchResult { host: 500, guest: 1500, error_samples: 1000, status: :off }
  expect concern_for(steady + [off, skipped(2005, 5), skipped(2500, 500)]) == :unsure_end
}
