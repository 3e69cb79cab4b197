fn results(errors: [Int]) -> List<MatchResult> {
  List.filled_by(errors.size, i => {
    status: Status = if errors[i].abs() <= 5 { :in_step } else { :off }
    MatchResult { host: i * 100, guest: i * 100, error_samples: errors[i], status }
  })
}

test "up to a quarter of the matches may be off, and a repeat counts once" {
  one_in_four = results([0, 90, 0, 0])
  expect concern(one_in_four + [one_in_four[1], one_in_four[1]], 5) is none
  expect concern(results([0, 90, 0, 0, -90, 0, 0]), 5) == :poor_fit
}

test "a plan that plays none of its matches is a poor fit" {
  expect concern([MatchResult { host: 0, guest: 9, error_samples: 0, status: :skipped }], 5)
    == :poor_fit
}

test "skipped matches count neither for a plan nor against it" {
  skipped = List.filled_by(9, i => {
    MatchResult { host: i, guest: 5000 + i, error_samples: 900, status: :skipped }
  })

  expect concern(results([0]) + skipped, 5) is none
  expect concern(results([0, 90, 0]) + skipped, 5) == :poor_fit
}

test "three neighbors that are off together are a concern, in any order" {
  steady = List.filled(9, 0)
  together = results(steady + [90, 95, 100])
  expect concern(together[10..] + together[..10], 5) == :lasting_error
  expect concern(results([90, 95, 100] + steady), 5) == :lasting_error
  expect concern(results(steady + [89, 95, 100]), 5) is none
  expect concern(results(steady + [90, 95, 101]), 5) is none
  expect concern(results(steady + [90, 90, 0, 90]), 5) is none
}
