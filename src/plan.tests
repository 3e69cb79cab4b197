// These tests call the real Python.
import ./helpers { drifting }

const host = Host { sample_rate: 48_000, samples: 30_000_000 }

fn planned(matches: [Match]) -> GuestPlan {
  for_guest(Guest { name: "ann", sample_rate: 48_000, samples: 31_000_000, matches }, host, 240)
}

fn errors(plan: GuestPlan) -> List<Int> { plan.matches.map(each => each.error_samples) }

test "each match gets its error, in the order that it was given" {
  plan = planned(drifting([0, 0, 9000, 0, 0, -30, 0, 0]).reversed())
  expect errors(plan) == [0, 0, 30, 0, 0, -9000, 0, 0]
  expect plan.matches.filter(each => each.status != :in_step).map(each => each.guest) == [3_000_000]
}

test "a match is in step up to the tolerance, and off beyond it" {
  sign = each(1, -1)
  expect planned(drifting([0, 0, 0, 240 * sign, 0, 0, 0])).matches[3].status == :in_step
  expect planned(drifting([0, 0, 0, 241 * sign, 0, 0, 0])).matches[3].status == :off
}

test "a match in skipped audio is measured from the cut" {
  stray = Match { host: 29_999_000, guest: 30_900_000 }
  expect planned(drifting([0, 0, 0]) + [stray]).matches[3]
    == MatchResult { host: 29_999_000, guest: 30_900_000, error_samples: 1000, status: :skipped }
}
