// The steps that plan a guest, from their matches to the plan that's printed.
part proofs/plan

import ./episode { Episode, Guest, Host }
import ./evidence { Evidence }
import ./fitter { Fit, Fitter, Positive, Rate }
import ./hints { Hints }
import ./layout { Layout }
import ./listing { is_written }
import ./placement
import ./printed { GuestPlan, Plan }
import ./review
import ./rules
import ./track { Cursor }
import ./window

// `tolerance` is how far off a good match may be, in the host's samples.
pub fn for_episode(episode: Episode, tolerance: Positive) -> Plan {
  claim result.sample_rate == episode.host.sample_rate and result.samples == episode.host.samples
  claim result.tolerance_samples == tolerance

  // Each guest gets their own plan, in the order given.
  claim result.guests.size == episode.guests.size
  claim every i, guest in episode.guests {
    rules.is_plan_for(result.guests[i], guest, episode.host, tolerance)
  }

  Plan {
    sample_rate: episode.host.sample_rate,
    samples: episode.host.samples,
    tolerance_samples: tolerance,
    guests: episode.guests.map(guest => for_guest(guest, episode.host, tolerance)),
  }
}

fn for_guest(guest: Guest, host: Host, tolerance: Positive) -> GuestPlan {
  claim rules.is_plan_for(result, guest, host, tolerance)
  claim any Fitter.fit(_, _, _) returned answer {
    rules.has_due_concern_at(answer.rate, result, guest, host, tolerance)
  }

  // Python is asked about this guest, at the same tolerance.
  claim before Fitter.fit(asked_matches, asked_rate, asked_tolerance) {
    asked_matches == guest.matches
      and asked_rate.host == host.sample_rate
      and asked_rate.guest == guest.sample_rate
      and asked_tolerance == tolerance
  }

  // The plan is made from its answer as it came.
  claim any Fitter.fit(_, _, _) returned answer {
    identical(result, for_fit(answer, guest, host, tolerance))
  }

  fit = Fitter.fit(guest.matches, nominal_rate(guest, host), tolerance)
  for_fit(fit, guest, host, tolerance)
}

// The plan that follows from Python's answer.
pub fn for_fit(fit: Fit, guest: Guest, host: Host, tolerance: Positive) -> GuestPlan {
  claim rules.is_plan_for(result, guest, host, tolerance)
  claim rules.has_due_concern_at(fit.rate, result, guest, host, tolerance)

  // What's written is the layout with its jumps placed, so the claims on both of those hold of it.
  spec laid = halfway_layout(fit, guest, host, tolerance)
  spec due_windows = window.windows(laid.track)
  spec placed = placement.place_jumps(laid, due_windows, hints_of(guest))
  claim is_written(result, placed, due_windows, guest.matches)
  claim identical(result.drift_ppm, drift_ppm(fit.rate, nominal_rate(guest, host)))

  halfway = halfway_layout(fit, guest, host, tolerance)
  windows = window.windows(halfway.track)
  hints = hints_of(guest)
  track = placement.place_jumps(halfway, windows, hints)
  matches = listing.match_results(track, guest.matches)
  segments = listing.corrections(track, windows, hints)
  proof segments_keep_rules(segments, track, guest, host)
  proof results_keep_rules(matches, segments, track)
  proof places_keep_rules(segments, track, windows, hints, guest)

  var planned = GuestPlan {
    name: guest.name,
    drift_ppm: drift_ppm(fit.rate, nominal_rate(guest, host)),
    concern: none,
    segments,
    matches,
  }

  planned.concern = review.concern(planned, guest, host, fit.rate, tolerance)
  proof misses_keep_rules(planned, fit.rate, guest, host, tolerance)
  planned
}

fn nominal_rate(guest: Guest, host: Host) -> Rate {
  Rate { host: host.sample_rate, guest: guest.sample_rate }
}

fn halfway_layout(fit: Fit, guest: Guest, host: Host, tolerance: Positive) -> Layout {
  // The claims on `for_fit` use this too, so it has a claim of its own.
  claim result == layout.lay_out(
    fit,
    Cursor { guest: guest.samples, output: host.samples },
    Evidence(guest.matches, tolerance),
  )

  end = Cursor { guest: guest.samples, output: host.samples }
  layout.lay_out(fit, end, Evidence(guest.matches, tolerance))
}

fn hints_of(guest: Guest) -> Hints { Hints(guest.quiet else [], guest.splices) }

// How much faster the guest's clock ran than the host's, to three places. No length comes from it,
// but `odd_drift` goes by this rounded number, since that's the one that people read.
fn drift_ppm(fitted: Rate, nominal: Rate) -> F64 {
  speed = F64(fitted.guest) / F64(fitted.host) * F64(nominal.host) / F64(nominal.guest)
  ppm = ((speed - 1.0) * 1e9).round() / 1e3
  if ppm == 0.0 { 0.0 } else { ppm }  // Never write -0.
}
