// The correction list, in the shape that it's written in.
import json { Json }
import ./episode { Episode, Guest, Host, Match }
import ./evidence { Evidence, is_confirmed }
import ./fitter { Fit, Fitter, Positive, Rate }
import ./hints { Hints, Placed }
import ./layout
import ./placement
import ./review { Concern, MatchResult, Status }
import ./rules
import ./segment { Action, Reason, Segment, Span, Stretch }
import ./track { Cursor, Track }
import ./window

pub data Plan {
  sample_rate: u32,
  samples: Size,
  tolerance_samples: Positive,
  guests: List<GuestPlan>,
}

pub data GuestPlan {
  name: Text,
  drift_ppm: F64,
  concern: Concern?,
  segments: List<Correction>,
  matches: List<MatchResult>,
}

pub data Correction {
  action: Action,
  reason: Reason,
  guest_start: Size,
  guest_samples: Size,
  output_start: Size,
  output_samples: Size,

  // Only a jump has these.
  window: Span? = none,
  placed: Placed? = none,
}

pub Plan is Json

// `tolerance` is how far off a good match may be, in the host's samples.
pub fn for_episode(episode: Episode, tolerance: Positive) -> Plan {
  claim result.sample_rate == episode.host.sample_rate and result.samples == episode.host.samples
  claim result.tolerance_samples == tolerance

  // Each guest gets their own plan, in the order given.
  claim result.guests.size == episode.guests.size
  claim every i, guest in episode.guests {
    rules.is_plan_for(result.guests[i], guest, episode.host, tolerance)
  }

  Plan {
    sample_rate: episode.host.sample_rate,
    samples: episode.host.samples,
    tolerance_samples: tolerance,
    guests: episode.guests.map(guest => for_guest(guest, episode.host, tolerance)),
  }
}

fn for_guest(guest: Guest, host: Host, tolerance: Positive) -> GuestPlan {
  claim rules.is_plan_for(result, guest, host, tolerance)
  claim any Fitter.fit(_, _, _) returned answer {
    rules.has_due_concern_at(answer.rate, result, guest, host, tolerance)
  }

  // Python is asked about this guest, at the same tolerance.
  claim before Fitter.fit(asked_matches, asked_rate, asked_tolerance) {
    asked_matches == guest.matches
      and asked_rate.host == host.sample_rate
      and asked_rate.guest == guest.sample_rate
      and asked_tolerance == tolerance
  }

  // The plan is made from its answer as it came.
  claim any Fitter.fit(_, _, _) returned answer {
    identical(result, for_fit(answer, guest, host, tolerance))
  }

  nominal = Rate { host: host.sample_rate, guest: guest.sample_rate }
  for_fit(Fitter.fit(guest.matches, nominal, tolerance), guest, host, tolerance)
}

// The plan that follows from Python's answer.
pub fn for_fit(fit: Fit, guest: Guest, host: Host, tolerance: Positive) -> GuestPlan {
  claim rules.is_plan_for(result, guest, host, tolerance)
  claim rules.has_due_concern_at(fit.rate, result, guest, host, tolerance)

  end = Cursor { guest: guest.samples, output: host.samples }
  halfway = layout.lay_out(fit, end, Evidence(guest.matches, tolerance))
  windows = window.windows(halfway.track)
  hints = Hints(guest.quiet else [], guest.splices)
  track = placement.place_jumps(halfway, windows, hints)
  matches = guest.matches.map(pair => match_result(track, pair, tolerance))
  segments = corrections(track, windows, hints)
  prove every reported in matches {
    any each in segments { rules.leaves_result(each, reported, tolerance) }
  }

  nominal = Rate { host: host.sample_rate, guest: guest.sample_rate }
  drift = drift_ppm(fit.rate, nominal)
  knows_speech = guest.quiet is not none
  GuestPlan {
    name: guest.name,
    drift_ppm: drift,
    concern: review.concern(matches, segments, fit.rate, nominal, drift, tolerance, knows_speech),
    segments,
    matches,
  }
}

fn match_result(track: Track, pair: Match, tolerance: Positive) -> MatchResult {
  claim result.host == pair.host and result.guest == pair.guest
  claim any segment in track.segments {
    rules.leaves_result(correction(segment), result, tolerance)
  }

  segment = track.segment_at(pair.guest)
  error = Int(segment.error_at(pair))
  status: Status = if segment.reason.action == :skip {
    :skipped
  } else if error.abs() <= tolerance {
    :in_step
  } else {
    :off
  }

  MatchResult { host: pair.host, guest: pair.guest, error_samples: error, status }
}

// How much faster the guest's clock ran than the host's, to three places. No length comes from it,
// but `odd_drift` goes by this rounded number, since that's the one that people read.
fn drift_ppm(fitted: Rate, nominal: Rate) -> F64 {
  speed = F64(fitted.guest) / F64(fitted.host) * F64(nominal.host) / F64(nominal.guest)
  ppm = ((speed - 1.0) * 1e9).round() / 1e3
  if ppm == 0.0 { 0.0 } else { ppm }  // Never write -0.
}

fn corrections(track: Track, windows: [Span?], hints: Hints) -> List<Correction> {
  require windows.size == track.segments.size
  claim result.size == track.segments.size and every i, segment in track.segments {
    Correction { ..result[i], window: none, placed: none } == correction(segment)
  }

  claim rules.has_confirmed_gaps(
    result, track.evidence.matches, track.end.output, track.evidence.tolerance,
  )

  prove every i in 1..track.segments.size {
    if track.segments[i].reason == :drift {
      if is_confirmed(track.segments[i - 1], track.segments[i], track.evidence) {
        rules.is_confirmed(
          correction(track.segments[i - 1]),
          correction(track.segments[i]),
          track.evidence.matches,
          track.evidence.tolerance,
        )
      }
    }
  } by {
    stays_confirmed(track.segments[i - 1], track.segments[i], track.evidence)
  }

  List.filled_by(windows.size, i => {
    segment = track.segments[i]
    placed: Placed? = if segment.is_jump() { hints.placed(segment) } else { none }
    Correction { ..correction(segment), window: windows[i], placed }
  })
}

proof fn stays_confirmed(gap: Segment, next: Stretch, evidence: Evidence) {
  claim if is_confirmed(gap, next, evidence) {
    rules.is_confirmed(correction(gap), correction(next), evidence.matches, evidence.tolerance)
  }
}

fn correction(segment: Segment) -> Correction {
  Correction {
    action: segment.reason.action,
    reason: segment.reason,
    guest_start: segment.guest.start,
    guest_samples: segment.guest.size(),
    output_start: segment.output.start,
    output_samples: segment.output.size(),
  }
}
