// The steps that plan a guest, from their matches to the plan that's printed.
part proofs/plan

import ./episode { Episode, Guest, Host, Match }
import ./evidence { Evidence, are_same, is_confirmed, is_in_step }
import ./fitter { Fit, Fitter, Positive, Rate }
import ./hints { Hints }
import ./layout { Layout }
import ./moves { stays_in_step }
import ./placement
import ./printed { Correction, GuestPlan, MatchResult, Placed, Plan, Status }
import ./review
import ./rules
import ./segment { Segment, Span, Stretch }
import ./track { Cursor, Track, may_become }
import ./window

// `tolerance` is how far off a good match may be, in the host's samples.
pub fn for_episode(episode: Episode, tolerance: Positive) -> Plan {
  claim result.sample_rate == episode.host.sample_rate and result.samples == episode.host.samples
  claim result.tolerance_samples == tolerance

  // Each guest gets their own plan, in the order given.
  claim result.guests.size == episode.guests.size
  claim every i, guest in episode.guests {
    rules.is_plan_for(result.guests[i], guest, episode.host, tolerance)
  }

  Plan {
    sample_rate: episode.host.sample_rate,
    samples: episode.host.samples,
    tolerance_samples: tolerance,
    guests: episode.guests.map(guest => for_guest(guest, episode.host, tolerance)),
  }
}

fn for_guest(guest: Guest, host: Host, tolerance: Positive) -> GuestPlan {
  claim rules.is_plan_for(result, guest, host, tolerance)
  claim any Fitter.fit(_, _, _) returned answer {
    rules.has_due_concern_at(answer.rate, result, guest, host, tolerance)
  }

  // Python is asked about this guest, at the same tolerance.
  claim before Fitter.fit(asked_matches, asked_rate, asked_tolerance) {
    asked_matches == guest.matches
      and asked_rate.host == host.sample_rate
      and asked_rate.guest == guest.sample_rate
      and asked_tolerance == tolerance
  }

  // The plan is made from its answer as it came.
  claim any Fitter.fit(_, _, _) returned answer {
    identical(result, for_fit(answer, guest, host, tolerance))
  }

  fit = Fitter.fit(guest.matches, nominal_rate(guest, host), tolerance)
  for_fit(fit, guest, host, tolerance)
}

// The plan that follows from Python's answer.
pub fn for_fit(fit: Fit, guest: Guest, host: Host, tolerance: Positive) -> GuestPlan {
  claim rules.is_plan_for(result, guest, host, tolerance)
  claim rules.has_due_concern_at(fit.rate, result, guest, host, tolerance)

  // What's written is the layout with its jumps placed, so the claims on both of those hold of it.
  spec laid = halfway_layout(fit, guest, host, tolerance)
  spec due_windows = window.windows(laid.track)
  spec placed = placement.place_jumps(laid, due_windows, hints_of(guest))
  claim is_written(result, placed, due_windows, guest.matches)
  claim identical(result.drift_ppm, drift_ppm(fit.rate, nominal_rate(guest, host)))

  halfway = halfway_layout(fit, guest, host, tolerance)
  windows = window.windows(halfway.track)
  hints = hints_of(guest)
  track = placement.place_jumps(halfway, windows, hints)
  matches = match_results(track, guest.matches, tolerance)
  segments = corrections(track, windows, hints)
  proof segments_keep_rules(segments, track, guest, host)
  proof results_keep_rules(matches, segments, track, tolerance)
  proof places_keep_rules(segments, track, windows, hints, guest)

  var planned = GuestPlan {
    name: guest.name,
    drift_ppm: drift_ppm(fit.rate, nominal_rate(guest, host)),
    concern: none,
    segments,
    matches,
  }

  planned.concern = review.concern(planned, guest, host, fit.rate, tolerance)
  proof misses_keep_rules(planned, fit.rate, guest, host, tolerance)
  planned
}

// The lists never add or remove a jump, move one out of its window, or put out of step a match
// that's in step without them. Python never sees them, so its answer is the same either way.
pub proof fn lists_only_move_jumps(fit: Fit, guest: Guest, host: Host, tolerance: Positive) {
  spec without_lists = Guest { ..guest, quiet: none, splices: [] }
  claim if for_fit(fit, without_lists, host, tolerance) returns halfway {
    rules.has_true_windows(halfway)
      and if for_fit(fit, guest, host, tolerance) returns moved {
        rules.only_moves_jumps(halfway, moved)
      }
  }

  if for_fit(fit, without_lists, host, tolerance) returns halfway {
    laid = halfway_layout(fit, without_lists, host, tolerance)
    windows = window.windows(laid.track)
    windows_keep_rules(halfway, laid.track, windows, guest.matches)
    if for_fit(fit, guest, host, tolerance) returns moved {
      prove laid == halfway_layout(fit, guest, host, tolerance)
      track = placement.place_jumps(laid, windows, hints_of(guest))
      prove is_written(moved, track, windows, guest.matches)
      moves_keep_rules(halfway, moved, laid.track, track, windows, guest.matches)
    }
  }
}

fn nominal_rate(guest: Guest, host: Host) -> Rate {
  Rate { host: host.sample_rate, guest: guest.sample_rate }
}

fn halfway_layout(fit: Fit, guest: Guest, host: Host, tolerance: Positive) -> Layout {
  // The claims on `for_fit` use this too, so it has a claim of its own.
  claim result == layout.lay_out(
    fit,
    Cursor { guest: guest.samples, output: host.samples },
    Evidence(guest.matches, tolerance),
  )

  end = Cursor { guest: guest.samples, output: host.samples }
  layout.lay_out(fit, end, Evidence(guest.matches, tolerance))
}

fn hints_of(guest: Guest) -> Hints { Hints(guest.quiet else [], guest.splices) }

// The plan lists the track's segments with these windows, and says which matches it puts in step.
spec fn is_written(plan: GuestPlan, track: Track, windows: [Span?], matches: [Match]) -> Bool {
  writes_all(plan.segments, track)
    and windows.size == plan.segments.size
    and (every i, each in plan.segments { each.window == windows[i] })
    and plan.matches.size == matches.size
    and every i, pair in matches { reports(plan.matches[i], pair, track) }
}

spec fn writes_all(segments: [Correction], track: Track) -> Bool {
  segments.size == track.segments.size
    and every i, segment in track.segments { writes(segments[i], segment) }
}

spec fn writes(each: Correction, segment: Segment) -> Bool {
  Correction { ..each, window: none, placed: none } == correction(segment)
    and (each.placed is not none) == segment.is_jump()
}

spec fn is_placed(each: Correction, segment: Segment, hints: Hints) -> Bool {
  if not segment.is_jump() { return true }
  each.placed == rules.due_place(
    segment.reason, segment.guest.start, segment.guest.end, hints.quiet, hints.splices,
  )
}

spec fn reports(reported: MatchResult, pair: Match, track: Track) -> Bool {
  reported.host == pair.host
    and reported.guest == pair.guest
    and (reported.status == :in_step)
      == track.segments.any(segment => is_in_step(pair, segment, track.evidence.tolerance))
}

fn match_results(track: Track, matches: [Match], tolerance: Positive) -> List<MatchResult> {
  proved require tolerance == track.evidence.tolerance
  claim result.size == matches.size and rules.has_equal_repeats(result)
  claim every i, pair in matches { reports(result[i], pair, track) }
  claim every reported in result { is_left_by(reported, track, tolerance) }

  matches.map(pair => match_result(track, pair, tolerance))
}

spec fn is_left_by(reported: MatchResult, track: Track, tolerance: Int) -> Bool {
  any segment in track.segments {
    rules.leaves_result(correction(segment), reported, tolerance)
  }
}

fn match_result(track: Track, pair: Match, tolerance: Positive) -> MatchResult {
  proved require tolerance == track.evidence.tolerance
  claim reports(result, pair, track) and is_left_by(result, track, tolerance)

  segment = track.segment_at(pair.guest)
  error = Int(segment.error_at(pair))
  status: Status = if segment.reason.action == :skip {
    :skipped
  } else if error.abs() <= tolerance {
    :in_step
  } else {
    :off
  }

  MatchResult { host: pair.host, guest: pair.guest, error_samples: error, status }
}

// How much faster the guest's clock ran than the host's, to three places. No length comes from it,
// but `odd_drift` goes by this rounded number, since that's the one that people read.
fn drift_ppm(fitted: Rate, nominal: Rate) -> F64 {
  speed = F64(fitted.guest) / F64(fitted.host) * F64(nominal.host) / F64(nominal.guest)
  ppm = ((speed - 1.0) * 1e9).round() / 1e3
  if ppm == 0.0 { 0.0 } else { ppm }  // Never write -0.
}

fn corrections(track: Track, windows: [Span?], hints: Hints) -> List<Correction> {
  proved require windows.size == track.segments.size
  claim result.size == track.segments.size
  claim every i, segment in track.segments {
    writes(result[i], segment)
      and result[i].window == windows[i]
      and is_placed(result[i], segment, hints)
  }

  List.filled_by(windows.size, i => {
    segment = track.segments[i]
    placed: Placed? = if segment.is_jump() { hints.placed(segment) } else { none }
    Correction { ..correction(segment), window: windows[i], placed }
  })
}

fn correction(segment: Segment) -> Correction {
  Correction {
    action: segment.reason.action,
    reason: segment.reason,
    guest_start: segment.guest.start,
    guest_samples: segment.guest.size(),
    output_start: segment.output.start,
    output_samples: segment.output.size(),
  }
}
