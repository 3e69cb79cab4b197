// Why what holds of a track holds of the plan that's written for it.
part of plan

import ../episode { Match }
import ../evidence { are_same, is_confirmed, is_in_step }
import ../listing { is_left_by, is_placed, writes, writes_all }
import ../moves { stays_in_step }
import ../printed { Correction, MatchResult }
import ../segment { Segment, Span, Stretch }
import ../track { Track, may_become }

// The lists never add or remove a jump, move one out of its window, or put out of step a match
// that's in step without them. Python never sees them, so its answer is the same either way.
pub proof fn lists_only_move_jumps(fit: Fit, guest: Guest, host: Host, tolerance: Positive) {
  spec without_lists = Guest { ..guest, quiet: none, splices: [] }
  claim if for_fit(fit, without_lists, host, tolerance) returns halfway {
    rules.has_true_windows(halfway)
      and if for_fit(fit, guest, host, tolerance) returns moved {
        rules.only_moves_jumps(halfway, moved)
      }
  }

  if for_fit(fit, without_lists, host, tolerance) returns halfway {
    laid = halfway_layout(fit, without_lists, host, tolerance)
    windows = window.windows(laid.track)
    windows_keep_rules(halfway, laid.track, windows, guest.matches)
    if for_fit(fit, guest, host, tolerance) returns moved {
      prove laid == halfway_layout(fit, guest, host, tolerance)
      track = placement.place_jumps(laid, windows, hints_of(guest))
      prove is_written(moved, track, windows, guest.matches)
      moves_keep_rules(halfway, moved, laid.track, track, windows, guest.matches)
    }
  }
}

proof fn segments_keep_rules(segments: [Correction], track: Track, guest: Guest, host: Host) {
  require writes_all(segments, track) and are_same(track.evidence.matches, guest.matches)
  require track.end.guest == guest.samples and track.end.output == host.samples
  claim rules.covers_everything(segments, guest, host) and rules.is_in_recorded_order(segments)
  claim segments.all(each => rules.has_true_action(each) and rules.has_true_reason(each, host))
  claim rules.has_confirmed_gaps(segments, guest.matches, host, track.evidence.tolerance)

  prove every i in 1..segments.size {
    if track.segments[i].reason == :drift {
      if is_confirmed(track.segments[i - 1], track.segments[i], track.evidence) {
        rules.is_confirmed(segments[i - 1], segments[i], guest.matches, track.evidence.tolerance)
      }
    }
  } by {
    stays_confirmed(
      track.segments[i - 1],
      track.segments[i],
      track.evidence,
      segments[i - 1],
      segments[i],
      guest.matches,
    )
  }
}

proof fn stays_confirmed(
  gap: Segment,
  next: Stretch,
  evidence: Evidence,
  written_gap: Correction,
  written_next: Correction,
  matches: [Match],
) {
  require writes(written_gap, gap)
    and writes(written_next, next)
    and are_same(evidence.matches, matches)
  claim if is_confirmed(gap, next, evidence) {
    rules.is_confirmed(written_gap, written_next, matches, evidence.tolerance)
  }
}

proof fn results_keep_rules(matches: [MatchResult], segments: [Correction], track: Track) {
  require writes_all(segments, track)
  require every reported in matches { is_left_by(reported, track) }
  claim every reported in matches {
    any each in segments {
      rules.leaves_result(each, reported, track.evidence.tolerance)
    }
  }
}

proof fn places_keep_rules(
  segments: [Correction],
  track: Track,
  windows: [Span?],
  hints: Hints,
  guest: Guest,
) {
  require writes_all(segments, track) and windows.size == segments.size
  require hints.are_from(guest.quiet else [], guest.splices)
  require every i, each in segments {
    each.window == windows[i]
      and window.is_inside_window(windows[i], track, i)
      and is_placed(each, track.segments[i], hints)
  }

  claim segments.all(each => rules.has_true_place(each, guest))

  prove every i, each in segments { rules.has_true_place(each, guest) } by {
    hints.place_is_the_same(
      each.reason,
      track.segments[i].guest,
      guest.quiet else [],
      guest.splices,
    )
  }
}

proof fn windows_keep_rules(plan: GuestPlan, track: Track, windows: [Span?], matches: [Match]) {
  require is_written(plan, track, windows, matches) and are_same(track.evidence.matches, matches)
  require every i, each in windows { window.is_due(each, track, i) }
  claim rules.has_true_windows(plan)

  prove every i, segment in track.segments {
    every k, pair in matches {
      rules.is_in_step_in(plan.matches[k], plan.segments[i])
        == is_in_step(pair, segment, track.evidence.tolerance)
    }
  }
}

proof fn moves_keep_rules(
  halfway: GuestPlan,
  moved: GuestPlan,
  from: Track,
  to: Track,
  windows: [Span?],
  matches: [Match],
) {
  require is_written(halfway, from, windows, matches) and is_written(moved, to, windows, matches)
  require are_same(from.evidence.matches, matches) and to.evidence == from.evidence
  require identical(moved.drift_ppm, halfway.drift_ppm)
  require every i, segment in from.segments {
    may_become(segment, to.segments[i]) and stays_in_step(segment, to.segments[i], to.evidence)
  }

  claim rules.only_moves_jumps(halfway, moved)
}

proof fn misses_keep_rules(
  plan: GuestPlan,
  fitted: Rate,
  guest: Guest,
  host: Host,
  tolerance: Int,
) {
  require rules.has_due_concern_at(fitted, plan, guest, host, tolerance)
  claim plan.concern is some(:poor_fit | :lasting_error) or rules.flanks_its_misses(plan, tolerance)

  in_step = plan.matches.filter(each => each.status == :in_step)
  missed = plan.matches.filter(each => rules.is_missed(each, plan.segments, tolerance))
  prove plan.concern is some(:poor_fit | :lasting_error)
    or not rules.has_unflanked_misses(in_step + missed, plan.segments)
  prove every first in missed {
    every last in missed {
      rules.is_flanked(first, last, in_step + missed, plan.segments)
        == rules.is_flanked(first, last, plan.matches, plan.segments)
    }
  }
}
