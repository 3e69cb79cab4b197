// The rules in NOTES.md, as they apply to the plan that's written. They use only its fields and
// the input, and none of the code that makes a plan, so that a slip there can't change them too.
//
// They come in the order of NOTES.md. `plan.for_episode` claims `is_plan_for` of every guest, and
// `run` in main.stet ties the exit code to rules 6, 8, 11 and 12. Rule 9 compares two plans, so
// it's claimed by the lemma `plan.lists_only_move_jumps`. Rule 10 is just a claim on `run`.
import ./episode { Guest, Host, Match, QuietSpan }
import ./fitter { Rate }
import ./printed { Concern, Correction, GuestPlan, MatchResult, Placed }
import ./segment { Reason, is_nearest }

// `tolerance` is how far off a good match may be, in the host's samples.
pub spec fn is_plan_for(plan: GuestPlan, guest: Guest, host: Host, tolerance: Int) -> Bool {
  plan.name == guest.name
    and covers_everything(plan.segments, guest, host)
    and is_in_recorded_order(plan.segments)
    and plan.segments.all(each => has_true_action(each) and has_true_reason(each, host))
    and has_confirmed_gaps(plan.segments, guest.matches, host, tolerance)
    and reports_every_match(plan, guest.matches, tolerance)
    and plan.segments.all(each => has_true_place(each, guest))
    and has_due_concern(plan, guest, host, tolerance)
    and (plan.concern is not none or is_safe_unheard(plan, guest, host))
    and (plan.concern is some(:poor_fit | :lasting_error) or flanks_its_misses(plan, tolerance))
}

// ---- Rules 1 to 3: the track is as long as planned, and no audio is reordered or lost

// Each segment starts where the one before it ends, in both the recording and the track. Together
// they cover the whole of each.
pub spec fn covers_everything(segments: [Correction], guest: Guest, host: Host) -> Bool {
  segments.sum(each => each.output_samples) == host.samples
    and segments.sum(each => each.guest_samples) == guest.samples
    and every i in 0..segments.size {
      segments[i].guest_start == (if i == 0 { 0 } else { guest_end(segments[i - 1]) })
        and segments[i].output_start == (if i == 0 { 0 } else { output_end(segments[i - 1]) })
    }
}

pub spec fn is_in_recorded_order(segments: [Correction]) -> Bool {
  every later in 0..segments.size {
    every earlier in 0..later { guest_end(segments[earlier]) <= segments[later].guest_start }
  }
}

// The action is what the lengths call for, so no audio is lost under another name.
pub spec fn has_true_action(each: Correction) -> Bool {
  match each.action {
    :resample => each.guest_samples > 0 and each.output_samples > 0
    :silence => each.guest_samples == 0 and each.output_samples > 0
    :skip => each.guest_samples > 0 and each.output_samples == 0
  }
}

// The reason suits the action, and the segment's place in the track.
pub spec fn has_true_reason(each: Correction, host: Host) -> Bool {
  is_at_start = each.output_start == 0
  is_at_end = output_end(each) == host.samples
  match each.reason {
    :drift => each.action == :resample
    :late_start => each.action == :silence and is_at_start and not is_at_end
    :dropout => each.action == :silence and not is_at_start and not is_at_end
    :early_end => each.action == :silence and is_at_end
    :before_host => each.action == :skip and is_at_start and not is_at_end
    :host_gap => each.action == :skip and not is_at_start and not is_at_end
    :after_host => each.action == :skip and is_at_end
  }
}

// ---- Rule 4: three matches confirm each jump

// A gap in the middle of the track is followed by a stretch with three matches, at different
// places, that need it.
pub spec fn has_confirmed_gaps(
  segments: [Correction],
  matches: [Match],
  host: Host,
  tolerance: Int,
) -> Bool {
  every i, gap in segments {
    if is_gap_in_middle(gap, host) {
      i + 1 < segments.size and is_confirmed(gap, segments[i + 1], matches, tolerance)
    }
  }
}

pub spec fn is_confirmed(
  gap: Correction,
  next: Correction,
  matches: [Match],
  tolerance: Int,
) -> Bool {
  next.action == :resample and any middle in matches {
    needs_gap(middle, gap, next, tolerance)
      and matches.any(pair => pair.guest < middle.guest and needs_gap(pair, gap, next, tolerance))
      and matches.any(pair => pair.guest > middle.guest and needs_gap(pair, gap, next, tolerance))
  }
}

// The match is in step with the gap there, and would be off if the audio had played straight on.
spec fn needs_gap(pair: Match, gap: Correction, next: Correction, tolerance: Int) -> Bool {
  next.guest_start <= pair.guest < guest_end(next)
    and (heard_at(pair, next, next) - pair.host).abs() <= tolerance
    and (heard_at(pair, gap, next) - pair.host).abs() > tolerance
}

// The nearest sample to the guest's moment, if the audio plays from the start of `origin` at the
// speed of `stretch`.
spec fn heard_at(pair: Match, origin: Correction, stretch: Correction) -> Int {
  taken = stretch.guest_samples
  if taken == 0 { return origin.output_start }
  origin.output_start
    + (2 * (pair.guest - origin.guest_start) * stretch.output_samples + taken) / (2 * taken)
}

// ---- Rule 5: every match is reported with its true error

// The matches come in the order given, each with the error and the status that its segment leaves.
spec fn reports_every_match(plan: GuestPlan, matches: [Match], tolerance: Int) -> Bool {
  plan.matches.size == matches.size and every i, reported in plan.matches {
    reported.host == matches[i].host
      and reported.guest == matches[i].guest
      and any each in plan.segments { leaves_result(each, reported, tolerance) }
  }
}

// The segment takes the guest's moment to `error_samples` after the host's, and the status agrees.
pub spec fn leaves_result(each: Correction, reported: MatchResult, tolerance: Int) -> Bool {
  into_guest = reported.guest - each.guest_start
  into_output = reported.host + reported.error_samples - each.output_start
  0 <= into_guest < each.guest_samples
    and is_nearest(into_output, into_guest * each.output_samples, each.guest_samples)
    and match reported.status {
      :in_step => each.action == :resample and reported.error_samples.abs() <= tolerance
      :off => each.action == :resample and reported.error_samples.abs() > tolerance
      :skipped => each.action == :skip
    }
}

// A match that's given twice has the same result both times.
pub spec fn has_equal_repeats(matches: [MatchResult]) -> Bool {
  every a in matches {
    every b in matches {
      if a.guest == b.guest and a.host == b.host { a == b }
    }
  }
}

// ---- Rules 6 and 8: what a plan that exits with 0 may do to the audio

// What exit code 0 promises of a plan, with any options.
pub spec fn is_safe_unheard(plan: GuestPlan, guest: Guest, host: Host) -> Bool {
  has_small_corrections(plan, guest, host)
    and cuts_only_quiet(plan, guest, host)
    and interrupts_speech_only_on_splices(plan, guest, host)
}

// The drift is within 200 ppm, and no gap in the middle of the track lasts over a second.
spec fn has_small_corrections(plan: GuestPlan, guest: Guest, host: Host) -> Bool {
  -200.0 <= plan.drift_ppm <= 200.0 and every gap in plan.segments {
    if is_gap_in_middle(gap, host) {
      gap.output_samples <= host.sample_rate and gap.guest_samples <= guest.sample_rate
    }
  }
}

// No gap in the middle of the track takes a sample that the guest didn't list as quiet. A guest
// with no list has listed none.
spec fn cuts_only_quiet(plan: GuestPlan, guest: Guest, host: Host) -> Bool {
  quiet = guest.quiet else []
  every gap in plan.segments {
    if is_gap_in_middle(gap, host) {
      every sample in gap.guest_start..guest_end(gap) { is_quiet_sample(sample, quiet) }
    }
  }
}

// If the guest has a `quiet` list, no gap in the middle of the track comes between two samples of
// speech, except on a splice.
spec fn interrupts_speech_only_on_splices(plan: GuestPlan, guest: Guest, host: Host) -> Bool {
  quiet = guest.quiet else return true
  every gap in plan.segments {
    if is_gap_in_middle(gap, host) {
      is_quiet_sample(gap.guest_start - 1, quiet)
        or is_quiet_sample(gap.guest_start, quiet)
        or guest.splices.has(gap.guest_start)
    }
  }
}

// ---- Rule 7: a guest gets the first concern that applies

// The plan doesn't give its exact rate. A claim on `plan.for_guest` says that it's Python's.
spec fn has_due_concern(plan: GuestPlan, guest: Guest, host: Host, tolerance: Int) -> Bool {
  opaque
  any fitted: Rate { has_due_concern_at(fitted, plan, guest, host, tolerance) }
}

pub spec fn has_due_concern_at(
  fitted: Rate,
  plan: GuestPlan,
  guest: Guest,
  host: Host,
  tolerance: Int,
) -> Bool {
  plan.concern == due_concern(plan, guest, host, fitted, tolerance)
}

// The first concern that applies. `fitted` is the rate that the audio is played at.
pub spec fn due_concern(
  plan: GuestPlan,
  guest: Guest,
  host: Host,
  fitted: Rate,
  tolerance: Int,
) -> Concern? {
  opaque
  in_step = plan.matches.filter(each => each.status == :in_step)
  missed = plan.matches.filter(each => is_missed(each, plan.segments, tolerance))
  if in_step.is_empty() or Set.of(in_step).size < 3 * Set.of(missed).size {
    :poor_fit
  } else if has_agreeing_misses(in_step + missed, fitted, tolerance)
      or has_unflanked_misses(in_step + missed, plan.segments) {
    :lasting_error
  } else if has_unsure_end(in_step + missed, fitted, tolerance) {
    :unsure_end
  } else {
    due_correction_concern(plan, guest, host)
  }
}

// The first that applies of the concerns that come after `unsure_end`.
spec fn due_correction_concern(plan: GuestPlan, guest: Guest, host: Host) -> Concern? {
  segments = plan.segments
  if segments.any(each => each.reason == :dropout and each.output_samples > host.sample_rate)
      or segments.any(each => each.reason == :host_gap and each.guest_samples > guest.sample_rate) {
    :long_jump
  } else if not (-200.0 <= plan.drift_ppm <= 200.0) {
    :odd_drift
  } else if segments.any(each => each.reason == :host_gap and each.placed == :halfway)
      or (guest.quiet is not none and segments.any(each => each.placed == :halfway)) {
    :in_speech
  } else {
    none
  }
}

// The match is beyond the tolerance, or is further than that from any audio that's played.
pub spec fn is_missed(reported: MatchResult, segments: [Correction], tolerance: Int) -> Bool {
  reported.status != :in_step
    and (reported.error_samples.abs() > tolerance
      or not segments.any(each => plays_near(each, reported.guest, tolerance)))
}

spec fn plays_near(each: Correction, guest: Int, tolerance: Int) -> Bool {
  each.action == :resample
    and (each.guest_start - guest) * each.output_samples <= tolerance * each.guest_samples
    and (guest - guest_end(each)) * each.output_samples <= tolerance * each.guest_samples
}

// Three in a row are missed, and the shift that would put the middle one in step would do for all.
pub spec fn has_agreeing_misses(counted: [MatchResult], fitted: Rate, tolerance: Int) -> Bool {
  any middle in counted {
    (any before in counted {
      are_missed_neighbors(before, middle, counted, fitted, tolerance)
    })
      and any after in counted {
        are_missed_neighbors(middle, after, counted, fitted, tolerance)
      }
  }
}

// Three or more in a row are missed, and no one stretch is in step on both sides of them.
pub spec fn has_unflanked_misses(counted: [MatchResult], segments: [Correction]) -> Bool {
  any first in counted {
    any last in counted {
      are_several_misses(first, last, counted) and not is_flanked(first, last, counted, segments)
    }
  }
}

// These two are missed, as are all between them, and there's at least one between.
pub spec fn are_several_misses(
  first: MatchResult,
  last: MatchResult,
  counted: [MatchResult],
) -> Bool {
  first.status != :in_step
    and last.status != :in_step
    and counted.any(each => is_between(each, first, last))
    and not counted.any(each => each.status == :in_step and is_between(each, first, last))
}

// The first two, or the last two, are missed, and one shift would put both in step.
pub spec fn has_unsure_end(counted: [MatchResult], fitted: Rate, tolerance: Int) -> Bool {
  any a in counted {
    any b in counted {
      are_missed_neighbors(a, b, counted, fitted, tolerance)
        and ((every other in counted { not precedes(other, a) })
          or every other in counted { not precedes(b, other) })
    }
  }
}

// `b` is the next match after `a`, both are missed, and one shift would put both in step.
pub spec fn are_missed_neighbors(
  a: MatchResult,
  b: MatchResult,
  counted: [MatchResult],
  fitted: Rate,
  tolerance: Int,
) -> Bool {
  precedes(a, b)
    and (every other in counted { not (precedes(a, other) and precedes(other, b)) })
    and a.status != :in_step
    and b.status != :in_step
    and need_same_shift(a, b, fitted, tolerance)
}

// A skipped match is measured from the cut, so if either is skipped, their offsets are compared.
pub spec fn need_same_shift(a: MatchResult, b: MatchResult, fitted: Rate, tolerance: Int) -> Bool {
  if a.status == :off and b.status == :off {
    (a.error_samples - b.error_samples).abs() <= tolerance
  } else {
    (scaled_offset(a, fitted) - scaled_offset(b, fitted)).abs() <= tolerance * fitted.guest
  }
}

// `host - guest * rate`, times `fitted.guest` to keep it whole.
spec fn scaled_offset(reported: MatchResult, fitted: Rate) -> Int {
  reported.host * fitted.guest - reported.guest * fitted.host
}

// ---- Rule 9: the lists only move jumps, inside their windows

// `halfway` is the plan that the guest gets without the lists. The moved plan has the same jumps
// and windows, the same ends and drift, and every match in step that was.
pub spec fn only_moves_jumps(halfway: GuestPlan, moved: GuestPlan) -> Bool {
  identical(moved.drift_ppm, halfway.drift_ppm)
    and moved.segments.size == halfway.segments.size
    and moved.matches.size == halfway.matches.size
    and (every i, each in halfway.segments {
      moved.segments[i].reason == each.reason
        and moved.segments[i].window == each.window
        and (each.reason is :drift | :dropout | :host_gap or moved.segments[i] == each)
    })
    and every i, reported in halfway.matches {
      if reported.status == :in_step { moved.matches[i].status == :in_step }
    }
}

// Jumps alone have the two fields. Each is inside its window, and is where `placed` says.
pub spec fn has_true_place(each: Correction, guest: Guest) -> Bool {
  if each.reason is not :dropout | :host_gap { return each.window is none and each.placed is none }
  quiet = guest.quiet else []
  each.window is some(window)
    and window.start <= each.guest_start
    and guest_end(each) <= window.end
    and each.placed
      == due_place(each.reason, each.guest_start, guest_end(each), quiet, guest.splices)
}

pub spec fn due_place(
  reason: Reason,
  start: Size,
  end: Int,
  quiet: [QuietSpan],
  splices: [Size],
) -> Placed {
  if reason == :dropout and splices.has(start) {
    :splice
  } else if lies_in_quiet(start, end, quiet) {
    :quiet
  } else {
    :halfway
  }
}

// Spans that touch or overlap count as one, so a cut may lie across several.
pub spec fn lies_in_quiet(start: Int, end: Int, quiet: [QuietSpan]) -> Bool {
  if start == end { return quiet.any(span => span.start <= start <= span.end) }
  every sample in start..end { is_quiet_sample(sample, quiet) }
}

// In a plan that's made without the lists, each window lies between the matches that are in step.
pub spec fn has_true_windows(plan: GuestPlan) -> Bool {
  every i, jump in plan.segments {
    if jump.window is some(window) {
      0 < i < plan.segments.size - 1
        and is_window_start(window.start, plan.segments[i - 1], plan.matches)
        and is_window_end(window.end, plan.segments[i + 1], plan.matches)
    }
  }
}

// One after the stretch's last match that's in step, or after its first sample if it has none.
spec fn is_window_start(start: Int, before: Correction, matches: [MatchResult]) -> Bool {
  matches.all(each => not is_in_step_in(each, before) or each.guest < start)
    and (start == before.guest_start + 1
      or matches.any(each => is_in_step_in(each, before) and each.guest + 1 == start))
}

// At the stretch's first match that's in step.
spec fn is_window_end(end: Int, after: Correction, matches: [MatchResult]) -> Bool {
  matches.all(each => not is_in_step_in(each, after) or end <= each.guest)
    and matches.any(each => is_in_step_in(each, after) and each.guest == end)
}

// ---- Rule 11: `--allow-unsure-ends` excuses nothing but an unsure end

// A guest is warned of their concern. An unsure end that's allowed gives way to the next that
// applies.
pub spec fn due_warning(
  plan: GuestPlan,
  guest: Guest,
  host: Host,
  allows_unsure_ends: Bool,
) -> Concern? {
  if allows_unsure_ends and plan.concern == :unsure_end {
    due_correction_concern(plan, guest, host)
  } else {
    plan.concern
  }
}

// ---- Rule 12: three misses in a row lie inside a stretch that's in step

// Wherever three matches are missed with none in step among them, one stretch is in step on both
// sides. So they can't be a sign of audio that was lost, or of a jump in the wrong place.
pub spec fn flanks_its_misses(plan: GuestPlan, tolerance: Int) -> Bool {
  opaque
  missed = plan.matches.filter(each => is_missed(each, plan.segments, tolerance))
  every first in missed {
    every last in missed {
      if missed.any(each => is_between(each, first, last))
          and not plan.matches.any(
            each => each.status == :in_step and is_between(each, first, last)
          ) {
        is_flanked(first, last, plan.matches, plan.segments)
      }
    }
  }
}

// One `resample` segment has matches that are in step both before `first` and after `last`.
pub spec fn is_flanked(
  first: MatchResult,
  last: MatchResult,
  matches: [MatchResult],
  segments: [Correction],
) -> Bool {
  opaque
  any stretch in segments {
    stretch.action == :resample
      and matches.any(each => is_in_step_in(each, stretch) and precedes(each, first))
      and matches.any(each => is_in_step_in(each, stretch) and precedes(last, each))
  }
}

// ---- Terms that several rules use

// A silence or a skip in the middle of the track, whatever reason it's given.
spec fn is_gap_in_middle(each: Correction, host: Host) -> Bool {
  each.action != :resample and each.output_start > 0 and output_end(each) < host.samples
}

pub spec fn is_quiet_sample(sample: Int, quiet: [QuietSpan]) -> Bool {
  quiet.any(span => span.start <= sample < span.end)
}

pub spec fn is_in_step_in(reported: MatchResult, stretch: Correction) -> Bool {
  reported.status == :in_step and stretch.guest_start <= reported.guest < guest_end(stretch)
}

// The order is that of the guest's recording. The host's only breaks a tie.
pub spec fn precedes(a: MatchResult, b: MatchResult) -> Bool {
  a.guest < b.guest or (a.guest == b.guest and a.host < b.host)
}

spec fn is_between(each: MatchResult, first: MatchResult, last: MatchResult) -> Bool {
  precedes(first, each) and precedes(each, last)
}

spec fn guest_end(each: Correction) -> Int { each.guest_start + each.guest_samples }

spec fn output_end(each: Correction) -> Int { each.output_start + each.output_samples }
