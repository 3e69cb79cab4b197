// Says how well a plan suits its matches, and whether a person should look at it.
part proofs/review

import ./episode { Guest, Host }
import ./fitter { Positive, Rate }
import ./printed { Concern, Correction, GuestPlan, MatchResult }
import ./rules

// A real clock seldom drifts more, but a dropout between clusters of matches can look as if it did.
const max_drift_ppm = 200.0

// Scattered bad matches are normal. Many of them, or several in a row, suggest a wrong plan.
// This goes by the rest of the plan, and not by its `concern`. `rate` is the fitted one.
pub fn concern(plan: GuestPlan, guest: Guest, host: Host, rate: Rate, tolerance: Size) -> Concern? {
  proved require rules.has_equal_repeats(plan.matches) and rules.is_in_recorded_order(plan.segments)
  claim result == rules.due_concern(plan, guest, host, rate, tolerance)

  in_step = plan.matches.filter(each => each.status == :in_step)
  missed = plan.matches.filter(each => is_missed(each, plan.segments, tolerance))
  if in_step.is_empty() or Set.of(in_step).size < 3 * Set.of(missed).size { return :poor_fit }

  spec unordered = in_step + missed
  counted = in_recorded_order(in_step + missed)
  proof misses_ignore_order(counted, unordered, plan.segments, rate, tolerance)
  if has_agreeing_misses(counted, rate, tolerance) { return :lasting_error }
  if has_unflanked_misses(counted, plan.segments) { return :lasting_error }
  if has_unsure_end(counted, rate, tolerance) { return :unsure_end }

  correction_concern(plan, guest, host)
}

// The concern to warn of, if the guest's plan holds the episode up.
pub fn warning(plan: GuestPlan, guest: Guest, host: Host, allows_unsure_ends: Bool) -> Concern? {
  claim result == rules.due_warning(plan, guest, host, allows_unsure_ends)

  if not (allows_unsure_ends and plan.concern == :unsure_end) { return plan.concern }

  // A plan names only its first concern, so the unsure end may hide one that no trimming removes.
  correction_concern(plan, guest, host)
}

// The first of the concerns that are about the corrections themselves, whatever the matches say.
fn correction_concern(plan: GuestPlan, guest: Guest, host: Host) -> Concern? {
  if plan.segments.any(each => is_long_jump(each, guest, host)) { return :long_jump }
  if not (-max_drift_ppm <= plan.drift_ppm <= max_drift_ppm) { return :odd_drift }
  if plan.segments.any(each => may_be_in_speech(each, guest)) { return :in_speech }

  none
}

// Leaves out repeats.
fn in_recorded_order(take results: List<MatchResult>) -> List<MatchResult> {
  proved require rules.has_equal_repeats(results)
  claim is_in_order(result)
  claim every each in result { (old results).has(each) }
  claim every each in old results { result.has(each) }

  var ordered = results.sorted_by(each => (each.guest, each.host))
  ordered.dedup()
  ordered
}

fn has_agreeing_misses(counted: [MatchResult], rate: Rate, tolerance: Size) -> Bool {
  proved require is_in_order(counted)
  claim result == rules.has_agreeing_misses(counted, rate, tolerance)

  for i in 2..counted.size {
    if are_missed_together(counted[i - 2], counted[i - 1], rate, tolerance)
        and are_missed_together(counted[i - 1], counted[i], rate, tolerance) {
      return true
    }
  }

  false
}

// Matches that disagree may each follow another loss of audio. Only a stretch that's in step on
// both sides of them shows that they're just bad.
fn has_unflanked_misses(counted: [MatchResult], segments: [Correction]) -> Bool {
  proved require is_in_order(counted) and rules.is_in_recorded_order(segments)
  claim result == rules.has_unflanked_misses(counted, segments)

  var start: Size = 0  // where the latest row of misses starts
  for end in 0..counted.size + 1 {
    // The row comes after a match that's in step, and every earlier row is short or flanked.
    invariant start <= end
      and (start == 0 or start > counted.size or counted[start - 1].status == :in_step)
    invariant end <= counted.size or start == end
    invariant every last in 0..min(start, counted.size) {
      every first in 0..last {
        not rules.are_several_misses(counted[first], counted[last], counted)
          or rules.is_flanked(counted[first], counted[last], counted, segments)
      }
    }

    if end < counted.size and counted[end].status != :in_step { continue }
    if end - start >= 3 and not is_flanked(counted, start, end, segments) { return true }

    start = end + 1
  }

  false
}

// Whether one stretch plays the matches on both sides of the misses from `start` up to `end`.
fn is_flanked(counted: [MatchResult], start: Size, end: Size, segments: [Correction]) -> Bool {
  proved require is_in_order(counted) and rules.is_in_recorded_order(segments)
  proved require start < end <= counted.size
  proved require every at in start..end { counted[at].status != :in_step }
  proved require start == 0 or counted[start - 1].status == :in_step
  proved require end == counted.size or counted[end].status == :in_step
  claim every first in start..end {
    every last in start..end {
      result == rules.is_flanked(counted[first], counted[last], counted, segments)
    }
  }

  if start == 0 or end == counted.size { return false }
  (before, after) = (counted[start - 1].guest, counted[end].guest)
  at = segments.partition_point(each => each.guest_start + each.guest_samples <= after)
  segments.get(at) is some(each) and each.action == :resample and each.guest_start <= before
}

// Two matches can't confirm a jump, but at an end there's nothing beyond them to show that they're
// bad.
fn has_unsure_end(counted: [MatchResult], rate: Rate, tolerance: Size) -> Bool {
  proved require is_in_order(counted)
  claim result == rules.has_unsure_end(counted, rate, tolerance)

  if counted.size < 2 { return false }
  last = counted.size - 1
  are_missed_together(counted[0], counted[1], rate, tolerance)
    or are_missed_together(counted[last - 1], counted[last], rate, tolerance)
}

// Noise can move a good match just past a cut, so one that's skipped there isn't missed. Its error
// alone can't show that, since it's the same however deep in the skipped audio the match is.
fn is_missed(reported: MatchResult, segments: [Correction], tolerance: Size) -> Bool {
  claim result == rules.is_missed(reported, segments, tolerance)

  if reported.status == :in_step { return false }
  if i128(reported.error_samples).abs() > tolerance { return true }
  not segments.any(each => plays_near(each, reported.guest, tolerance))
}

fn plays_near(segment: Correction, guest: Size, tolerance: Size) -> Bool {
  distance = max(segment.guest_start - guest, guest - segment.guest_start - segment.guest_samples)
  segment.action == :resample
    and i128(distance) * segment.output_samples <= i128(tolerance) * segment.guest_samples
}

fn are_missed_together(a: MatchResult, b: MatchResult, rate: Rate, tolerance: Size) -> Bool {
  a.status != :in_step and b.status != :in_step and agree(a, b, rate, tolerance)
}

// Whether the same shift would put both in step. A skipped match's error doesn't say where it would
// be played, so that's worked out from the rate.
fn agree(a: MatchResult, b: MatchResult, rate: Rate, tolerance: Size) -> Bool {
  claim result == rules.need_same_shift(a, b, rate, tolerance)

  if a.status == :off and b.status == :off {
    return (a.error_samples - b.error_samples).abs() <= tolerance
  }

  apart = i128(a.guest - b.guest) * rate.host - i128(a.host - b.host) * rate.guest
  apart.abs() <= i128(tolerance) * rate.guest
}

// Real or not, a jump of over a second needs a listener.
fn is_long_jump(segment: Correction, guest: Guest, host: Host) -> Bool {
  match segment.reason {
    :dropout => segment.output_samples > host.sample_rate
    :host_gap => segment.guest_samples > guest.sample_rate
    else => false
  }
}

// The matches can't always tell a false cut from a true one, so a cut needs a listener unless it's
// known to take only quiet. A silence loses nothing that was recorded.
fn may_be_in_speech(segment: Correction, guest: Guest) -> Bool {
  segment.placed == :halfway and (guest.quiet is not none or segment.reason == :host_gap)
}
