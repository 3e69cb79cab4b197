// Says how well a plan suits its matches, and whether a person should look at it.
import ./fitter { Rate }
import ./plan { Correction }
import ./rules

pub type Status =
  | in_step  // within the tolerance
  | off      // beyond it
  | skipped  // in audio that the plan leaves out

pub data MatchResult { host: Size, guest: Size, error_samples: Int, status: Status }

pub table Concern | message: Str {
  poor_fit        | "too few of the matches are in step"
  lasting_error   | "three matches in a row are off by about the same amount"
}

// Scattered bad matches are normal. Many of them, or several that agree, suggest a wrong plan.
pub fn concern(
  results: [MatchResult],
  segments: [Correction],
  rate: Rate,
  tolerance: Size,
) -> Concern? {
  claim rules.is_due(result, results, segments, tolerance)

  in_step = results.filter(each => each.status == :in_step)
  missed = results.filter(each => is_missed(each, segments, tolerance))
  if in_step.is_empty() or Set.of(in_step).size < 3 * Set.of(missed).size { return :poor_fit }
  if missed.is_empty() { return none }

  var counted = in_step + missed
  counted.sort_by(each => (each.guest, each.host))
  counted.dedup()
  for end in 3..=counted.size {
    if are_missed_together(counted[end - 3..end], rate, tolerance) { return :lasting_error }
  }

  none
}

// Noise can move a good match just past a cut, so one that's skipped there isn't missed. Its error
// alone can't show that, since it's the same however deep in the skipped audio the match is.
fn is_missed(reported: MatchResult, segments: [Correction], tolerance: Size) -> Bool {
  claim result == rules.is_missed(reported, segments, tolerance)

  if reported.status == :in_step { return false }
  if i128(reported.error_samples).abs() > tolerance { return true }
  not segments.any(each => plays_near(each, reported.guest, tolerance))
}

fn plays_near(segment: Correction, guest: Size, tolerance: Size) -> Bool {
  distance = max(segment.guest_start - guest, guest - segment.guest_start - segment.guest_samples)
  segment.action == :resample
    and i128(distance) * segment.output_samples <= i128(tolerance) * segment.guest_samples
}

fn are_missed_together(row: [MatchResult], rate: Rate, tolerance: Size) -> Bool {
  row.all(each => each.status != :in_step and agree(each, row[1], rate, tolerance))
}

// Whether the same shift would put both in step. A skipped match's error doesn't say where it would
// be played, so that's worked out from the rate.
fn agree(a: MatchResult, b: MatchResult, rate: Rate, tolerance: Size) -> Bool {
  if a.status == :off and b.status == :off {
    return (a.error_samples - b.error_samples).abs() <= tolerance
  }

  apart = i128(a.guest - b.guest) * rate.host - i128(a.host - b.host) * rate.guest
  apart.abs() <= i128(tolerance) * rate.guest
}
