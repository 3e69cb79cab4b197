// Says how well a plan suits its matches, and whether a person should look at it.

pub type Status =
  | in_step  // within the tolerance
  | off      // beyond it
  | skipped  // in audio that the plan leaves out

pub data MatchResult { host: Size, guest: Size, error_samples: Int, status: Status }

pub table Concern | message: Str {
  poor_fit        | "too few of the matches are in step"
  lasting_error   | "three matches in a row are off by about the same amount"
}

// Scattered bad matches are normal. Many of them, or several that agree, suggest a wrong plan.
pub fn concern(results: [MatchResult], tolerance: Size) -> Concern? {
  // A plan that puts nothing in step never passes, and one with nothing off is never doubted.
  claim if result is none { results.any(each => each.status == :in_step) }
  claim if results.any(each => each.status == :in_step) and result is not none {
    results.any(each => each.status == :off)
  }

  var played = results.filter(each => each.status != :skipped)
  played.sort_by(each => (each.guest, each.host))
  played.dedup()
  prove every each in played { results.has(each) and each.status != :skipped }
  prove every each in results { each.status == :skipped or played.has(each) }
  prove played.is_empty()
    or played.all(each => each.status == :off)
    or played.any(each => each.status == :in_step)

  if played.is_empty() or 4 * played.count(each => each.status == :off) > played.size {
    return :poor_fit
  }

  for end in 3..=played.size {
    if are_off_together(played[end - 3..end], tolerance) { return :lasting_error }
  }

  none
}

fn are_off_together(results: [MatchResult], tolerance: Size) -> Bool {
  results.all(
    each => each.status == :off
      and (each.error_samples - results[1].error_samples).abs() <= tolerance
  )
}
