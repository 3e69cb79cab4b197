// The terms in which claims say that what's printed is what the track has.
part of listing

// The plan lists the track's segments with these windows, and says which matches it puts in step.
pub spec fn is_written(plan: GuestPlan, track: Track, windows: [Span?], matches: [Match]) -> Bool {
  writes_all(plan.segments, track)
    and windows.size == plan.segments.size
    and (every i, each in plan.segments { each.window == windows[i] })
    and plan.matches.size == matches.size
    and every i, pair in matches { reports(plan.matches[i], pair, track) }
}

pub spec fn writes_all(segments: [Correction], track: Track) -> Bool {
  segments.size == track.segments.size
    and every i, segment in track.segments { writes(segments[i], segment) }
}

pub spec fn writes(each: Correction, segment: Segment) -> Bool {
  Correction { ..each, window: none, placed: none } == correction(segment)
    and (each.placed is not none) == segment.is_jump()
}

pub spec fn is_placed(each: Correction, segment: Segment, hints: Hints) -> Bool {
  if not segment.is_jump() { return true }
  each.placed == rules.due_place(
    segment.reason, segment.guest.start, segment.guest.end, hints.quiet, hints.splices,
  )
}

pub spec fn reports(reported: MatchResult, pair: Match, track: Track) -> Bool {
  reported.host == pair.host
    and reported.guest == pair.guest
    and (reported.status == :in_step)
      == track.segments.any(segment => is_in_step(pair, segment, track.evidence.tolerance))
}

pub spec fn is_left_by(reported: MatchResult, track: Track) -> Bool {
  any segment in track.segments {
    rules.leaves_result(correction(segment), reported, track.evidence.tolerance)
  }
}
