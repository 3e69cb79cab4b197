// Decides whether the matches confirm a jump. Python only proposes jumps, and this has the last
// word.
import ./episode { Match }
import ./segment { Segment, Span, Stretch }

// `tolerance` is how far off a good match may be, in the host's samples.
pub type Evidence { pub readonly matches: List<Match>, pub readonly tolerance: Size }
  claim every later in 0..@matches.size {
    every earlier in 0..later { @matches[earlier].guest <= @matches[later].guest }
  }

pub fn Evidence.new(matches: [Match], tolerance: Size) -> Evidence {
  claim are_same(result.matches, matches) and result.tolerance == tolerance

  Evidence { matches: matches.sorted_by(pair => pair.guest), tolerance }
}

pub spec fn are_same(a: [Match], b: [Match]) -> Bool {
  a.all(pair => b.has(pair)) and b.all(pair => a.has(pair))
}

// The matches in this span of the guest's recording.
pub fn Evidence.matches_in(self, span: Span) -> [Match] {
  claim every pair in result { @matches.has(pair) and span.has(pair.guest) }
  claim every pair in @matches { not span.has(pair.guest) or result.has(pair) }

  first = @matches.partition_point(pair => pair.guest < span.start)
  end = @matches.partition_point(pair => pair.guest < span.end)
  @matches[first..end]
}

// The matches that the stretch puts within the tolerance.
pub fn Evidence.in_step_with(self, stretch: Stretch) -> List<Match> {
  claim every pair in result { @matches.has(pair) and is_in_step(pair, stretch, @tolerance) }
  claim every pair in @matches {
    not is_in_step(pair, stretch, @tolerance) or result.has(pair)
  }

  @matches_in(stretch.guest).filter(pair => stretch.error_at(pair).abs() <= @tolerance)
}

pub spec fn is_in_step(pair: Match, segment: Segment, tolerance: Int) -> Bool {
  segment.reason == :drift
    and segment.guest.has(pair.guest)
    and error_from(segment, pair, segment).abs() <= tolerance
}

// Three matches, at different places in the stretch that follows the gap, each need that gap.
pub spec fn is_confirmed(gap: Segment, next: Segment, evidence: Evidence) -> Bool {
  has_three_places(evidence.matches.filter(pair => needs_gap(pair, gap, next, evidence.tolerance)))
}

spec fn has_three_places(matches: [Match]) -> Bool {
  any middle in matches {
    matches.any(pair => pair.guest < middle.guest)
      and matches.any(pair => pair.guest > middle.guest)
  }
}

// The match is in step with the gap there, and would be off if the audio had played straight on.
spec fn needs_gap(pair: Match, gap: Segment, next: Segment, tolerance: Int) -> Bool {
  gap.guest.start <= next.guest.start <= pair.guest < next.guest.end
    and error_from(next, pair, next).abs() <= tolerance
    and error_from(gap, pair, next).abs() > tolerance
}

// The match's error, if the audio plays on from the start of `origin` at the speed of `next`.
spec fn error_from(origin: Segment, pair: Match, next: Segment) -> Int {
  taken = next.guest.size()
  if taken == 0 { return 0 }
  played = (2 * (pair.guest - origin.guest.start) * next.output.size() + taken) / (2 * taken)
  origin.output.start + played - pair.host
}

pub fn Evidence.confirms(self, gap: Segment, next: Stretch) -> Bool {
  require gap.guest.start <= next.guest.start
  claim result == is_confirmed(gap, next, self)

  candidates = @matches_in(next.guest)
  var witnesses = List<Match>()
  for at, pair in candidates {
    invariant witnesses == candidates[..at].filter(each => needs_gap(each, gap, next, @tolerance))

    if is_witness(pair, gap, next, @tolerance) { witnesses.push(pair) }
  }

  are_several(witnesses)
}

fn are_several(witnesses: [Match]) -> Bool {
  claim result == has_three_places(witnesses)

  first = witnesses.min_by(pair => pair.guest) else return false
  last = witnesses.max_by(pair => pair.guest) else return false
  witnesses.any(pair => first.guest < pair.guest < last.guest)
}

fn is_witness(pair: Match, gap: Segment, next: Stretch, tolerance: Size) -> Bool {
  require gap.guest.start <= next.guest.start
  claim result == needs_gap(pair, gap, next, tolerance)

  if not next.guest.has(pair.guest) { return false }
  error_without_gap = gap.output.start + next.resampled(pair.guest - gap.guest.start) - pair.host
  next.error_at(pair).abs() <= tolerance and error_without_gap.abs() > tolerance
}
