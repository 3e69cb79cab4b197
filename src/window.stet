// How far the matches pin a jump down.
import ./evidence { Evidence, is_in_step }
import ./segment { Segment, Span }
import ./track { Track }

// The window of each of the track's segments. Only a jump has one.
pub fn windows(track: Track) -> List<Span?> {
  claim result.size == track.segments.size
  claim every i, window in result {
    is_inside_window(window, track, i) and is_due(window, track, i)
  }

  List.filled_by(track.segments.size, index => window_at(track, index))
}

// Only a jump has a window, and it's inside it.
pub spec fn is_inside_window(window: Span?, track: Track, index: Int) -> Bool {
  segment = track.segments.get(index) else return false
  span = window else return not segment.is_jump()
  segment.is_jump() and segment.guest.is_inside(span)
}

pub spec fn is_due(window: Span?, track: Track, index: Int) -> Bool {
  if window is some(span) {
    0 < index < track.segments.size - 1
      and is_due_start(span.start, track.segments[index - 1], track.evidence)
      and is_due_end(span.end, track.segments[index + 1], track.evidence)
  }
}

spec fn is_due_start(start: Int, before: Segment, evidence: Evidence) -> Bool {
  evidence.matches.all(
    pair => not is_in_step(pair, before, evidence.tolerance) or pair.guest < start
  )
    and (start == before.guest.start + 1
      or evidence.matches.any(
        pair => is_in_step(pair, before, evidence.tolerance) and pair.guest + 1 == start
      ))
}

spec fn is_due_end(end: Int, after: Segment, evidence: Evidence) -> Bool {
  evidence.matches.all(pair => not is_in_step(pair, after, evidence.tolerance) or end <= pair.guest)
    and evidence.matches.any(
      pair => is_in_step(pair, after, evidence.tolerance) and pair.guest == end
    )
}

fn window_at(track: Track, index: Size) -> Span? {
  require index < track.segments.size
  claim is_inside_window(result, track, index) and is_due(result, track, index)

  if not track.segments[index].is_jump() { return none }
  before = track.segments[index - 1]
  after = track.segments[index + 1]
  last_before = track.evidence.in_step_with(before).map(pair => pair.guest).max()
  first_after = track.evidence.in_step_with(after).map(pair => pair.guest).min()
  Span {
    start: (last_before else before.guest.start) + 1,
    end: first_after else panic("three matches confirm the jump"),
  }
}
