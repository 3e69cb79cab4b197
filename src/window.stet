// How far the matches pin a jump down.
import ./segment { Span }
import ./track { Track }

// The window of each of the track's segments. Only a jump has one.
pub fn windows(track: Track) -> List<Span?> {
  List.filled_by(track.segments.size, index => window_at(track, index))
}

fn window_at(track: Track, index: Size) -> Span? {
  require index < track.segments.size

  if not track.segments[index].is_jump() { return none }
  before = track.segments[index - 1]
  after = track.segments[index + 1]
  last_before = track.evidence.in_step_with(before).map(pair => pair.guest).max()
  first_after = track.evidence.in_step_with(after).map(pair => pair.guest).min()
  Span {
    start: (last_before else before.guest.start) + 1,
    end: first_after else panic("three matches confirm the jump"),
  }
}
