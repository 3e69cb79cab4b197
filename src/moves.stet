// Moves a track's jumps, as far as the matches allow.
//
// Moving a jump changes how the stretches on both sides of it are rounded. That can put a match out
// of step or leave a jump unconfirmed, and whether it does depends on the jumps at both ends of the
// stretch. So this lists what each segment may become, and finds the best way through those.
import ./evidence { Evidence }
import ./segment { Segment, Span, Stretch }
import ./track { Cursor, Track, can_follow, end_of, start_of }

// One thing that a segment may become. If it does, then at best `unmoved` of the jumps from there
// on stay where they are.
data Choice { segment: Segment, unmoved: Size }

// `wanted` has the place that each jump should go to, if any, by the index of its segment.
pub fn move_jumps(track: Track, wanted: [Segment?]) -> Track {
  require wanted.size == track.segments.size

  choices = choices_for(track, wanted)
  var chosen = List<Segment>()
  for open in choices {
    best = best_after(chosen.last(), open, track.evidence)
      else panic("every choice leads to the end, and leaving all the jumps is one way")
    chosen.push(best.segment)
  }

  track.with_segments(chosen)
}

// Works back from the end of the track, and keeps the choices that lead there.
fn choices_for(track: Track, wanted: [Segment?]) -> List<List<Choice>> {
  require wanted.size == track.segments.size

  var choices = List.filled(track.segments.size, List<Choice>())
  for index in reverse 0..choices.size {
    for segment in options(track, wanted, index) {
      var unmoved = if segment.is_jump() and segment == track.segments[index] { 1 } else { 0 }
      if index + 1 < choices.size {
        next = best_after(segment, choices[index + 1], track.evidence) else continue
        unmoved += next.unmoved
      }

      choices[index].push(Choice { segment, unmoved })
    }
  }

  choices
}

// A tie goes to the first choice, which is the one that moves the earlier jump.
fn best_after(before: Segment?, choices: [Choice], evidence: Evidence) -> Choice? {
  choices.filter(each => can_follow(before, each.segment, evidence)).min_by(each => each.unmoved)
}

// What the segment may become. A stretch takes its ends from the places of its neighbors.
fn options(track: Track, wanted: [Segment?], index: Size) -> List<Segment> {
  require index < wanted.size == track.segments.size

  segment = track.segments[index]
  if segment.reason != :drift { return places(track, wanted, index) }

  starts: List<Cursor> = if index == 0 {
    [start_of(segment)]
  } else {
    places(track, wanted, index - 1).map(end_of)
  }

  ends: List<Cursor> = if index + 1 == wanted.size {
    [end_of(segment)]
  } else {
    places(track, wanted, index + 1).map(start_of)
  }

  starts
    .flat_map(start => ends.filter_map(end => stretch_between(start, end)))
    .filter(stretch => keeps_in_step(segment, stretch, track.evidence))
}

// Where the segment is wanted, and then where it is.
fn places(track: Track, wanted: [Segment?], index: Size) -> List<Segment> {
  require index < wanted.size == track.segments.size

  segment = track.segments[index]
  if wanted[index] is some(moved) { [moved, segment] } else { [segment] }
}

fn stretch_between(start: Cursor, end: Cursor) -> Segment? {
  if start.guest >= end.guest or start.output >= end.output { return none }
  Segment {
    reason: :drift,
    guest: Span { start: start.guest, end: end.guest },
    output: Span { start: start.output, end: end.output },
  }
}

fn keeps_in_step(stretch: Stretch, moved: Segment, evidence: Evidence) -> Bool {
  evidence.in_step_with(stretch).all(pair => {
    moved.guest.has(pair.guest) and moved.error_at(pair).abs() <= evidence.tolerance
  })
}
