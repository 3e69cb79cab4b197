// Moves a track's jumps, as far as the matches allow.
//
// Moving a jump changes how the stretches on both sides of it are rounded. That can put a match out
// of step or leave a jump unconfirmed, and whether it does depends on the jumps at both ends of the
// stretch. So this lists what each segment may become, and finds the best way through those.
import ./evidence { Evidence, is_in_step }
import ./segment { Segment, Span, Stretch }
import ./track { Cursor, Track, can_follow, end_of, follows, may_become, start_of }

// One thing that a segment may become. If it does, then at best `unmoved` of the jumps from there
// on stay where they are.
data Choice { segment: Segment, unmoved: Size }

// `wanted` has the place that each jump should go to, if any, by the index of its segment.
pub fn move_jumps(track: Track, wanted: [Segment?]) -> Track {
  proved require are_places_for(wanted, track)
  claim result.end == track.end and result.evidence == track.evidence
  claim result.segments.size == track.segments.size
  claim every i, moved in result.segments { is_option(moved, track, wanted, i) }

  choices = choices_for(track, wanted)
  var chosen = List<Segment>()
  for index, open in choices {
    invariant chosen.size == index
    invariant every i, moved in chosen { is_option(moved, track, wanted, i) }
    invariant if index > 0 { follows(none, chosen[0], track.evidence) }
    invariant every i in 1..index { follows(chosen[i - 1], chosen[i], track.evidence) }

    best = best_after(chosen.last(), open, track.evidence)
      else panic("every choice leads to the end, and leaving all the jumps is one way")
    chosen.push(best.segment)
  }

  track.with_segments(chosen)
}

// Only jumps are wanted elsewhere, and each stays the kind that it is.
pub spec fn are_places_for(wanted: [Segment?], track: Track) -> Bool {
  wanted.size == track.segments.size and every i, segment in track.segments {
    if wanted[i] is some(place) { segment.is_jump() and place.reason == segment.reason }
  }
}

// A stretch ends where it did or at a wanted jump, and keeps its matches in step. Any other segment
// is where it was, or where it's wanted.
pub spec fn is_option(moved: Segment, track: Track, wanted: [Segment?], index: Int) -> Bool {
  segment = track.segments.get(index) else return false
  if segment.reason != :drift { return moved == segment or place_at(wanted, index) == moved }
  moved.reason == :drift
    and (start_of(moved) == start_of(segment)
      or (place_at(wanted, index - 1) is some(jump) and start_of(moved) == end_of(jump)))
    and (end_of(moved) == end_of(segment)
      or (place_at(wanted, index + 1) is some(jump) and end_of(moved) == start_of(jump)))
    and stays_in_step(segment, moved, track.evidence)
}

spec fn place_at(wanted: [Segment?], index: Int) -> Segment? {
  if 0 <= index < wanted.size { wanted[index] } else { none }
}

pub spec fn stays_in_step(segment: Segment, moved: Segment, evidence: Evidence) -> Bool {
  every pair in evidence.matches {
    if is_in_step(pair, segment, evidence.tolerance) { is_in_step(pair, moved, evidence.tolerance) }
  }
}

// Works back from the end of the track, and keeps the choices that lead there.
fn choices_for(track: Track, wanted: [Segment?]) -> List<List<Choice>> {
  require wanted.size == track.segments.size
  claim result.size == track.segments.size
  claim every i, open in result { open.all(each => is_option(each.segment, track, wanted, i)) }

  var choices = List.filled(track.segments.size, List<Choice>())
  for index in reverse 0..choices.size {
    for segment in options(track, wanted, index) {
      var unmoved = if segment.is_jump() and segment == track.segments[index] { 1 } else { 0 }
      if index + 1 < choices.size {
        next = best_after(segment, choices[index + 1], track.evidence) else continue
        unmoved += next.unmoved
      }

      choices[index].push(Choice { segment, unmoved })
    }
  }

  choices
}

// A tie goes to the first choice, which is the one that moves the earlier jump.
fn best_after(before: Segment?, choices: [Choice], evidence: Evidence) -> Choice? {
  claim if result is some(best) {
    choices.has(best) and follows(before, best.segment, evidence)
  }

  choices.filter(each => can_follow(before, each.segment, evidence)).min_by(each => each.unmoved)
}

// What the segment may become. A stretch takes its ends from the places of its neighbors.
fn options(track: Track, wanted: [Segment?], index: Size) -> List<Segment> {
  require index < wanted.size == track.segments.size
  claim result.all(moved => is_option(moved, track, wanted, index))

  segment = track.segments[index]
  if segment.reason != :drift { return places(track, wanted, index) }

  starts: List<Cursor> = if index == 0 {
    [start_of(segment)]
  } else {
    places(track, wanted, index - 1).map(end_of)
  }

  ends: List<Cursor> = if index + 1 == wanted.size {
    [end_of(segment)]
  } else {
    places(track, wanted, index + 1).map(start_of)
  }

  starts
    .flat_map(start => ends.filter_map(end => stretch_between(start, end)))
    .filter(stretch => keeps_in_step(segment, stretch, track.evidence))
}

// Where the segment is wanted, and then where it is.
fn places(track: Track, wanted: [Segment?], index: Size) -> List<Segment> {
  require index < wanted.size == track.segments.size

  segment = track.segments[index]
  if wanted[index] is some(moved) { [moved, segment] } else { [segment] }
}

fn stretch_between(start: Cursor, end: Cursor) -> Segment? {
  if start.guest >= end.guest or start.output >= end.output { return none }
  Segment {
    reason: :drift,
    guest: Span { start: start.guest, end: end.guest },
    output: Span { start: start.output, end: end.output },
  }
}

fn keeps_in_step(stretch: Stretch, moved: Segment, evidence: Evidence) -> Bool {
  claim if moved.reason == :drift { result == stays_in_step(stretch, moved, evidence) }

  evidence.in_step_with(stretch).all(pair => {
    moved.guest.has(pair.guest) and moved.error_at(pair).abs() <= evidence.tolerance
  })
}
