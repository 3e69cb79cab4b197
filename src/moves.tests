import ./episode { Match }
import ./helpers { matches_at, outline, stretch }
import ./track { Draft }

// Three stretches of 1,000 samples, with a dropout of 50 after the first two. Three good matches
// are added in each of the later stretches.
fn two_dropouts(pairs: [(Size, Size)]) -> Track {
  good: List<(Size, Size)> = [
    (1450, 1400),
    (1550, 1500),
    (1650, 1600),
    (2500, 2400),
    (2600, 2500),
    (2700, 2600),
  ]
  matches = matches_at(good + pairs)
  var draft = Draft.new(Cursor { guest: 3000, output: 3100 }, Evidence(matches, 5))
  for i in 0..3 {
    expect draft.add(stretch((i * 1000, i * 1000 + 1000), (i * 1050, i * 1050 + 1000)))
  }

  draft.finish()
}

fn dropout(guest: Size, output: Size) -> Segment? {
  Segment {
    reason: :dropout,
    guest: Span { start: guest, end: guest },
    output: Span { start: output, end: output + 50 },
  }
}

// Where the two dropouts end up in the recording.
fn moved(pairs: [(Size, Size)], first: Segment?, second: Segment?) -> List<Size> {
  track = move_jumps(two_dropouts(pairs), [none, first, none, second, none])
  track.segments.filter(each => each.is_jump()).map(each => each.guest.start)
}

test "a jump takes the ends of the stretches beside it along" {
  track = move_jumps(two_dropouts([]), [none, dropout(900, 900), none, none, none])
  expect outline(track.segments)
    == "drift 900>900, dropout 0>50, drift 1100>1100, dropout 0>50, drift 1000>1000"
}

// In these tests, a place that's a sample early or late in the track stands in for rounding.
test "a jump stays if it would put a match on either side out of step, and another still moves" {
  edge: (Size, Size) = each((795, 800), (1145, 1100))
  expect moved([edge], dropout(900, 901), dropout(2100, 2150)) == [1000, 2100]
  expect moved([edge], dropout(900, 899), dropout(2100, 2150)) == [900, 2100]
}

test "two jumps move together where neither could alone" {
  edge: List<(Size, Size)> = [(1545, 1500), (1555, 1500)]
  (first, second) = (dropout(900, 902), dropout(2100, 2148))
  expect moved(edge, first, none) == [1000, 2000] and moved(edge, none, second) == [1000, 2000]
  expect moved(edge, first, second) == [900, 2100]
}

test "if only one of two jumps can move, it's the earlier" {
  edge: List<(Size, Size)> = [(1545, 1500)]
  (first, second) = (dropout(900, 901), dropout(2100, 2151))
  expect moved(edge, none, second) == [1000, 2100]
  expect moved(edge, first, second) == [900, 2000]
}

test "a jump stays if the stretch before it would come to nothing" {
  expect moved([], dropout(1, 0), none) == [1000, 2000]
}

// The three matches are 6 samples off without the silence, so 5 would do without it.
test "a jump stays if the matches would no longer confirm it" {
  matches = [500, 600, 700].map(guest => Match { guest, host: guest + 6 })
  var draft = Draft.new(Cursor { guest: 1000, output: 1006 }, Evidence(matches, 5))
  expect draft.add(stretch((0, 400), (0, 400))) and draft.add(stretch((400, 1000), (406, 1006)))
  track = draft.finish()

  (output, expected): (Size, Size) = each((450, 450), (451, 400))
  wanted = Segment {
    reason: :dropout,
    guest: Span { start: 450, end: 450 },
    output: Span { start: output, end: output + 6 },
  }

  expect move_jumps(track, [none, wanted, none]).segments[1].guest.start == expected
}
