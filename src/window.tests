import ./evidence { Evidence }
import ./helpers { matches_at, stretch }
import ./track { Cursor, Draft }

// A dropout of 50 samples at sample 300, after two stretches.
fn windows_with(pairs: [(Size, Size)]) -> List<Span?> {
  confirming: List<(Size, Size)> = [(550, 500), (650, 600), (750, 700)]
  matches = matches_at(confirming + pairs)
  var draft = Draft.new(Cursor { guest: 900, output: 1000 }, Evidence(matches, 5))
  expect draft.add(stretch((0, 100), (0, 100)))
  expect draft.add(stretch((100, 300), (100, 300)))
  expect draft.add(stretch((300, 900), (350, 950)))
  windows(draft.finish())
}

test "a jump's window lies between the matches that are in step, and nothing else has one" {
  expect windows_with([(205, 200), (150, 150), (256, 250), (394, 350), (445, 400)])
    == [none, none, Span { start: 201, end: 400 }, none, none]
}

test "a window starts inside the stretch before the jump, even if no match is in step there" {
  expect windows_with([(50, 50), (206, 200)])[2] == Span { start: 101, end: 500 }
}

test "a dropout between neighboring matches has an empty window" {
  expect windows_with([(299, 299), (350, 300)])[2] == Span { start: 300, end: 300 }
}
