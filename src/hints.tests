import ./helpers { quiet_spans }

// A dropout, or a cut if it takes any samples.
fn jump(at: Size, cut: Size = 0) -> Segment {
  Segment {
    reason: if cut == 0 { :dropout } else { :host_gap },
    guest: Span { start: at, end: at + cut },
    output: Span { start: at, end: if cut == 0 { at + 50 } else { at } },
  }
}

test "spans that touch or overlap count as one, in any order" {
  spans = quiet_spans([(41, 50), (20, 30), (12, 14), (10, 20), (25, 40), (41, 50)])
  expect merged(spans) == quiet_spans([(10, 40), (41, 50)])
}

test "a dropout is quiet up to both edges of a span" {
  hints = Hints(quiet_spans([(100, 200), (300, 400)]), [])
  expect hints.placed(jump(each(100, 150, 200, 300, 400))) == :quiet
  expect hints.placed(jump(each(99, 201, 299, 401))) == :halfway
}

test "a cut is quiet only if all of it is" {
  hints = Hints(quiet_spans([(150, 200), (100, 150), (201, 300)]), [])
  expect hints.placed(jump(100, cut: 100)) == :quiet
  expect hints.placed(jump(each(99, 101, 150), cut: 100)) == :halfway
}

test "a splice comes before a quiet span, but means nothing to a cut" {
  hints = Hints(quiet_spans([(100, 200)]), [500, 150, 7])
  expect hints.placed(jump(each(7, 150, 500))) == :splice
  expect hints.placed(jump(each(499, 501))) == :halfway
  expect hints.placed(jump(150, cut: 10)) == :quiet and hints.placed(jump(500, cut: 10)) == :halfway
}
