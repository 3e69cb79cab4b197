import ./helpers { stretch }

// Whether matches, given as (guest, host), confirm a dropout of `length` samples at sample 100.
fn confirms_dropout(length: Size, pairs: [(Size, Size)]) -> Bool {
  gap = Segment {
    reason: :dropout,
    guest: Span { start: 100, end: 100 },
    output: Span { start: 100, end: 100 + length },
  }

  matches = pairs.map(((guest, host)) => Match { guest, host })
  Evidence(matches, 5).confirms(gap, stretch((100, 500), (100 + length, 500 + length)))
}

test "three later matches confirm a dropout, in any order, and two don't" {
  expect confirms_dropout(50, [(300, 355), (100, 150), (499, 544)])
  expect not confirms_dropout(50, [(200, 250), (300, 350)])
  expect not confirms_dropout(50, [])
}

test "they have to agree on the jump" {
  expect not confirms_dropout(50, [(200, 250), (300, 350), (400, each(444, 456))])
}

test "a repeated match counts once" {
  expect not confirms_dropout(50, [(200, 250), (200, 250), (200, 251), (300, 350)])
}

test "a match before the dropout, or after the next stretch, doesn't count" {
  expect not confirms_dropout(50, [(200, 250), (300, 350), each((99, 149), (500, 550))])
}

test "matches that are in step without the silence don't confirm it" {
  expect not confirms_dropout(5, [(200, 205), (300, 305), (400, 405)])
  expect confirms_dropout(6, [(200, 206), (300, 306), (400, 406)])
}

test "the matches in a span are those from its start up to its end" {
  matches = [30, 10, 20, 9, 10].map(guest => Match { guest, host: 0 })
  found = Evidence(matches, 5).matches_in(Span { start: 10, end: 30 }).map(pair => pair.guest)
  expect found == [10, 10, 20]
}
