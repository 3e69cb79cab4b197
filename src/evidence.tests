import ./helpers { matches_at, stretch }

// Whether the matches confirm a dropout of `length` samples at sample 100.
fn confirms_dropout(length: Size, pairs: [(Size, Size)]) -> Bool {
  gap = Segment {
    reason: :dropout,
    guest: Span { start: 100, end: 100 },
    output: Span { start: 100, end: 100 + length },
  }

  Evidence(matches_at(pairs), 5).confirms(gap, stretch((100, 500), (100 + length, 500 + length)))
}

test "three later matches confirm a dropout, in any order, and two don't" {
  expect confirms_dropout(50, [(355, 300), (150, 100), (544, 499)])
  expect not confirms_dropout(50, [(250, 200), (350, 300)])
  expect not confirms_dropout(50, [])
}

test "they have to agree on the jump" {
  expect not confirms_dropout(50, [(250, 200), (350, 300), (each(444, 456), 400)])
}

test "a repeated match counts once" {
  expect not confirms_dropout(50, [(250, 200), (250, 200), (251, 200), (350, 300)])
}

test "a match before the dropout, or after the next stretch, doesn't count" {
  expect not confirms_dropout(50, [(250, 200), (350, 300), each((149, 99), (550, 500))])
}

test "matches that are in step without the silence don't confirm it" {
  expect not confirms_dropout(5, [(205, 200), (305, 300), (405, 400)])
  expect confirms_dropout(6, [(206, 200), (306, 300), (406, 400)])
}

test "the matches in a span are those from its start up to its end" {
  matches = [30, 10, 20, 9, 10].map(guest => Match { guest, host: 0 })
  found = Evidence(matches, 5).matches_in(Span { start: 10, end: 30 }).map(pair => pair.guest)
  expect found == [10, 10, 20]
}
