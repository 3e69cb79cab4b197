import ./helpers { matches_at, outline, stretch }

// A track of 1,000 samples.
fn draft(recorded: Size = 1000, pairs: [(Size, Size)] = []) -> Draft {
  Draft.new(Cursor { guest: recorded, output: 1000 }, Evidence(matches_at(pairs), 5))
}

test "a guest who starts late and stops early gets silence at both ends" {
  var track = draft(800)
  expect track.add(stretch((0, 800), (100, 901)))
  expect outline(track.finish().segments) == "late_start 0>100, drift 800>801, early_end 0>99"
}

test "audio from outside the host's recording is listed as skipped" {
  var track = draft(1200)
  expect track.add(stretch((50, 1049), (0, 1000)))
  expect outline(track.finish().segments) == "before_host 50>0, drift 999>1000, after_host 151>0"
}

test "a confirmed gap between two stretches is a dropout or a skip" {
  pairs: List<(Size, Size)> = [
    (360, 310),
    (450, 400),
    (550, 500),
    (700, 700),
    (800, 800),
    (900, 900),
  ]
  var track = draft(1000, pairs)
  expect track.add(stretch((0, 300), (0, 300)))
  expect track.add(stretch((300, 600), (350, 650)))
  expect track.add(stretch((650, 1000), (650, 1000)))
  expect outline(track.finish().segments)
    == "drift 300>300, dropout 0>50, drift 300>300, host_gap 50>0, drift 350>350"
}

test "a gap that isn't confirmed is refused, and leaves the track as it was" {
  var track = draft(1000, [(450, 400), (550, 500), (650, 700), (750, 800)])
  expect track.add(stretch((0, 300), (0, 300)))
  expect not track.add(stretch((300, 950), (350, 1000)))
  expect not track.add(stretch((350, 1000), (300, 950)))
  expect track.add(stretch((300, 1000), (300, 1000)))
  expect outline(track.finish().segments) == "drift 300>300, drift 700>700"
}

test "there's no room for a stretch that repeats audio, overlaps or runs past the end" {
  var track = draft()
  expect track.add(stretch((0, 300), (0, 300)))
  expect track.has_room_for(stretch((300, 1000), (300, 1000)))
  expect not track.has_room_for(stretch((299, 600), (300, 600)))
  expect not track.has_room_for(stretch((300, 600), (299, 600)))
  expect not track.has_room_for(stretch((300, 1001), (300, 1000)))
  expect not track.has_room_for(stretch((300, 1000), (300, 1001)))
}
