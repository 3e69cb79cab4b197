import ./helpers { outline, stretch }

fn draft() -> Draft { Draft.new(Cursor { guest: 1000, output: 1000 }) }

test "a guest who starts late and stops early gets silence at both ends" {
  var track = Draft.new(Cursor { guest: 800, output: 1000 })
  track.add(stretch((0, 800), (100, 901)))
  expect outline(track.finish().segments) == "late_start 0>100, drift 800>801, early_end 0>99"
}

test "audio from outside the host's recording is listed as skipped" {
  var track = Draft.new(Cursor { guest: 1200, output: 1000 })
  track.add(stretch((50, 1049), (0, 1000)))
  expect outline(track.finish().segments) == "before_host 50>0, drift 999>1000, after_host 151>0"
}

test "a gap between two stretches is a dropout or a skip" {
  var track = draft()
  track.add(stretch((0, 300), (0, 300)))
  track.add(stretch((300, 600), (350, 650)))
  track.add(stretch((650, 1000), (650, 1000)))
  expect outline(track.finish().segments)
    == "drift 300>300, dropout 0>50, drift 300>300, host_gap 50>0, drift 350>350"
}

test "there's no room for a stretch that repeats audio, overlaps or runs past the end" {
  var track = draft()
  track.add(stretch((0, 300), (0, 300)))
  expect track.has_room_for(stretch((300, 1000), (300, 1000)))
  expect not track.has_room_for(stretch((299, 600), (300, 600)))
  expect not track.has_room_for(stretch((300, 600), (299, 600)))
  expect not track.has_room_for(stretch((300, 1001), (300, 1000)))
  expect not track.has_room_for(stretch((300, 1000), (300, 1001)))
}
