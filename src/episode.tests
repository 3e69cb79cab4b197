const ann = `{"name":"ann","sample_rate":44100,"samples":900,"matches":[{"host":999,"guest":899}]}`

fn with_guests(guests: Str) -> Text {
  `{"host":{"sample_rate":48000,"samples":1000},"guests":[` + guests + "]}"
}

fn problem(guests: Str) -> Text {
  _ = read(with_guests(guests)) catch e { return e.message }
  "accepted"
}

test "an episode is read, with a match on the last sample of both recordings" {
  matches: List<Match> = [Match { host: 999, guest: 899 }]
  expect read(with_guests(ann)) == Episode {
    host: Host { sample_rate: 48_000, samples: 1000 },
    guests: [Guest { name: "ann", sample_rate: 44_100, samples: 900, matches }],
  }
}

test "a match has to be inside both recordings" {
  expect problem(ann.replace("999", "1000"))
    == `"guests[0].matches[0].host": is past the end of the host's recording`
  expect problem(ann.replace("899", "900"))
    == `"guests[0].matches[0].guest": is past the end of the guest's recording`
  expect problem(ann.replace("899", each("-1", "1.5"))).starts_with(`"guests[0].matches[0].guest"`)
}

test "a guest needs a sample rate, a match and a name of their own" {
  expect problem(ann.replace("44100", "0")).starts_with(`"guests[0].sample_rate"`)
  expect problem(ann.replace(`{"host":999,"guest":899}`, ""))
    == `"guests[0].matches": must have at least one match`
  expect problem("{ann},{ann}") == `"guests[1].name": another guest has this name`
}

test "damaged input is read or refused, and never panics" (position: u16, new_byte: u8?) {
  var input = with_guests(ann).into_bytes()
  index = Int(position) % input.size
  if new_byte is some(byte) { input[index] = byte } else { input.truncate(index) }
  _ = read(input) catch e {
    expect not e.message.is_empty()
    return
  }
}
