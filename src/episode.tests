const ann = `{"name":"ann","sample_rate":44100,"samples":900,"matches":[{"host":999,"guest":899}]}`

fn with_guests(guests: Str) -> Text {
  `{"host":{"sample_rate":48000,"samples":1000},"guests":[` + guests + "]}"
}

fn problem(guests: Str) -> Text {
  _ = read(with_guests(guests)) catch e { return e.message }
  "accepted"
}

test "an episode is read, with a match on the last sample of both recordings" {
  matches: List<Match> = [Match { host: 999, guest: 899 }]
  expect read(with_guests(ann)) == Episode {
    host: Host { sample_rate: 48_000, samples: 1000 },
    guests: [Guest { name: "ann", sample_rate: 44_100, samples: 900, matches }],
  }
}

test "a match has to be inside both recordings" {
  expect problem(ann.replace("999", "1000"))
    == `"guests[0].matches[0].host": is past the end of the host's recording`
  expect problem(ann.replace("899", "900"))
    == `"guests[0].matches[0].guest": is past the end of the guest's recording`
  expect problem(ann.replace("899", each("-1", "1.5"))).starts_with(`"guests[0].matches[0].guest"`)
}

test "a guest needs a sample rate, a match and a name of their own" {
  expect problem(ann.replace("44100", "0")).starts_with(`"guests[0].sample_rate"`)
  expect problem(ann.replace(`{"host":999,"guest":899}`, ""))
    == `"guests[0].matches": must have at least one match`
  expect problem("{ann},{ann}") == `"guests[1].name": another guest has this name`
}

fn ann_with(lists: Str) -> Text { ann.replace(`"matches"`, lists + `,"matches"`) }

fn with_quiet(start: Int, end: Int) -> Text {
  ann_with(`"quiet":[{"start":0,"end":1},` + "\{\"start\":{start},\"end\":{end}}]")
}

test "the lists may reach both ends of the recording, in any order" {
  lists = `"quiet":[{"start":899,"end":900},{"start":0,"end":900}],"splices":[899,0,0]`
  guest = read(with_guests(ann_with(lists))).guests[0]
  expect guest.quiet == [Span { start: 899, end: 900 }, Span { start: 0, end: 900 }]
  expect guest.splices == [899, 0, 0]
}

test "a null list counts as left out, but an empty one doesn't" {
  expect read(with_guests(ann_with(`"quiet":null,"splices":null`))) == read(with_guests(ann))
  expect read(with_guests(ann_with(`"quiet":[]`))).guests[0].quiet is not none
}

test "a quiet span has to hold some of the recording, and nothing else" {
  expect problem(with_quiet(5, 5)) == `"guests[0].quiet[1]": must not be empty`
  expect problem(with_quiet(6, 5)) == `"guests[0].quiet[1]": must not end before it starts`
  expect problem(with_quiet(5, 901))
    == `"guests[0].quiet[1].end": is past the end of the guest's recording`
  expect problem(with_quiet(-1, 5)).starts_with(`"guests[0].quiet[1].start"`)
  expect problem(with_quiet(0, -1)).starts_with(`"guests[0].quiet[1].end"`)
}

test "a splice has to be inside the recording" {
  expect problem(ann_with(`"splices":[5,900]`))
    == `"guests[0].splices[1]": is past the end of the guest's recording`
  expect problem(ann_with(`"splices":[5,-1]`)).starts_with(`"guests[0].splices[1]"`)
}

test "damaged input is read or refused, and never panics" (position: u16, new_byte: u8?) {
  guest = each(ann, ann_with(`"quiet":[{"start":10,"end":20}],"splices":[500]`))
  var input = with_guests(guest).into_bytes()
  index = Int(position) % input.size
  if new_byte is some(byte) { input[index] = byte } else { input.truncate(index) }
  _ = read(input) catch e {
    expect not e.message.is_empty()
    return
  }
}
