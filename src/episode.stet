// What the upload pipeline supplies: the host's recording, and each guest's with its matches.
import json { Json }
import ./segment { Span }

// Samples per second. A u32 is what a WAV header holds.
pub type SampleRate = u32 where it >= 1

// One moment, as a sample's position in the host's recording and in the guest's.
pub data Match { host: Size, guest: Size }

pub data Host { sample_rate: SampleRate, samples: Size }

pub type QuietSpan = Span where it.start < it.end, "must not be empty"

pub data Guest {
  name: Text,
  sample_rate: SampleRate,
  samples: Size,
  matches: List<Match>,

  // The rest of the recording is speech. So an empty list says more than no list does.
  quiet: List<QuietSpan>? = none,

  // Each is the first sample after a place where the recorder may have lost audio.
  splices: List<Size> = [],
}

pub data Episode { host: Host, guests: List<Guest> }

pub Episode is Json

pub data Invalid { message: Text }

pub fn read(input: [u8]) -> Episode {
  claim if succeeds {
    every guest in result.guests {
      guest.matches.size > 0 and every pair in guest.matches {
        pair.host < result.host.samples and pair.guest < guest.samples
      }
    }
  }

  // Well-formed JSON is refused only if it breaks a rule, and otherwise is passed on unchanged.
  claim if json.decode<Episode>(input) returns given {
    if is_valid(given) { succeeds and result == given } else { fails }
  }

  episode = json.decode<Episode>(input) catch e { fail Invalid { message: "{e}" } }
  var names = Set<Text>()
  for index, guest in episode.guests {
    invariant every name: Text {
      names.has(name) == episode.guests[..index].any(each => each.name == name)
    }

    path = "guests[{index}]"
    if names.has(guest.name) { fail invalid("{path}.name", "another guest has this name") }
    names.add(guest.name)
    check_matches(guest, episode.host, "{path}.matches")
    check_lists(guest, path)
  }

  episode
}

spec fn is_valid(episode: Episode) -> Bool {
  every later, guest in episode.guests {
    has_valid_matches(guest, episode.host)
      and has_valid_lists(guest)
      and every earlier in 0..later { episode.guests[earlier].name != guest.name }
  }
}

spec fn has_valid_matches(guest: Guest, host: Host) -> Bool {
  guest.matches.size > 0
    and guest.matches.all(pair => pair.host < host.samples and pair.guest < guest.samples)
}

fn check_matches(guest: Guest, host: Host, path: Str) {
  claim succeeds == has_valid_matches(guest, host)

  if guest.matches.is_empty() { fail invalid(path, "must have at least one match") }
  for index, pair in guest.matches {
    if pair.host >= host.samples {
      fail invalid("{path}[{index}].host", "is past the end of the host's recording")
    }

    if pair.guest >= guest.samples {
      fail invalid("{path}[{index}].guest", "is past the end of the guest's recording")
    }
  }
}

spec fn has_valid_lists(guest: Guest) -> Bool {
  guest.splices.all(splice => splice < guest.samples)
    and if guest.quiet is some(spans) { spans.all(span => span.end <= guest.samples) }
}

fn check_lists(guest: Guest, path: Str) {
  claim succeeds == has_valid_lists(guest)

  if guest.quiet is some(spans) and spans.find_where(span => span.end > guest.samples) is some(at) {
    fail invalid("{path}.quiet[{at}].end", "is past the end of the guest's recording")
  }

  if guest.splices.find_where(splice => splice >= guest.samples) is some(at) {
    fail invalid("{path}.splices[{at}]", "is past the end of the guest's recording")
  }
}

// Words a problem as the JSON reader words its own.
fn invalid(path: Str, problem: Str) -> Invalid { Invalid { message: "\"{path}\": {problem}" } }
