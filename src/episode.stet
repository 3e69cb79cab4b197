// What the upload pipeline supplies: the host's recording, and each guest's with its matches.
import json { Json }

// Samples per second. A u32 is what a WAV header holds.
pub type SampleRate = u32 where it >= 1

// One moment, as a sample's position in the host's recording and in the guest's.
pub data Match { host: Size, guest: Size }

pub data Host { sample_rate: SampleRate, samples: Size }
pub data Guest { name: Text, sample_rate: SampleRate, samples: Size, matches: List<Match> }
pub data Episode { host: Host, guests: List<Guest> }

pub Episode is Json

pub data Invalid { message: Text }

pub fn read(input: [u8]) -> Episode {
  claim if succeeds {
    every guest in result.guests {
      guest.matches.size > 0 and every pair in guest.matches {
        pair.host < result.host.samples and pair.guest < guest.samples
      }
    }
  }

  episode = json.decode<Episode>(input) catch e { fail Invalid { message: "{e}" } }
  var names = Set<Text>()
  for index, guest in episode.guests {
    path = "guests[{index}]"
    if names.has(guest.name) { fail invalid("{path}.name", "another guest has this name") }
    names.add(guest.name)
    check_matches(guest, episode.host, "{path}.matches")
  }

  episode
}

fn check_matches(guest: Guest, host: Host, path: Str) {
  if guest.matches.is_empty() { fail invalid(path, "must have at least one match") }
  for index, pair in guest.matches {
    if pair.host >= host.samples {
      fail invalid("{path}[{index}].host", "is past the end of the host's recording")
    }

    if pair.guest >= guest.samples {
      fail invalid("{path}[{index}].guest", "is past the end of the guest's recording")
    }
  }
}

// Words a problem as the JSON reader words its own.
fn invalid(path: Str, problem: Str) -> Invalid { Invalid { message: "\"{path}\": {problem}" } }
