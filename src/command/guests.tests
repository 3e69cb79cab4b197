// The made-up recordings that the command's tests share, and the plans that some of them should
// get.
import ../episode { Guest, Host, Match, SampleRate }
import ../helpers { drifting, matches_at, quiet_spans }
import ./running { Summary }

pub fn zeros(count: Size) -> List<Int> { List.filled(count, 0) }

// A (host, guest) pair at each multiple of `step`, which the host has later by one of `shifts`.
pub fn spaced(shifts: [Int], step: (Size, Size) = (2_000_000, 2_000_000)) -> List<(Size, Size)> {
  List.filled_by(shifts.size, i => (Size((i + 1) * step.0 + shifts[i]), Size((i + 1) * step.1)))
}

pub fn host_with(samples: Size) -> Host { Host { sample_rate: 48_000, samples } }

pub const ten_minute_host = host_with(28_800_000)

// A guest who recorded for as long as `ten_minute_host`.
pub fn ten_minutes(name: Str, pairs: [(Size, Size)], sample_rate: SampleRate = 48_000) -> Guest {
  Guest { name, sample_rate, samples: 600 * Int(sample_rate), matches: matches_at(pairs) }
}

// A match at the start and two more, between which the guest's clock gains `gain` in 10,000,000.
pub fn with_drift(name: Str, gain: Int) -> Guest {
  ten_minutes(name, [(0, 0)] + spaced([0, 0], (10_000_000, Size(10_000_000 + gain))))
}

// Ten minutes at 44,100 Hz, for testing a jump's length. Of its six matches, the last three are
// later in one of the recordings.
pub fn guest_at_44100(name: Str, dropout: Size = 0, host_gap: Size = 0) -> Guest {
  pairs = spaced(zeros(6), (2_400_000, 2_205_000))
  later = pairs[3..].map(((host, guest)) => (Size(host + dropout), Size(guest + host_gap)))
  ten_minutes(name, pairs[..3] + later, 44_100)
}

// A guest at the host's rate who started two seconds late, for testing where the lists put a jump.
// There's a match each minute, and the host has the last four of the eight later by `shift`. So
// halfway is at 12,960,000 for a dropout, and at 12,954,000 for a cut of 12,000.
pub fn late_guest(
  name: Str,
  shift: Int,
  quiet: List<(Size, Size)>? = none,
  splices: List<Size> = [],
  step: Size = 2_880_000,
) -> Guest {
  pairs = spaced(List.filled(4, 96_000) + List.filled(4, 96_000 + shift), (2_880_000, step))
  Guest {
    ..ten_minutes(name, pairs),
    samples: 28_320_000,
    quiet: quiet.map(spans => quiet_spans(spans)),
    splices,
  }
}

// The plan for a `late_guest` who has no drift, with the jump at `at`.
pub fn late_guest_plan(at: Size, shift: Int, concern: Str = "") -> Summary {
  jump = if shift > 0 { "dropout 0>{shift}" } else { "host_gap {-shift}>0" }
  rest = 28_320_000 - at + min(shift, 0)
  Summary {
    concern,
    segments: "late_start 0>96000, drift {at}>{at}, {jump}, drift {rest}>{rest}, "
      + "early_end 0>{384_000 - shift}",
    errors: zeros(8),
  }
}

pub const short_host = host_with(10_006_000)

// With `drifting` matches, this guest's audio ends just where `short_host`'s does.
pub fn short_guest(matches: [Match]) -> Guest {
  Guest { name: "ann", sample_rate: 48_000, samples: 10_000_000, matches }
}

pub const drifting_host = host_with(13_100_000)

// This guest has room for twelve `drifting` matches, and so does `drifting_host`.
pub fn drifting_guest(name: Str, shifts: [Int]) -> Guest {
  Guest { name, sample_rate: 48_000, samples: 13_000_000, matches: drifting(shifts) }
}

pub const hour_host = host_with(172_896_000)

// A guest who started two seconds late and recorded for an hour. The matches are evenly spread, and
// the host has each later by one of `shifts`.
pub fn hour_guest(name: Str, shifts: [Int]) -> Guest {
  step = 172_800_000 / shifts.size
  matches = List.filled_by(shifts.size, i => {
    guest = i * step + step / 2
    Match { host: guest + 96_000 + shifts[i], guest }
  })

  Guest { name, sample_rate: 48_000, samples: 172_800_000, matches }
}

// The plan that plays an `hour_guest`'s recording straight through.
pub fn hour_guest_plan(shifts: [Int], concern: Str = "") -> Summary {
  Summary {
    concern,
    segments: "late_start 0>96000, drift 172800000>172800000",
    errors: shifts.map(shift => -shift),
  }
}
