import ./episode { Match, QuietSpan }
import ./segment { Segment, Span, Stretch }

pub fn stretch(guest: (Size, Size), output: (Size, Size)) -> Stretch {
  Segment {
    reason: :drift,
    guest: Span { start: guest.0, end: guest.1 },
    output: Span { start: output.0, end: output.1 },
  }
}

// Each pair is (host, guest), as in a Match.
pub fn matches_at(pairs: [(Size, Size)]) -> List<Match> {
  pairs.map(((host, guest)) => Match { host, guest })
}

pub fn quiet_spans(pairs: [(Size, Size)]) -> List<QuietSpan> {
  pairs.map(((start, end)) => Span { start, end })
}

// Writes each segment as its reason, the recorded samples that it takes and the samples that it
// gives.
pub fn outline(segments: [Segment]) -> Text {
  segments.map(it => "{it.reason.name} {it.guest.size()}>{it.output.size()}").join(", ")
}

// A match every 1,000,000 samples, from a guest who started 5,000 samples late and whose clock is
// 100 ppm slow. Each match is further off by one of `shifts`.
pub fn drifting(shifts: [Int]) -> List<Match> {
  List.filled_by(shifts.size, i => {
    Match { guest: (i + 1) * 1_000_000, host: 5000 + (i + 1) * 1_000_100 + shifts[i] }
  })
}
