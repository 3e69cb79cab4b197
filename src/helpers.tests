import ./segment { Segment, Span, Stretch }

pub fn stretch(guest: (Size, Size), output: (Size, Size)) -> Stretch {
  Segment {
    reason: :drift,
    guest: Span { start: guest.0, end: guest.1 },
    output: Span { start: output.0, end: output.1 },
  }
}

// Writes each segment as its reason, the recorded samples that it takes and the samples that it
// gives.
pub fn outline(segments: [Segment]) -> Text {
  segments.map(it => "{it.reason.name} {it.guest.size()}>{it.output.size()}").join(", ")
}
