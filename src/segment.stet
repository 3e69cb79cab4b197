// One line of a correction list.

pub type Action = resample | silence | skip

pub table Reason | action: Action {
  drift          | :resample
  late_start     | :silence  // The guest began recording after the host.
  dropout        | :silence  // The guest's recorder lost audio.
  early_end      | :silence  // The guest stopped recording before the host.
  before_host    | :skip     // The guest recorded this before the host began.
  host_gap       | :skip     // The guest has audio here that the host lacks.
  after_host     | :skip     // The guest recorded this after the host stopped.
}

// The samples from `start` up to, but not including, `end`.
pub data Span { start: Size, end: Size } where start <= end

pub fn Span.size(self) -> Size { @end - @start }

pub fn Span.is_empty(self) -> Bool { @start == @end }

// Turns a span of the guest's recording into a span of the corrected track.
pub data Segment { reason: Reason, guest: Span, output: Span }
  where guest.is_empty() == (reason.action == :silence)
    and output.is_empty() == (reason.action == :skip)

// A segment that plays recorded audio.
pub type Stretch = Segment where it.reason == :drift
