// One line of a correction list.
import ./episode { Match }

pub type Action = resample | silence | skip

pub table Reason | action: Action {
  drift          | :resample
  late_start     | :silence  // The guest began recording after the host.
  dropout        | :silence  // The guest's recorder lost audio.
  early_end      | :silence  // The guest stopped recording before the host.
  before_host    | :skip     // The guest recorded this before the host began.
  host_gap       | :skip     // The guest has audio here that the host lacks.
  after_host     | :skip     // The guest recorded this after the host stopped.
}

// The samples from `start` up to, but not including, `end`.
pub data Span { start: Size, end: Size } where start <= end, "must not end before it starts"

pub fn Span.size(self) -> Size { @end - @start }

pub fn Span.is_empty(self) -> Bool { @start == @end }

pub fn Span.has(self, sample: Size) -> Bool { @start <= sample < @end }

pub fn Span.is_inside(self, outer: Span) -> Bool { outer.start <= @start and @end <= outer.end }

// Turns a span of the guest's recording into a span of the corrected track.
pub data Segment { reason: Reason, guest: Span, output: Span }
  where guest.is_empty() == (reason.action == :silence)
    and output.is_empty() == (reason.action == :skip)

// A segment that plays recorded audio.
pub type Stretch = Segment where it.reason == :drift

// Whether this is a silence or a skip in the middle of the track.
pub fn Segment.is_jump(self) -> Bool { @reason is :dropout | :host_gap }

// How long `samples` of the recording last once they're resampled as this segment is.
pub fn Segment.resampled(self, samples: Size) -> i128 {
  require not @guest.is_empty()
  claim is_nearest(result, samples * @output.size(), @guest.size())

  (2 * i128(samples) * @output.size() + @guest.size()) / (2 * i128(@guest.size()))
}

// Whether `whole` is within a half of `numerator / denominator`.
pub spec fn is_nearest(whole: Int, numerator: Int, denominator: Int) -> Bool {
  -denominator <= 2 * (whole * denominator - numerator) <= denominator
}

// How many samples later than the host's the guest's moment is heard. A moment that's skipped is
// taken to be at the cut.
pub fn Segment.error_at(self, pair: Match) -> i128 {
  require @guest.has(pair.guest)

  @output.start + @resampled(pair.guest - @guest.start) - pair.host
}
