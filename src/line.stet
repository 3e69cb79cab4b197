// Where a fit puts each sample. Every boundary is rounded from the line itself, and not from the
// boundary before it, so rounding errors never build up.
import ./fitter { Offset, Rate }
import ./segment { Segment, Span, Stretch }
import ./track { Cursor, fits_between, gap_before }

pub data Line { rate: Rate, offset: Offset }

// How much later `output` is than where the line puts `guest`. To keep it whole, one of the host's
// samples counts as `rate.guest`, and so one of the guest's counts as `rate.host`.
spec fn Line.lag(self, guest: Int, output: Int) -> Int {
  (output - @offset) * @rate.guest - guest * @rate.host
}

// Whether `output` is the nearest sample to where the line puts `guest`.
pub spec fn Line.puts(self, guest: Int, output: Int) -> Bool {
  -@rate.guest < 2 * @lag(guest, output) <= @rate.guest
}

// Both ends of the stretch are on the line.
pub spec fn Line.carries(self, stretch: Segment) -> Bool {
  @passes(stretch.guest.start, stretch.output.start)
    and @passes(stretch.guest.end, stretch.output.end)
}

// The place is on the line, to half a sample at the lower of the two rates.
pub spec fn Line.passes(self, guest: Int, output: Int) -> Bool {
  2 * @lag(guest, output).abs() <= max(@rate.guest, @rate.host)
}

// The audio is between `from` and `until` in the recording, and the line puts it between `from` and
// `end` in the track, where it lasts for a sample or more.
pub spec fn Line.has_place_for(self, audio: Span, from: Cursor, until: Int, end: Cursor) -> Bool {
  from.guest <= audio.start
    and audio.end <= until
    and @lag(audio.start, from.output) <= 0
    and @lag(audio.end, end.output) >= 0
    and (audio.end - audio.start) * @rate.host >= @rate.guest
}

pub spec fn plays(segment: Segment, audio: Span) -> Bool {
  segment.reason == :drift and segment.guest.start <= audio.start and audio.end <= segment.guest.end
}

// The audio wouldn't fill one of the host's samples, or the room wouldn't hold one of the guest's.
pub spec fn is_under_a_sample(audio: Int, room: Int, rate: Rate) -> Bool {
  audio * rate.host < rate.guest or room * rate.guest < rate.host
}

fn Line.output_at(self, guest: Size) -> i128 {
  claim @puts(guest, result)

  @offset + (i128(guest).mul_div(@rate.host, @rate.guest, :half_up) else panic("the product fits"))
}

fn Line.guest_at(self, output: Size) -> Size {
  // The line reaches `output` inside the longest recording.
  proved require @lag(0, output) >= 0 and @lag(1 << 56, output) <= 0
  claim -@rate.host <= 2 * @lag(result, output) < @rate.host
  claim never panics

  guest = (output - @offset).mul_div(@rate.guest, @rate.host, :half_up)
  Size(guest else panic("it's inside the recording"))
}

// The part of the recording between `from` and `until` that falls between `from` and `end` in the
// track. It's none if that part is less than a sample.
pub fn Line.next_stretch(self, from: Cursor, until: Size, end: Cursor) -> Stretch? {
  proved require until <= end.guest
  claim never panics
  claim if result is some(stretch) {
    fits_between(stretch, from, end) and stretch.guest.end <= until and @carries(stretch)
  }

  claim every audio: Span {
    if @has_place_for(audio, from, until, end) { result is some(stretch) and plays(stretch, audio) }
  }

  // It goes on to `until`, unless that would be past the end of the track.
  claim if result is some(stretch) and stretch.output.end < end.output {
    stretch.guest.end == until and @puts(until, stretch.output.end)
  }

  // If `from` is on the line, it plays straight on from there.
  claim if @puts(from.guest, from.output) {
    if result is some(stretch) {
      stretch.guest.start == from.guest and stretch.output.start == from.output
    } else {
      is_under_a_sample(until - from.guest, end.output - from.output, @rate)
    }
  }

  first = @output_at(from.guest)
  last = @output_at(until)
  if last <= from.output or first >= end.output { return none }

  start = if first >= from.output {
    Cursor { guest: from.guest, output: Size(first) }
  } else {
    Cursor { guest: @guest_at(from.output), output: from.output }
  }

  stop = if last <= end.output {
    Cursor { guest: until, output: Size(last) }
  } else {
    Cursor { guest: @guest_at(end.output), output: end.output }
  }

  if start.guest >= stop.guest or start.output >= stop.output { return none }
  Segment {
    reason: :drift,
    guest: Span { start: start.guest, end: stop.guest },
    output: Span { start: start.output, end: stop.output },
  }
}

// The silence or the skip that leads from this line to `next`, at the guest's sample `at`.
pub fn Line.jump_to(self, next: Line, at: Size, end: Cursor) -> Segment? {
  claim if result is some(jump) {
    @passes(jump.guest.start, jump.output.start) and next.passes(jump.guest.end, jump.output.end)
  }

  from = try @cursor_at(at)
  gap_before(try next.next_stretch(from, end.guest, end), from)
}

// Whether the audio has resumed by the guest's sample `limit`, after that jump.
pub fn Line.jump_ends_by(self, next: Line, at: Size, limit: Size, end: Cursor) -> Bool {
  @cursor_at(at) is some(from)
    and next.next_stretch(from, end.guest, end) is some(stretch)
    and stretch.guest.start <= limit
}

fn Line.cursor_at(self, guest: Size) -> Cursor? {
  Cursor { guest, output: try Size.of(@output_at(guest)) }
}
