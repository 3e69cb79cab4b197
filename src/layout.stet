// Turns a fit into whole samples.
import ./evidence { Evidence }
import ./fitter { Fit, Offset, Rate }
import ./segment { Segment, Span, Stretch }
import ./track { Cursor, Draft, Track }

// `end` has the length of the guest's recording, and the planned length of the track.
pub fn lay_out(fit: Fit, end: Cursor, evidence: Evidence) -> Track {
  claim result.end == end and result.evidence == evidence
  claim never panics

  // Every stretch is where one of the fit's lines puts it, so resampling can't hide a cut.
  claim every segment in result.segments { segment.reason != :drift or is_proposed(segment, fit) }

  // Before the first jump, all the audio that has a place in the track is played.
  claim every audio: Span {
    if Line { rate: fit.rate, offset: fit.offset }.has_place_for(
      audio,
      Cursor { guest: 0, output: 0 },
      jump_or_end(fit, 0, end),
      end,
    ) {
      result.segments.any(segment => plays(segment, audio))
    }
  }

  // Once the audio has begun, it doesn't stop until the recording runs out or the track is full.
  claim every segment in result.segments {
    if segment.reason == :early_end and segment.output.start > 0 {
      is_under_a_sample(end.guest - segment.guest.start, segment.output.size(), fit.rate)
    }
  }

  var draft = Draft.new(end, evidence)
  var line = Line { rate: fit.rate, offset: fit.offset }
  _ = follow(edit draft, line, until: jump_or_end(fit, 0, end))
  spec opening = draft.segments
  for index, jump in fit.jumps {
    invariant opening.is_prefix_of(draft.segments)
    invariant line.rate == fit.rate
      and (line.offset == fit.offset or fit.jumps.any(each => each.offset == line.offset))
    invariant every segment in draft.segments {
      segment.reason != :drift or is_proposed(segment, fit)
    }

    invariant has_reached(draft, line, jump_or_end(fit, index, end))

    until = jump_or_end(fit, index + 1, end)
    moved = Line { ..line, offset: jump.offset }
    if follow(edit draft, moved, until) {
      line = moved
    } else {
      // The jump is refused, so the audio plays straight on, and the matches show what that leaves.
      _ = follow(edit draft, line, until)
    }
  }

  draft.finish()
}

spec fn is_proposed(stretch: Segment, fit: Fit) -> Bool {
  Line { rate: fit.rate, offset: fit.offset }.carries(stretch)
    or fit.jumps.any(jump => Line { rate: fit.rate, offset: jump.offset }.carries(stretch))
}

spec fn plays(segment: Segment, audio: Span) -> Bool {
  segment.reason == :drift and segment.guest.start <= audio.start and audio.end <= segment.guest.end
}

// The audio wouldn't fill one of the host's samples, or the room wouldn't hold one of the guest's.
spec fn is_under_a_sample(audio: Int, room: Int, rate: Rate) -> Bool {
  audio * rate.host < rate.guest or room * rate.guest < rate.host
}

// Unless its audio hasn't begun or its track is full, the draft has followed the line to `until`.
spec fn has_reached(draft: Draft, line: Line, until: Int) -> Bool {
  draft.at.output == 0
    or draft.at.output == draft.end.output
    or (line.puts(draft.at.guest, draft.at.output)
      and is_under_a_sample(until - draft.at.guest, draft.end.output - draft.at.output, line.rate))
}

// Where the fit's jump with this index is, or the end of the recording if that comes first.
fn jump_or_end(fit: Fit, index: Size, end: Cursor) -> Size {
  // The claims on `lay_out` use this too, so it has a claim of its own.
  claim if index < fit.jumps.size and fit.jumps[index].at < end.guest {
    result == fit.jumps[index].at
  } else {
    result == end.guest
  }

  min(fit.jumps.get(index)?.at else end.guest, end.guest)
}

// Adds the recording up to `until` where the line puts it. Returns false if none of it falls in the
// track, or if it needs a jump that isn't confirmed.
fn follow(edit draft: Draft, line: Line, until: Size) -> Bool {
  proved require until <= draft.end.guest
  claim draft.end == old draft.end and draft.evidence == old draft.evidence
  claim (old draft.segments).is_prefix_of(draft.segments)
  claim if not result { draft == old draft }
  claim every segment in draft.segments {
    segment.reason != :drift or (old draft.segments).has(segment) or line.carries(segment)
  }

  claim every audio: Span {
    if (old draft.at.output) == 0 and line.has_place_for(audio, old draft.at, until, draft.end) {
      draft.segments.any(segment => plays(segment, audio))
    }
  }

  claim if result or has_reached(old draft, line, old draft.at.guest) {
    has_reached(draft, line, until)
  }

  stretch = line.next_stretch(draft, until) else return false
  draft.add(stretch)
}

// Where a fit puts each sample. Every boundary is rounded from the line itself, and not from the
// boundary before it, so rounding errors never build up.
data Line { rate: Rate, offset: Offset }

// How much later `output` is than where the line puts `guest`. To keep it whole, one of the host's
// samples counts as `rate.guest`, and so one of the guest's counts as `rate.host`.
spec fn Line.lag(self, guest: Int, output: Int) -> Int {
  (output - @offset) * @rate.guest - guest * @rate.host
}

// Whether `output` is the nearest sample to where the line puts `guest`.
spec fn Line.puts(self, guest: Int, output: Int) -> Bool {
  -@rate.guest < 2 * @lag(guest, output) <= @rate.guest
}

// Both ends of the stretch are on the line, to half a sample at the lower of the two rates.
spec fn Line.carries(self, stretch: Segment) -> Bool {
  limit = max(@rate.guest, @rate.host)
  2 * @lag(stretch.guest.start, stretch.output.start).abs() <= limit
    and 2 * @lag(stretch.guest.end, stretch.output.end).abs() <= limit
}

// The audio is between `from` and `until` in the recording, and the line puts it between `from` and
// `end` in the track, where it lasts for a sample or more.
spec fn Line.has_place_for(self, audio: Span, from: Cursor, until: Int, end: Cursor) -> Bool {
  from.guest <= audio.start
    and audio.end <= until
    and @lag(audio.start, from.output) <= 0
    and @lag(audio.end, end.output) >= 0
    and (audio.end - audio.start) * @rate.host >= @rate.guest
}

fn Line.output_at(self, guest: Size) -> i128 {
  claim @puts(guest, result)

  @offset + (i128(guest).mul_div(@rate.host, @rate.guest, :half_up) else panic("the product fits"))
}

fn Line.guest_at(self, output: Size) -> Size {
  // The line reaches `output` inside the longest recording.
  proved require @lag(0, output) >= 0 and @lag(1 << 56, output) <= 0
  claim -@rate.host <= 2 * @lag(result, output) < @rate.host
  claim never panics

  guest = (output - @offset).mul_div(@rate.guest, @rate.host, :half_up)
  Size(guest else panic("it's inside the recording"))
}

// The part of the recording from the draft's cursor to `until` that falls in what's left of the
// track. It's none if that part is less than a sample.
fn Line.next_stretch(self, draft: Draft, until: Size) -> Stretch? {
  proved require until <= draft.end.guest
  claim if result is some(stretch) { draft.has_room_for(stretch) and @carries(stretch) }
  claim every audio: Span {
    if @has_place_for(audio, draft.at, until, draft.end) {
      result is some(stretch) and plays(stretch, audio)
    }
  }

  // It goes on to `until`, unless that would be past the end of the track.
  claim if result is some(stretch) and stretch.output.end < draft.end.output {
    stretch.guest.end == until and @puts(until, stretch.output.end)
  }

  // If the cursor is on the line, it plays straight on from there.
  claim if @puts(draft.at.guest, draft.at.output) {
    if result is some(stretch) {
      stretch.guest.start == draft.at.guest and stretch.output.start == draft.at.output
    } else {
      is_under_a_sample(until - draft.at.guest, draft.end.output - draft.at.output, @rate)
    }
  }

  first = @output_at(draft.at.guest)
  last = @output_at(until)
  if last <= draft.at.output or first >= draft.end.output { return none }

  start = if first >= draft.at.output {
    Cursor { guest: draft.at.guest, output: Size(first) }
  } else {
    Cursor { guest: @guest_at(draft.at.output), output: draft.at.output }
  }

  end = if last <= draft.end.output {
    Cursor { guest: until, output: Size(last) }
  } else {
    Cursor { guest: @guest_at(draft.end.output), output: draft.end.output }
  }

  if start.guest >= end.guest or start.output >= end.output { return none }
  Segment {
    reason: :drift,
    guest: Span { start: start.guest, end: end.guest },
    output: Span { start: start.output, end: end.output },
  }
}
