// Turns a fit into whole samples.
import ./evidence { Evidence }
import ./fitter { Fit, Offset, Rate }
import ./segment { Segment, Span, Stretch }
import ./track { Cursor, Draft, Track }

// `end` has the length of the guest's recording, and the planned length of the track.
pub fn lay_out(fit: Fit, end: Cursor, evidence: Evidence) -> Track {
  claim result.end == end and result.evidence == evidence
  claim never panics

  var draft = Draft.new(end, evidence)
  var line = Line { rate: fit.rate, offset: fit.offset }
  _ = follow(edit draft, line, until: jump_or_end(fit, 0, end))
  for index, jump in fit.jumps {
    until = jump_or_end(fit, index + 1, end)
    moved = Line { ..line, offset: jump.offset }
    if follow(edit draft, moved, until) {
      line = moved
    } else {
      // The jump is refused, so the audio plays straight on, and the matches show what that leaves.
      _ = follow(edit draft, line, until)
    }
  }

  draft.finish()
}

// Where the fit's jump with this index is, or the end of the recording if that comes first.
fn jump_or_end(fit: Fit, index: Int, end: Cursor) -> Size {
  min(fit.jumps.get(index)?.at else end.guest, end.guest)
}

// Adds the recording up to `until` where the line puts it. Returns false if none of it falls in the
// track, or if it needs a jump that isn't confirmed.
fn follow(edit draft: Draft, line: Line, until: Size) -> Bool {
  proved require until <= draft.end.guest
  claim draft.end == old draft.end and draft.evidence == old draft.evidence

  stretch = line.next_stretch(draft, until) else return false
  draft.add(stretch)
}

// Where a fit puts each sample. Every boundary is rounded from the line itself, and not from the
// boundary before it, so rounding errors never build up.
data Line { rate: Rate, offset: Offset }

// How much later `output` is than where the line puts `guest`. To keep it whole, one of the host's
// samples counts as `rate.guest`, and so one of the guest's counts as `rate.host`.
spec fn Line.lag(self, guest: Int, output: Int) -> Int {
  (output - @offset) * @rate.guest - guest * @rate.host
}

fn Line.output_at(self, guest: Size) -> i128 {
  claim -@rate.guest < 2 * @lag(guest, result) <= @rate.guest

  @offset + (i128(guest).mul_div(@rate.host, @rate.guest, :half_up) else panic("the product fits"))
}

fn Line.guest_at(self, output: Size) -> Size {
  // The line reaches `output` inside the longest recording.
  proved require @lag(0, output) >= 0 and @lag(1 << 56, output) <= 0
  claim -@rate.host <= 2 * @lag(result, output) < @rate.host
  claim never panics

  guest = (output - @offset).mul_div(@rate.guest, @rate.host, :half_up)
  Size(guest else panic("it's inside the recording"))
}

// The part of the recording from the draft's cursor to `until` that falls in what's left of the
// track. It's none if that part is less than a sample.
fn Line.next_stretch(self, draft: Draft, until: Size) -> Stretch? {
  proved require until <= draft.end.guest
  claim if result is some(stretch) { draft.has_room_for(stretch) }

  first = @output_at(draft.at.guest)
  last = @output_at(until)
  if last <= draft.at.output or first >= draft.end.output { return none }

  start = if first >= draft.at.output {
    Cursor { guest: draft.at.guest, output: Size(first) }
  } else {
    Cursor { guest: @guest_at(draft.at.output), output: draft.at.output }
  }

  end = if last <= draft.end.output {
    Cursor { guest: until, output: Size(last) }
  } else {
    Cursor { guest: @guest_at(draft.end.output), output: draft.end.output }
  }

  if start.guest >= end.guest or start.output >= end.output { return none }
  Segment {
    reason: :drift,
    guest: Span { start: start.guest, end: end.guest },
    output: Span { start: start.output, end: end.output },
  }
}
