// Turns a fit into whole samples.
import ./evidence { Evidence }
import ./fitter { Fit, Jump }
import ./line { Line, is_under_a_sample, plays }
import ./segment { Segment, Span }
import ./track { Cursor, Draft, Track, is_confirmed_jump }

// If `track.segments[i]` is a stretch, then `lines[i]` is the line that it follows.
pub data Layout { track: Track, lines: List<Line> }

// `end` has the length of the guest's recording, and the planned length of the track.
pub fn lay_out(fit: Fit, end: Cursor, evidence: Evidence) -> Layout {
  claim result.track.end == end and result.track.evidence == evidence
  claim never panics

  // Every stretch is where one of the fit's lines puts it, so resampling can't hide a cut.
  claim follows_lines(result.track.segments, result.lines)
  claim every line in result.lines { is_proposed(line, fit) }

  // Before the first jump, all the audio that has a place in the track is played.
  claim every audio: Span {
    if Line { rate: fit.rate, offset: fit.offset }.has_place_for(
      audio,
      Cursor { guest: 0, output: 0 },
      jump_or_end(fit, 0, end),
      end,
    ) {
      result.track.segments.any(segment => plays(segment, audio))
    }
  }

  // Once the audio has begun, it doesn't stop until the recording runs out or the track is full.
  claim every segment in result.track.segments {
    if segment.reason == :early_end and segment.output.start > 0 {
      is_under_a_sample(end.guest - segment.guest.start, segment.output.size(), fit.rate)
    }
  }

  // A proposed jump is never refused if the matches confirm it.
  claim if are_in_order(fit.jumps) {
    every index in 0..fit.jumps.size {
      takes_jump(result.track.segments, fit, index, end, evidence)
    }
  }

  var draft = Draft.new(end, evidence)
  var line = Line { rate: fit.rate, offset: fit.offset }
  _ = follow(edit draft, line, until: jump_or_end(fit, 0, end))
  var lines = List.filled(draft.segments.size, line)
  for index, jump in fit.jumps {
    invariant is_proposed(line, fit) and lines.all(each => is_proposed(each, fit))
    invariant lines.size == draft.segments.size and follows_lines(draft.segments, lines)
    invariant has_reached(draft, line, jump_or_end(fit, index, end))
    invariant if are_in_order(fit.jumps) {
      draft.at.guest <= jump_or_end(fit, index, end)
        and every done in 0..index { takes_jump(draft.segments, fit, done, end, evidence) }
    }

    until = jump_or_end(fit, index + 1, end)
    moved = Line { ..line, offset: jump.offset }
    if follow(edit draft, moved, until) {
      line = moved
    } else {
      // The jump is refused, so the audio plays straight on, and the matches show what that leaves.
      _ = follow(edit draft, line, until)
    }

    lines.grow_to(draft.segments.size, line)
  }

  Layout { track: draft.finish(), lines }
}

pub spec fn follows_lines(segments: [Segment], lines: [Line]) -> Bool {
  every i, segment in segments {
    if segment.reason == :drift { i < lines.size and lines[i].carries(segment) }
  }
}

pub spec fn is_proposed(line: Line, fit: Fit) -> Bool {
  line.rate == fit.rate
    and (line.offset == fit.offset or fit.jumps.any(jump => jump.offset == line.offset))
}

spec fn are_in_order(jumps: [Jump]) -> Bool {
  every later in 0..jumps.size {
    every earlier in 0..later { jumps[earlier].at < jumps[later].at }
  }
}

// If the audio plays up to this jump, and the matches confirm it, then its stretch is in the track.
spec fn takes_jump(
  segments: [Segment],
  fit: Fit,
  index: Size,
  end: Cursor,
  evidence: Evidence,
) -> Bool {
  jump = fit.jumps.get(index) else return true
  moved = Line { rate: fit.rate, offset: jump.offset }
  every before in segments {
    at = Cursor { guest: before.guest.end, output: before.output.end }
    if before.reason == :drift and at.guest == jump.at {
      if moved.next_stretch(at, jump_or_end(fit, index + 1, end), end) is some(next) {
        if is_confirmed_jump(next, at, evidence) { segments.has(next) }
      }
    }
  }
}

// Unless its audio hasn't begun or its track is full, the draft has followed the line to `until`.
spec fn has_reached(draft: Draft, line: Line, until: Int) -> Bool {
  draft.at.output == 0
    or draft.at.output == draft.end.output
    or (line.puts(draft.at.guest, draft.at.output)
      and is_under_a_sample(until - draft.at.guest, draft.end.output - draft.at.output, line.rate))
}

// Where the fit's jump with this index is, or the end of the recording if that comes first.
fn jump_or_end(fit: Fit, index: Size, end: Cursor) -> Size {
  // The claims on `lay_out` use this too, so it has a claim of its own.
  claim if index < fit.jumps.size and fit.jumps[index].at < end.guest {
    result == fit.jumps[index].at
  } else {
    result == end.guest
  }

  min(fit.jumps.get(index)?.at else end.guest, end.guest)
}

// Adds the recording up to `until` where the line puts it. Returns false if none of it falls in the
// track, or if it needs a jump that isn't confirmed.
fn follow(edit draft: Draft, line: Line, until: Size) -> Bool {
  proved require until <= draft.end.guest
  claim draft.end == old draft.end and draft.evidence == old draft.evidence
  claim (old draft.segments).is_prefix_of(draft.segments)
  claim if not result { draft == old draft }
  claim every segment in draft.segments {
    segment.reason != :drift
      or (old draft.segments).has(segment)
      or (line.carries(segment)
        and (segment.guest.end == until or segment.output.end == draft.end.output))
  }

  claim if result { draft.at.guest <= until }
  claim if line.next_stretch(old draft.at, until, draft.end) is some(next) {
    if is_confirmed_jump(next, old draft.at, draft.evidence) { draft.segments.has(next) }
  }

  claim every audio: Span {
    if (old draft.at.output) == 0 and line.has_place_for(audio, old draft.at, until, draft.end) {
      draft.segments.any(segment => plays(segment, audio))
    }
  }

  claim if result or has_reached(old draft, line, old draft.at.guest) {
    has_reached(draft, line, until)
  }

  stretch = line.next_stretch(draft.at, until, draft.end) else return false
  draft.add(stretch)
}
