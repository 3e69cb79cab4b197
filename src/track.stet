// A guest's corrected track. Only this module can make one, so the claims here cover every plan.
import ./evidence { Evidence, is_confirmed }
import ./segment { Segment, Span, Stretch }

// A place in both the guest's recording and the corrected track.
pub data Cursor { guest: Size, output: Size }

pub fn start_of(segment: Segment) -> Cursor {
  Cursor { guest: segment.guest.start, output: segment.output.start }
}

pub fn end_of(segment: Segment) -> Cursor {
  Cursor { guest: segment.guest.end, output: segment.output.end }
}

pub type Track {
  pub readonly end: Cursor,
  pub readonly evidence: Evidence,
  pub readonly segments: List<Segment>,
}
  // The segments add up to the planned length, and account for the whole recording.
  claim @segments.sum(segment => segment.output.size()) == @end.output
  claim @segments.sum(segment => segment.guest.size()) == @end.guest
  claim is_unbroken(@segments, @end)

  // No recorded sample is played twice, or after one that was recorded later.
  claim is_in_recorded_order(@segments)

  // Later matches confirm every dropout and every host gap.
  claim has_confirmed_jumps(@segments, @evidence)

  // Each comes straight after a stretch.
  claim are_jumps_after_audio(@segments)

  // Nothing else interrupts the audio, whatever it's called.
  claim every later in 0..@segments.size {
    every earlier in 0..later {
      if @segments[later].reason == :drift { may_precede_audio(@segments[earlier]) }
    }
  }

  // A segment's reason says where in the track it is.
  claim every segment in @segments { is_in_place(segment, @end) }

// A track that is built as far as `at`.
pub type Draft {
  pub readonly end: Cursor,
  pub readonly evidence: Evidence,
  pub readonly at: Cursor,
  pub readonly segments: List<Segment>,
}
  claim @at.guest <= @end.guest and @at.output <= @end.output
  claim @segments.sum(segment => segment.output.size()) == @at.output
  claim @segments.sum(segment => segment.guest.size()) == @at.guest
  claim is_unbroken(@segments, @at)
  claim is_in_recorded_order(@segments)
  claim every segment in @segments { segment.guest.end <= @at.guest }
  claim every segment in @segments {
    if segment.reason == :drift and segment.guest.end == @at.guest {
      segment.output.end == @at.output
    }
  }

  claim has_confirmed_jumps(@segments, @evidence) and are_jumps_after_audio(@segments)
  claim if @segments.last() is some(last) { last.reason == :drift }
  claim every segment in @segments { may_precede_audio(segment) and is_in_place(segment, @end) }
  claim every segment in @segments { segment.reason is not :early_end | :after_host }

// The first segment starts at zero, each other where the one before it ends, and the last ends at
// `end`.
spec fn is_unbroken(segments: [Segment], end: Cursor) -> Bool {
  if segments.size == 0 { return end.guest == 0 and end.output == 0 }
  first = segments[0]
  last = segments[segments.size - 1]
  first.guest.start == 0
    and first.output.start == 0
    and last.guest.end == end.guest
    and last.output.end == end.output
    and every i in 1..segments.size {
      segments[i].guest.start == segments[i - 1].guest.end
        and segments[i].output.start == segments[i - 1].output.end
    }
}

spec fn is_in_recorded_order(segments: [Segment]) -> Bool {
  every later in 0..segments.size {
    every earlier in 0..later { segments[earlier].guest.end <= segments[later].guest.start }
  }
}

spec fn has_confirmed_jumps(segments: [Segment], evidence: Evidence) -> Bool {
  every i in 0..segments.size {
    if segments[i].reason is :dropout | :host_gap {
      i + 1 < segments.size
        and segments[i + 1].reason == :drift
        and is_confirmed(segments[i], segments[i + 1], evidence)
    }
  }
}

spec fn are_jumps_after_audio(segments: [Segment]) -> Bool {
  every i, segment in segments {
    if segment.is_jump() { i > 0 and segments[i - 1].reason == :drift }
  }
}

spec fn may_precede_audio(segment: Segment) -> Bool {
  segment.output.start == 0 or segment.reason is :drift | :dropout | :host_gap
}

spec fn is_in_place(segment: Segment, end: Cursor) -> Bool {
  match segment.reason {
    :drift => true
    :late_start | :before_host => segment.output.start == 0 and segment.output.end < end.output
    :dropout | :host_gap => segment.output.start > 0 and segment.output.end < end.output
    :early_end | :after_host => segment.output.end == end.output
  }
}

// `end` has the length of the guest's recording, and the planned length of the track.
pub fn Draft.new(end: Cursor, evidence: Evidence) -> Draft {
  claim result.end == end and result.evidence == evidence

  Draft { end, evidence, at: Cursor { guest: 0, output: 0 }, segments: [] }
}

// Whether the stretch can come next, directly or after one silence or one skip.
pub fn Draft.has_room_for(self, stretch: Stretch) -> Bool { fits_between(stretch, @at, @end) }

pub fn fits_between(stretch: Stretch, at: Cursor, end: Cursor) -> Bool {
  at.guest <= stretch.guest.start
    and at.output <= stretch.output.start
    and (at.guest == stretch.guest.start or at.output == stretch.output.start)
    and stretch.guest.end <= end.guest
    and stretch.output.end <= end.output
}

// Adds a stretch, after the silence or the skip that leads up to it. If that would interrupt the
// audio and the matches don't confirm it, this adds nothing and returns false.
pub fn Draft.add(edit self, stretch: Stretch) -> Bool {
  proved require @has_room_for(stretch)
  claim @end == old @end and @evidence == old @evidence
  claim if is_confirmed_jump(stretch, old @at, @evidence) { result }
  claim if result { @segments.has(stretch) } else { self == old self }

  if gap_before(stretch, @at) is some(gap) {
    if @at.output > 0 and not @evidence.confirms(gap, stretch) { return false }
    @segments.push(gap)
  }

  @segments.push(stretch)
  @at = Cursor { guest: stretch.guest.end, output: stretch.output.end }
  true
}

// Whether the matches confirm the silence or the skip that leads from `at` to the stretch.
pub spec fn is_confirmed_jump(stretch: Stretch, at: Cursor, evidence: Evidence) -> Bool {
  gap_before(stretch, at) is some(gap) and is_confirmed(gap, stretch, evidence)
}

pub fn gap_before(stretch: Stretch, at: Cursor) -> Segment? {
  guest = Span { start: at.guest, end: stretch.guest.start }
  output = Span { start: at.output, end: stretch.output.start }
  is_first = at.output == 0
  if not output.is_empty() {
    Segment { reason: if is_first { :late_start } else { :dropout }, guest, output }
  } else if not guest.is_empty() {
    Segment { reason: if is_first { :before_host } else { :host_gap }, guest, output }
  } else {
    none
  }
}

// Fills the rest of the track with silence, and skips the rest of the recording.
pub fn Draft.finish(take self) -> Track {
  claim result.end == old @end and result.evidence == old @evidence
  claim (old @segments).is_prefix_of(result.segments)
  claim every segment in result.segments {
    match segment.reason {
      :early_end => segment.guest.start == old @at.guest and segment.output.start == old @at.output
      :after_host => true
      else => (old @segments).has(segment)
    }
  }

  Draft { end, evidence, at, segments: added } = take self
  var segments = added
  if at.output < end.output {
    segments.push(Segment {
      reason: :early_end,
      guest: Span { start: at.guest, end: at.guest },
      output: Span { start: at.output, end: end.output },
    })
  }

  if at.guest < end.guest {
    segments.push(Segment {
      reason: :after_host,
      guest: Span { start: at.guest, end: end.guest },
      output: Span { start: end.output, end: end.output },
    })
  }

  Track { end, evidence, segments }
}

// The same track, with its jumps in other places.
pub fn Track.with_segments(self, take segments: List<Segment>) -> Track {
  proved require segments.size == @segments.size
  proved require every i, segment in @segments { may_become(segment, segments[i]) }
  proved require is_unbroken(segments, @end) and has_confirmed_jumps(segments, @evidence)
  claim result.end == @end and result.evidence == @evidence and result.segments == old segments

  proof unbroken_adds_up(segments, @end)
  prove every i, segment in segments { is_in_place(segment, @end) } by {
    if segment.is_jump() {
      prove segments[i - 1].reason == :drift and segments[i + 1].reason == :drift
    }
  }

  Track { end: @end, evidence: @evidence, segments }
}

// A segment keeps its reason, and the silences and skips at the ends of the track don't change.
pub spec fn may_become(segment: Segment, moved: Segment) -> Bool {
  moved.reason == segment.reason
    and (segment.reason == :drift or segment.is_jump() or moved == segment)
}

proof fn unbroken_adds_up(segments: [Segment], end: Cursor) {
  require is_unbroken(segments, end)
  claim segments.sum(segment => segment.output.size()) == end.output
  claim segments.sum(segment => segment.guest.size()) == end.guest
  claim is_in_recorded_order(segments)
  claim every segment in segments {
    segment.guest.end <= end.guest and segment.output.end <= end.output
  }

  if segments.last() is some(last) {
    unbroken_adds_up(segments[..segments.size - 1], start_of(last))
  }
}

// Whether `next` starts where `before` ends, and the matches confirm `before` if it's a jump.
pub fn can_follow(before: Segment?, next: Segment, evidence: Evidence) -> Bool {
  claim result == follows(before, next, evidence)

  previous = before else return start_of(next) == Cursor { guest: 0, output: 0 }
  end_of(previous) == start_of(next)
    and (not previous.is_jump() or (next.reason == :drift and evidence.confirms(previous, next)))
}

pub spec fn follows(before: Segment?, next: Segment, evidence: Evidence) -> Bool {
  previous = before else return next.guest.start == 0 and next.output.start == 0
  end_of(previous) == start_of(next)
    and if previous.is_jump() {
      next.reason == :drift and is_confirmed(previous, next, evidence)
    }
}

// The segment that takes this sample of the recording.
pub fn Track.segment_at(self, guest: Size) -> Segment {
  require guest < @end.guest
  claim @segments.has(result) and result.guest.has(guest)

  @segments[@segments.partition_point(segment => segment.guest.end <= guest)]
}
