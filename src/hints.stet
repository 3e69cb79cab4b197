// Where the pipeline says that a jump wouldn't be heard.
import ./episode { QuietSpan }
import ./printed { Placed }
import ./rules { is_quiet_sample, lies_in_quiet }
import ./segment { Reason, Segment, Span }

pub type Hints { pub readonly quiet: List<QuietSpan>, pub readonly splices: List<Size> }
  claim are_apart(@quiet) and @splices.is_sorted()

// The spans are in order, and no two touch.
spec fn are_apart(spans: [QuietSpan]) -> Bool {
  every later in 0..spans.size {
    every earlier in 0..later { spans[earlier].end < spans[later].start }
  }
}

pub spec fn Hints.is_empty(self) -> Bool { @quiet.size == 0 and @splices.size == 0 }

// These hints say the same as the two lists.
pub spec fn Hints.are_from(self, quiet: [QuietSpan], splices: [Size]) -> Bool {
  cover_the_same(@quiet, quiet) and every at: Size { @splices.has(at) == splices.has(at) }
}

spec fn cover_the_same(a: [QuietSpan], b: [QuietSpan]) -> Bool {
  every sample: Int { is_quiet_sample(sample, a) == is_quiet_sample(sample, b) }
}

pub fn Hints.new(quiet: [QuietSpan], splices: [Size]) -> Hints {
  claim result.are_from(quiet, splices)
  claim if quiet.is_empty() and splices.is_empty() { result.is_empty() }

  Hints { quiet: merged(quiet), splices: splices.sorted() }
}

// Joins the spans that touch or overlap.
fn merged(spans: [QuietSpan]) -> List<QuietSpan> {
  claim are_apart(result) and cover_the_same(result, spans) and result.size <= spans.size

  ordered = spans.sorted_by(each => each.start)
  var joined = List<QuietSpan>()
  for at, span in ordered {
    invariant are_apart(joined) and cover_the_same(joined, ordered[..at]) and joined.size <= at
    invariant every each in joined { at > 0 and each.start <= ordered[at - 1].start }

    if joined.last() is some(last) and span.start <= last.end {
      joined[joined.size - 1] = Span { start: last.start, end: max(last.end, span.end) }
    } else {
      joined.push(span)
    }
  }

  joined
}

// Where in its window the jump should start, if the hints have a place for it. Rounding makes a
// cut's length depend on its place, so `ends_by(start, limit)` says whether it would end in time.
pub fn Hints.best_start(
  self,
  halfway: Segment,
  window: Span,
  ends_by: fn(Size, Size) -> Bool,
) -> Size? {
  claim if @is_empty() { result is none }

  target = halfway.guest.start
  if halfway.reason == :dropout and nearest(@splices_in(window), target) is some(splice) {
    return splice
  }

  nearest(@quiet_in(window).filter_map(room => nearest_start_in(room, target, ends_by)), target)
}

// A later start never ends earlier, so the starts that fit are the room's first few.
fn nearest_start_in(room: Span, target: Size, ends_by: fn(Size, Size) -> Bool) -> Size? {
  useful = max(target - room.start, 0) + 1
  fitting = useful.partition_point(step => ends_by(room.start + step, room.end))
  if fitting == 0 { none } else { room.start + fitting - 1 }
}

// The earlier one wins a tie.
fn nearest(starts: [Size], target: Size) -> Size? {
  starts.min_by(start => ((start - target).abs(), start))
}

// A dropout takes no samples, so one at the window's end is still inside it.
fn Hints.splices_in(self, window: Span) -> [Size] {
  later = @splices[@splices.partition_point(splice => splice < window.start)..]
  later[..later.partition_point(splice => splice <= window.end)]
}

// The part of each quiet span that's in the window. One that only touches it has room for a
// dropout.
fn Hints.quiet_in(self, window: Span) -> List<Span> {
  later = @quiet[@quiet.partition_point(span => span.end < window.start)..]
  later[..later.partition_point(span => span.start <= window.end)].map(span => Span {
    start: max(span.start, window.start),
    end: min(span.end, window.end),
  })
}

// This goes by where the jump is, and not by how it got there.
pub fn Hints.placed(self, jump: Segment) -> Placed {
  claim result == rules.due_place(jump.reason, jump.guest.start, jump.guest.end, @quiet, @splices)

  if jump.reason == :dropout and @is_splice(jump.guest.start) { return :splice }
  if @is_quiet(jump.guest) { :quiet } else { :halfway }
}

fn Hints.is_splice(self, guest: Size) -> Bool {
  claim result == @splices.has(guest)

  @splices.get(@splices.partition_point(splice => splice < guest)) == guest
}

fn Hints.is_quiet(self, audio: Span) -> Bool {
  claim result == lies_in_quiet(audio.start, audio.end, @quiet)

  span = @quiet.get(@quiet.partition_point(each => each.end < audio.end)) else return false
  audio.is_inside(span)
}

pub proof fn Hints.place_is_the_same(
  self,
  reason: Reason,
  audio: Span,
  quiet: [QuietSpan],
  splices: [Size],
) {
  require @are_from(quiet, splices)
  claim rules.due_place(reason, audio.start, audio.end, @quiet, @splices)
    == rules.due_place(reason, audio.start, audio.end, quiet, splices)

  prove is_quiet_sample(audio.start, @quiet) == is_quiet_sample(audio.start, quiet)
  prove is_quiet_sample(audio.start - 1, @quiet) == is_quiet_sample(audio.start - 1, quiet)
}
