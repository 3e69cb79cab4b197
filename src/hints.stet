// Where the pipeline says that a jump wouldn't be heard.
import ./episode { QuietSpan }
import ./segment { Segment, Span }

pub type Placed = splice | quiet | halfway

// Both lists are in order, and no two quiet spans touch.
pub type Hints { quiet: List<QuietSpan>, splices: List<Size> }

pub fn Hints.new(quiet: [QuietSpan], splices: [Size]) -> Hints {
  Hints { quiet: merged(quiet), splices: splices.sorted() }
}

// Joins the spans that touch or overlap.
fn merged(spans: [QuietSpan]) -> List<QuietSpan> {
  var joined = List<QuietSpan>()
  for span in spans.sorted_by(each => each.start) {
    if joined.last() is some(last) and span.start <= last.end {
      joined[joined.size - 1] = Span { start: last.start, end: max(last.end, span.end) }
    } else {
      joined.push(span)
    }
  }

  joined
}

// Where in its window the jump should start, if the hints have a place for it. Rounding makes a
// cut's length depend on its place, so `ends_by(start, limit)` says whether it would end in time.
pub fn Hints.best_start(
  self,
  halfway: Segment,
  window: Span,
  ends_by: fn(Size, Size) -> Bool,
) -> Size? {
  target = halfway.guest.start
  if halfway.reason == :dropout and nearest(@splices_in(window), target) is some(splice) {
    return splice
  }

  nearest(@quiet_in(window).filter_map(room => nearest_start_in(room, target, ends_by)), target)
}

// A later start never ends earlier, so the starts that fit are the room's first few.
fn nearest_start_in(room: Span, target: Size, ends_by: fn(Size, Size) -> Bool) -> Size? {
  useful = max(target - room.start, 0) + 1
  fitting = useful.partition_point(step => ends_by(room.start + step, room.end))
  if fitting == 0 { none } else { room.start + fitting - 1 }
}

// The earlier one wins a tie.
fn nearest(starts: [Size], target: Size) -> Size? {
  starts.min_by(start => ((start - target).abs(), start))
}

// A dropout takes no samples, so one at the window's end is still inside it.
fn Hints.splices_in(self, window: Span) -> [Size] {
  later = @splices[@splices.partition_point(splice => splice < window.start)..]
  later[..later.partition_point(splice => splice <= window.end)]
}

// The part of each quiet span that's in the window. One that only touches it has room for a
// dropout.
fn Hints.quiet_in(self, window: Span) -> List<Span> {
  later = @quiet[@quiet.partition_point(span => span.end < window.start)..]
  later[..later.partition_point(span => span.start <= window.end)].map(span => Span {
    start: max(span.start, window.start),
    end: min(span.end, window.end),
  })
}

// This goes by where the jump is, and not by how it got there.
pub fn Hints.placed(self, jump: Segment) -> Placed {
  if jump.reason == :dropout and @is_splice(jump.guest.start) { return :splice }
  if @is_quiet(jump.guest) { :quiet } else { :halfway }
}

fn Hints.is_splice(self, guest: Size) -> Bool {
  @splices.get(@splices.partition_point(splice => splice < guest)) == guest
}

fn Hints.is_quiet(self, audio: Span) -> Bool {
  span = @quiet.get(@quiet.partition_point(each => each.end < audio.end)) else return false
  audio.is_inside(span)
}
