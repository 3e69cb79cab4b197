// Where the pipeline says that a jump wouldn't be heard.
import ./episode { QuietSpan }
import ./segment { Segment, Span }

pub type Placed = splice | quiet | halfway

// Both lists are in order, and no two quiet spans touch.
pub type Hints { quiet: List<QuietSpan>, splices: List<Size> }

pub fn Hints.new(quiet: [QuietSpan], splices: [Size]) -> Hints {
  Hints { quiet: merged(quiet), splices: splices.sorted() }
}

// Joins the spans that touch or overlap.
fn merged(spans: [QuietSpan]) -> List<QuietSpan> {
  var joined = List<QuietSpan>()
  for span in spans.sorted_by(each => each.start) {
    if joined.last() is some(last) and span.start <= last.end {
      joined[joined.size - 1] = Span { start: last.start, end: max(last.end, span.end) }
    } else {
      joined.push(span)
    }
  }

  joined
}

// Where in its window the jump should start, if there's a better place than halfway.
pub fn Hints.best_start(self, halfway: Segment, window: Span) -> Size? {
  if halfway.reason != :dropout { return none }
  nearest(@splices_in(window), halfway.guest.start)
}

// The earlier one wins a tie.
fn nearest(starts: [Size], target: Size) -> Size? {
  starts.min_by(start => ((start - target).abs(), start))
}

// A dropout takes no samples, so one at the window's end is still inside it.
fn Hints.splices_in(self, window: Span) -> [Size] {
  later = @splices[@splices.partition_point(splice => splice < window.start)..]
  later[..later.partition_point(splice => splice <= window.end)]
}

// This goes by where the jump is, and not by how it got there.
pub fn Hints.placed(self, jump: Segment) -> Placed {
  if jump.reason == :dropout and @is_splice(jump.guest.start) { return :splice }
  if @is_quiet(jump.guest) { :quiet } else { :halfway }
}

fn Hints.is_splice(self, guest: Size) -> Bool {
  @splices.get(@splices.partition_point(splice => splice < guest)) == guest
}

fn Hints.is_quiet(self, audio: Span) -> Bool {
  span = @quiet.get(@quiet.partition_point(each => each.end < audio.end)) else return false
  audio.is_inside(span)
}
