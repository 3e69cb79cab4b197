// Puts each jump where it won't be heard.
import ./hints { Hints }
import ./layout { Layout }
import ./moves
import ./segment { Segment, Span }
import ./track { Track }

// `windows` has the window of each of the layout's segments.
pub fn place_jumps(layout: Layout, windows: [Span?], hints: Hints) -> Track {
  require windows.size == layout.track.segments.size

  wanted = List.filled_by(windows.size, i => best_place(layout, i, try windows[i], hints))
  moves.move_jumps(layout.track, wanted)
}

// The jump with this index, at the place that the hints prefer. It's none if they have no place for
// it, or if rounding would leave nothing of it there.
fn best_place(layout: Layout, index: Size, window: Span, hints: Hints) -> Segment? {
  halfway = layout.track.segments[index]
  (before, after) = (layout.lines[index - 1], layout.lines[index + 1])
  end = layout.track.end
  start =
    try hints.best_start(halfway, window, (at, limit) => before.jump_ends_by(after, at, limit, end))
  jump = try before.jump_to(after, start, end)
  if jump.reason == halfway.reason and jump.guest.is_inside(window) { jump } else { none }
}
