// Puts each jump where it won't be heard.
import ./hints { Hints }
import ./layout { Layout, follows_lines }
import ./moves { stays_in_step }
import ./segment { Segment, Span }
import ./track { Track, may_become }
import ./window { is_inside_window }

// `windows` has the window of each of the layout's segments.
pub fn place_jumps(layout: Layout, windows: [Span?], hints: Hints) -> Track {
  proved require windows.size == layout.track.segments.size
  proved require every i, window in windows { is_inside_window(window, layout.track, i) }
  proved require follows_lines(layout.track.segments, layout.lines)
  claim result.end == layout.track.end and result.evidence == layout.track.evidence
  claim result.segments.size == layout.track.segments.size

  // Only jumps move, inside their windows, and no match is put out of step.
  claim every i, segment in layout.track.segments {
    may_become(segment, result.segments[i])
      and stays_in_step(segment, result.segments[i], result.evidence)
      and is_inside_window(windows[i], result, i)
  }

  // Each stretch stays on its line, so the drift stays too.
  claim follows_lines(result.segments, layout.lines)

  claim if hints.is_empty() { result.segments == layout.track.segments }

  wanted = List.filled_by(windows.size, i => best_place(layout, i, try windows[i], hints))
  moves.move_jumps(layout.track, wanted)
}

// The jump with this index, at the place that the hints prefer. It's none if they have no place for
// it, or if rounding would leave nothing of it there.
fn best_place(layout: Layout, index: Size, window: Span, hints: Hints) -> Segment? {
  require 0 < index < min(layout.track.segments.size, layout.lines.size - 1)
  claim if result is some(jump) {
    not hints.is_empty()
      and jump.reason == layout.track.segments[index].reason
      and jump.guest.is_inside(window)
      and layout.lines[index - 1].passes(jump.guest.start, jump.output.start)
      and layout.lines[index + 1].passes(jump.guest.end, jump.output.end)
  }

  halfway = layout.track.segments[index]
  (before, after) = (layout.lines[index - 1], layout.lines[index + 1])
  end = layout.track.end
  start =
    try hints.best_start(halfway, window, (at, limit) => before.jump_ends_by(after, at, limit, end))
  jump = try before.jump_to(after, start, end)
  if jump.reason == halfway.reason and jump.guest.is_inside(window) { jump } else { none }
}
