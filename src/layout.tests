import ./episode { Match }
import ./fitter { Jump, Rate }
import ./helpers { outline }

// Lays out a recording of 1,000 samples on a track of 2,000.
fn laid_out(rate: (Int, Int), offset: Int) -> Text {
  fit = Fit { rate: Rate { host: rate.0, guest: rate.1 }, offset, jumps: [] }
  outline(lay_out(fit, Cursor { guest: 1000, output: 2000 }, Evidence([], 5)).track.segments)
}

expect laid_out((2, 1), 0) == "drift 1000>2000"
expect laid_out((5, 3), 100) == "late_start 0>100, drift 1000>1667, early_end 0>233"
expect laid_out((3, 1), -100) == "before_host 33>0, drift 667>2000, after_host 300>0"
expect laid_out((1, 1), each(-1000, 2000)) == "early_end 0>2000, after_host 1000>0"

// Lays out 1,000 samples on a track of 1,100. Jumps are (at, offset), and so are matches.
fn layout_with(jumps: [(Size, Int)], pairs: [(Size, Int)]) -> Layout {
  proposed = jumps.map(((at, offset)) => Jump { at, offset })
  fit = Fit { rate: Rate { host: 1, guest: 1 }, offset: 0, jumps: proposed }
  matches = pairs.map(((guest, offset)) => Match { guest, host: guest + offset })
  lay_out(fit, Cursor { guest: 1000, output: 1100 }, Evidence(matches, 5))
}

fn with_jumps(jumps: [(Size, Int)], pairs: [(Size, Int)]) -> Text {
  outline(layout_with(jumps, pairs).track.segments)
}

test "a confirmed jump becomes a silence or a skip" {
  expect with_jumps([(400, 100)], [(500, 100), (600, 100), (700, 100)])
    == "drift 400>400, dropout 0>100, drift 600>600"
  expect with_jumps([(400, -50)], [(500, -50), (600, -50), (700, -50)])
    == "drift 400>400, host_gap 50>0, drift 550>550, early_end 0>150"
}

test "a jump that Python proposes without confirmation is refused, and a later one still counts" {
  expect with_jumps(
    [(200, 40), (400, 100)],
    [(250, 40), (300, 40), (500, 100), (600, 100), (700, 100)],
  ) == "drift 200>200, drift 200>200, dropout 0>100, drift 600>600"
}

test "each stretch keeps its line, which a refused jump doesn't change" {
  lines = layout_with([(200, 40), (400, 100)], [(500, 100), (600, 100), (700, 100)]).lines
  expect [lines[0].offset, lines[1].offset, lines[3].offset] == [0, 0, 100]
}

test "a jump past the end of the recording changes nothing" {
  expect with_jumps([(each(1000, 1050), 40)], []) == "drift 1000>1000, early_end 0>100"
}

test "any fit can be laid out" (fit: Fit, end: Cursor, matches: List<Match>, tolerance: Size) {
  evidence = Evidence(matches, tolerance)
  _ = lay_out(fit, end, evidence)
  inside = fit.jumps.map(jump => Jump { ..jump, at: jump.at % (end.guest + 1) })
  _ = lay_out(Fit { ..fit, jumps: inside.sorted_by(jump => jump.at) }, end, evidence)
}
