import ./helpers { outline }

// Lays out a recording of 1,000 samples on a track of 2,000.
fn laid_out(rate: (Int, Int), offset: Int) -> Text {
  fit = Fit { rate: Rate { host: rate.0, guest: rate.1 }, offset }
  outline(
    lay_out(
      fit,
      Cursor { guest: 1000, output: 2000 },
      Evidence { matches: [], tolerance: 5 },
    ).segments
  )
}

expect laid_out((2, 1), 0) == "drift 1000>2000"
expect laid_out((5, 3), 100) == "late_start 0>100, drift 1000>1667, early_end 0>233"
expect laid_out((3, 1), -100) == "before_host 33>0, drift 667>2000, after_host 300>0"
expect laid_out((1, 1), each(-1000, 2000)) == "early_end 0>2000, after_host 1000>0"
