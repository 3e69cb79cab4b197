// Which concern a guest gets, in the order that they apply, and the warning that comes with it.
import server/scenarios
import ../episode { Guest, Match }
import ../helpers { drifting, quiet_spans }
import ../main { with_tool }
import ./guests {
  drifting_guest, drifting_host, guest_at_44100, hour_guest, hour_guest_plan, hour_host,
  short_guest, short_host, spaced, ten_minutes, with_drift, zeros,
}
import ./running { Summary, guest_plans, jumps, run_episode, summaries, warning_for }

test "a doubtful plan is still written, with a warning and exit code 1" with scenarios {
  with_tool(() => {
    doubtful = run_episode([short_guest(drifting([0, 0, 0, 0, 0, 9000, 9000]))], host: short_host)
    expect doubtful.exit_code == 1 and doubtful.stdout.contains(`"concern": "poor_fit"`)
    expect doubtful.stderr == warning_for("ann", :poor_fit)
  })
}

test "each doubtful guest gets a warning, wherever they come in the episode" with scenarios {
  with_tool(() => {
    steady = drifting_guest("ann", [0, 0, 0])
    poor = drifting_guest("bo", [0, 0, 0, 0, 0, 9000, 9000])
    lasting = drifting_guest("cy", [0, 0, 0, 0, 0, 9000, 9000, 9000, 0, 0, 0, 0])

    last = run_episode([steady, poor], host: drifting_host)
    expect last.exit_code == 1 and last.stderr == warning_for("bo", :poor_fit)
    both = run_episode([lasting, poor, steady], host: drifting_host)
    expect both.exit_code == 1
      and both.stderr == warning_for("cy", :lasting_error) + warning_for("bo", :poor_fit)
    expect guest_plans(both).map(each => (each.name, each.concern))
      == [("cy", :lasting_error), ("bo", :poor_fit), ("ann", none)]
  })
}

// The plan can follow only one of the two matches, and skips the other with most of the recording.
test "two matches that contradict each other get a warning" with scenarios {
  with_tool(() => {
    first = each(Match { host: 480_000, guest: 480_000 }, Match { host: 0, guest: 0 })
    matches = [first, Match { host: 500_000, guest: 9_500_000 }]
    doubtful = run_episode([short_guest(matches)], host: short_host)
    expect doubtful.exit_code == 1 and doubtful.stdout.contains(`"concern": "poor_fit"`)
  })
}

// In the host's order, good matches come between the three bad ones.
test "matches are in a row by their order in the guest's recording" with scenarios {
  with_tool(() => {
    pairs = spaced(zeros(4) + List.filled(3, 5_000_000) + zeros(5))
    output = run_episode([ten_minutes("ann", pairs)])
    expect output.exit_code == 1 and output.stderr.contains("ann")
    expect summaries(output) == [
      Summary {
        concern: "lasting_error",
        segments: "drift 28800000>28800000",
        errors: zeros(4) + List.filled(3, -5_000_000) + zeros(5),
      },
    ]
  })
}

test "skipped matches can agree when the guest's sample rate isn't the host's" with scenarios {
  with_tool(() => {
    pairs = spaced(zeros(9), (2_400_000, 2_205_000))
      + [(1_200_000, 27_342_000), (1_680_000, 27_783_000), (2_160_000, 28_224_000)]
    output = run_episode([Guest { ..ten_minutes("ann", pairs, 44_100), samples: 30_000_000 }])
    expect output.exit_code == 1 and output.stderr.contains("ann")
    expect summaries(output) == [
      Summary {
        concern: "lasting_error",
        segments: "drift 26460000>28800000, after_host 3540000>0",
        errors: zeros(9) + [27_600_000, 27_120_000, 26_640_000],
      },
    ]
  })
}

test "three missed matches at an end or around a jump get a warning, even if they disagree"
    with scenarios {
  with_tool(() => {
    at_end = zeros(16) + [48_000, 96_000, 96_000, 192_000]
    at_start = [192_000, 48_000, 96_000] + zeros(12)
    output = run_episode(
      [
        hour_guest("ann", at_end),
        hour_guest("bob", at_start),
        hour_guest("cat", zeros(6) + [4800, 9600, 14_400] + List.filled(6, 24_000)),
      ],
      host: hour_host,
    )

    expect output.exit_code == 1 and output.stderr.contains("cat")
    expect jumps(output) == ["", "", "dropout 86400000..86400000 in 63360001..109440000 halfway"]
    expect summaries(output) == [
      hour_guest_plan(at_end, "lasting_error"),
      hour_guest_plan(at_start, "lasting_error"),
      Summary {
        concern: "lasting_error",
        segments: "late_start 0>96000, drift 86400000>86400000, dropout 0>24000, "
          + "drift 86376000>86376000, after_host 24000>0",
        errors: zeros(6) + [-4800, 14_400, 9600] + zeros(6),
      },
    ]
  })
}

test "missed matches that disagree pass inside one stretch, or if there are only two"
    with scenarios {
  with_tool(() => {
    inside = zeros(6) + [4800, 9600, 14_400] + zeros(6)
    at_end = zeros(13) + [48_000, 96_000]
    output = run_episode(
      [
        hour_guest("ann", inside),
        hour_guest("bob", at_end),
        hour_guest("cat", zeros(6) + [4800, 9600] + List.filled(7, 24_000)),
      ],
      host: hour_host,
    )

    expect output.exit_code == 0 and output.stderr == ""
    expect jumps(output) == ["", "", "dropout 80640000..80640000 in 63360001..97920000 halfway"]
    expect summaries(output) == [
      hour_guest_plan(inside),
      hour_guest_plan(at_end),
      Summary {
        segments: "late_start 0>96000, drift 80640000>80640000, dropout 0>24000, "
          + "drift 92136000>92136000, after_host 24000>0",
        errors: zeros(6) + [-4800, 14_400] + zeros(7),
      },
    ]
  })
}

// Bob's are at the start of his recording, though they're last in the list and in the host's.
test "two matches that are off together at either end get a warning" with scenarios {
  with_tool(() => {
    output = run_episode([
      ten_minutes("ann", spaced(zeros(10) + [24_000, 24_000])),
      ten_minutes("bob", spaced([20_000_000, 20_000_240] + zeros(6)).reversed()),
    ])

    expect output.exit_code == 1
    expect output.stderr == warning_for("ann", :unsure_end) + warning_for("bob", :unsure_end)
    segments = "drift 28800000>28800000"
    expect summaries(output) == [
      Summary { concern: "unsure_end", segments, errors: zeros(10) + [-24_000, -24_000] },
      Summary { concern: "unsure_end", segments, errors: zeros(6) + [-20_000_240, -20_000_000] },
    ]
  })
}

test "a plan that cuts ten seconds from the middle gets a warning" with scenarios {
  with_tool(() => {
    output = run_episode([ten_minutes("ann", spaced([480_000, 480_000] + zeros(10)))])
    expect output.exit_code == 1
    expect output.stderr == warning_for("ann", :long_jump)
    expect summaries(output) == [
      Summary {
        concern: "long_jump",
        segments: "late_start 0>480000, drift 4760000>4760000, host_gap 480000>0, "
          + "drift 23560000>23560000",
        errors: zeros(12),
      },
    ]
  })
}

test "a jump of exactly a second isn't long, and one that's a sample longer is" with scenarios {
  with_tool(() => {
    output = run_episode([
      guest_at_44100("ann", dropout: 48_000),
      guest_at_44100("bob", dropout: 48_001),
      guest_at_44100("cat", host_gap: 44_100),
      guest_at_44100("dan", host_gap: 44_101),
    ])

    expect output.exit_code == 1 and output.stderr.contains("dan")
    plans = summaries(output)
    expect plans.map(each => each.concern) == ["", "long_jump", "in_speech", "long_jump"]
    expect plans.all(each => each.drift_ppm == 0.0 and each.errors == zeros(6))
    expect plans.map(each => each.segments) == [
      "drift 7717500>8400000, dropout 0>48000, drift 18698400>20352000, after_host 44100>0",
      "drift 7717500>8400000, dropout 0>48001, drift 18698399>20351999, after_host 44101>0",
      "drift 7717500>8400000, host_gap 44100>0, drift 18698400>20352000, early_end 0>48000",
      "drift 7717500>8400000, host_gap 44101>0, drift 18698399>20351999, early_end 0>48001",
    ]
  })
}

// Half a second was lost between the two clusters.
test "a dropout that passes for a large drift gets a warning" with scenarios {
  with_tool(() => {
    early: List<(Size, Size)> = [(480_000, 480_000), (528_000, 528_000), (576_000, 576_000)]
    late: List<(Size, Size)> = [
      (28_024_000, 28_000_000),
      (28_072_000, 28_048_000),
      (28_120_000, 28_096_000),
    ]
    output = run_episode([ten_minutes("ann", early + late)])
    expect output.exit_code == 1
    expect output.stderr == warning_for("ann", :odd_drift)
    expect summaries(output) == [
      Summary {
        concern: "odd_drift",
        drift_ppm: -871.333,
        segments: "before_host 460>0, drift 28774905>28800000, after_host 24635>0",
        errors: [-42, 0, 42, -41, 1, 43],
      },
    ]
  })
}

test "a cut that's placed halfway gets a warning, even with no quiet list" with scenarios {
  with_tool(() => {
    output = run_episode([hour_guest("ann", [24_000, 24_000] + zeros(13))], host: hour_host)
    expect output.exit_code == 1 and output.stderr == warning_for("ann", :in_speech)
    expect jumps(output) == ["host_gap 23028000..23052000 in 17280001..28800000 halfway"]
    expect summaries(output) == [
      Summary {
        concern: "in_speech",
        segments: "late_start 0>120000, drift 23028000>23028000, host_gap 24000>0, "
          + "drift 149748000>149748000",
        errors: zeros(15),
      },
    ]
  })
}

test "a dropout in speech is a concern only with a quiet list, and comes after the others"
    with scenarios {
  with_tool(() => {
    pairs = spaced(zeros(3) + List.filled(3, 9600), (2_000_000, 2_001_000))
    output = run_episode([
      Guest { ..guest_at_44100("ann", host_gap: 441), quiet: [] },
      Guest {
        ..guest_at_44100("bob", host_gap: 441),
        quiet: quiet_spans([(7_717_500, 7_717_941)]),
      },
      Guest { ..guest_at_44100("cat", dropout: 4800), splices: [5] },
      Guest { ..guest_at_44100("dan", dropout: 4800), quiet: [], splices: [7_717_500] },
      Guest { ..ten_minutes("eve", pairs), quiet: [] },
    ])

    expect output.exit_code == 1
    expect output.stderr.starts_with(warning_for("ann", :in_speech))
    expect summaries(output).map(each => each.concern) == ["in_speech", "", "", "", "odd_drift"]
    expect jumps(output) == [
      "host_gap 7717500..7717941 in 6615001..8820441 halfway",
      "host_gap 7717500..7717941 in 6615001..8820441 quiet",
      "dropout 7717500..7717500 in 6615001..8820000 halfway",
      "dropout 7717500..7717500 in 6615001..8820000 splice",
      "dropout 7003500..7003500 in 6003001..8004000 halfway",
    ]
  })
}

test "an unsure end comes before a long jump, and that before an odd drift" with scenarios {
  with_tool(() => {
    pairs = spaced(zeros(3) + List.filled(3, 96_000) + [120_000, 120_000], (2_000_000, 2_001_000))
    output = run_episode([
      ten_minutes("ann", pairs),
      ten_minutes("bob", pairs[..6]),
      with_drift("cat", 2001),
    ])
    expect output.exit_code == 1 and output.stderr.contains("cat")
    segments = "drift 7003500>7000000, dropout 0>96000, drift 21714852>21704000, after_host 81648>0"
    expect summaries(output) == [
      Summary {
        concern: "unsure_end",
        drift_ppm: 500.0,
        segments,
        errors: zeros(6) + [-24_000, -24_000],
      },
      Summary { concern: "long_jump", drift_ppm: 500.0, segments, errors: zeros(6) },
      Summary {
        concern: "odd_drift",
        drift_ppm: 200.1,
        segments: "drift 28800000>28794238, early_end 0>5762",
        errors: zeros(3),
      },
    ]
  })
}

test "200 ppm, a late start and stray matches at the end all pass" with scenarios {
  with_tool(() => {
    output = run_episode([
      with_drift("ann", 2000),
      with_drift("bob", -2000),
      ten_minutes("cat", spaced(List.filled(7, 480_000) + [504_000])),
      ten_minutes("dan", spaced(zeros(6) + [24_000, 24_241])),
    ])

    expect output.exit_code == 0 and output.stderr == ""
    expect summaries(output) == [
      Summary {
        drift_ppm: 200.0,
        segments: "drift 28800000>28794241, early_end 0>5759",
        errors: zeros(3),
      },
      Summary {
        drift_ppm: -200.0,
        segments: "drift 28794240>28800000, after_host 5760>0",
        errors: zeros(3),
      },
      Summary {
        segments: "late_start 0>480000, drift 28320000>28320000, after_host 480000>0",
        errors: zeros(7) + [-24_000],
      },
      Summary { segments: "drift 28800000>28800000", errors: zeros(6) + [-24_000, -24_241] },
    ]
  })
}
