// These tests run the real main, and the real Python, on a simulated machine.
import server/scenarios { CommandResult, run_command, start_command }
import ./command/guests {
  append_unsure_end, drifting_guest, drifting_host, guest_at_44100, host_with, hour_guest,
  hour_guest_plan, hour_host, late_guest, late_guest_plan, short_guest, short_host, spaced,
  ten_minutes, unsure_end_plan, with_drift, with_unsure_end, zeros,
}
import ./command/running {
  Summary, episode_json, guest_plans, jumps, refused, run_allowing_ends, run_episode, summaries,
  warning_for,
}
import ./episode { Guest, Match }
import ./helpers { drifting, quiet_spans }

// The file "in" has an episode that gets a plan with no concern.
fn with_tool(scene: fn()) {
  input = episode_json([short_guest(drifting([0, 0]))], short_host)
  scenarios.run(main, autostart: false, files: [("in", input)], scene)
}

const expected_plan = `{"sample_rate":48000,"samples":10006000,"tolerance_samples":240,"guests":[`
  + `{"name":"ann","drift_ppm":-99.99,"segments":[`
  + `{"action":"silence","reason":"late_start",`
  + `"guest_start":0,"guest_samples":0,"output_start":0,"output_samples":5000},`
  + `{"action":"resample","reason":"drift",`
  + `"guest_start":0,"guest_samples":10000000,"output_start":5000,"output_samples":10001000}],`
  + `"matches":[{"host":1005100,"guest":1000000,"error_samples":0,"status":"in_step"},`
  + `{"host":2005200,"guest":2000000,"error_samples":0,"status":"in_step"}]}]}`

test "a plan is written for a file or for standard input" with scenarios {
  with_tool(() => {
    expected = CommandResult { stdout: json.pretty(expected_plan) + "\n" }
    expect run_command("in") == expected
    expect run_episode([short_guest(drifting([0, 0]))], host: short_host) == expected
  })
}

test "the tolerance is rounded up to whole samples" with scenarios {
  with_tool(() => {
    expect run_command("in --tolerance 20ms").stdout.contains(`"tolerance_samples": 960,`)
    expect run_command("in --tolerance 1us").stdout.contains(`"tolerance_samples": 1,`)
  })
}

test "the tolerance is counted at the host's sample rate, whatever a guest's is" with scenarios {
  with_tool(() => {
    guest = Guest { ..drifting_guest("ann", [0, 0, 0]), sample_rate: each(8000, 96_000) }
    output = run_episode([guest], host: drifting_host).stdout
    expect output.contains(`"sample_rate": 48000,`) and output.contains(`"tolerance_samples": 240,`)
  })
}

test "a doubtful plan is still written, with a warning and exit code 1" with scenarios {
  with_tool(() => {
    doubtful = run_episode([short_guest(drifting([0, 0, 0, 0, 0, 9000, 9000]))], host: short_host)
    expect doubtful.exit_code == 1 and doubtful.stdout.contains(`"concern": "poor_fit"`)
    expect doubtful.stderr == warning_for("ann", :poor_fit)
  })
}

// The plan can follow only one of the two matches, and skips the other with most of the recording.
test "two matches that contradict each other get a warning" with scenarios {
  with_tool(() => {
    first = each(Match { host: 480_000, guest: 480_000 }, Match { host: 0, guest: 0 })
    matches = [first, Match { host: 500_000, guest: 9_500_000 }]
    doubtful = run_episode([short_guest(matches)], host: short_host)
    expect doubtful.exit_code == 1 and doubtful.stdout.contains(`"concern": "poor_fit"`)
  })
}

test "each doubtful guest gets a warning, wherever they come in the episode" with scenarios {
  with_tool(() => {
    steady = drifting_guest("ann", [0, 0, 0])
    poor = drifting_guest("bo", [0, 0, 0, 0, 0, 9000, 9000])
    lasting = drifting_guest("cy", [0, 0, 0, 0, 0, 9000, 9000, 9000, 0, 0, 0, 0])

    last = run_episode([steady, poor], host: drifting_host)
    expect last.exit_code == 1 and last.stderr == warning_for("bo", :poor_fit)
    both = run_episode([lasting, poor, steady], host: drifting_host)
    expect both.exit_code == 1
      and both.stderr == warning_for("cy", :lasting_error) + warning_for("bo", :poor_fit)
    expect guest_plans(both).map(each => (each.name, each.concern))
      == [("cy", :lasting_error), ("bo", :poor_fit), ("ann", none)]
  })
}

test "an episode with no guests has an empty plan" with scenarios {
  with_tool(() => {
    empty = `{"sample_rate":48000,"samples":13100000,"tolerance_samples":240,"guests":[]}`
    expect run_episode([], host: drifting_host)
      == CommandResult { stdout: json.pretty(empty) + "\n" }
  })
}

test "bad input is refused with 2, and no plan" with scenarios {
  with_tool(() => {
    expect run_command("x") == refused(`"x": no such file or folder`)
    expect run_episode([short_guest([])], host: short_host)
      == refused(`"guests[0].matches": must have at least one match`)
    fastest = episode_json([short_guest(drifting([0]))], short_host).replace("48000", "4294967295")
    expect run_command("--tolerance 10000h", input: fastest)
      == refused("--tolerance is too long to count in samples")
    zero = run_command("in --tolerance 0ms")
    expect zero.exit_code == 2 and zero.stderr.contains("must be more than zero")
  })
}

test "lost output is reported with 3" with scenarios {
  with_tool(() => {
    process = start_command(each("in", "in --allow-unsure-ends"))
    process.close_output()
    expect process.wait_for_exit(1m) == 3
  })
}

// In the host's order, good matches come between the three bad ones.
test "matches are in a row by their order in the guest's recording" with scenarios {
  with_tool(() => {
    pairs = spaced(zeros(4) + List.filled(3, 5_000_000) + zeros(5))
    output = run_episode([ten_minutes("ann", pairs)])
    expect output.exit_code == 1 and output.stderr.contains("ann")
    expect summaries(output) == [
      Summary {
        concern: "lasting_error",
        segments: "drift 28800000>28800000",
        errors: zeros(4) + List.filled(3, -5_000_000) + zeros(5),
      },
    ]
  })
}

test "skipped matches can agree when the guest's sample rate isn't the host's" with scenarios {
  with_tool(() => {
    pairs = spaced(zeros(9), (2_400_000, 2_205_000))
      + [(1_200_000, 27_342_000), (1_680_000, 27_783_000), (2_160_000, 28_224_000)]
    output = run_episode([Guest { ..ten_minutes("ann", pairs, 44_100), samples: 30_000_000 }])
    expect output.exit_code == 1 and output.stderr.contains("ann")
    expect summaries(output) == [
      Summary {
        concern: "lasting_error",
        segments: "drift 26460000>28800000, after_host 3540000>0",
        errors: zeros(9) + [27_600_000, 27_120_000, 26_640_000],
      },
    ]
  })
}

test "a plan that cuts ten seconds from the middle gets a warning" with scenarios {
  with_tool(() => {
    output = run_episode([ten_minutes("ann", spaced([480_000, 480_000] + zeros(10)))])
    expect output.exit_code == 1
    expect output.stderr == warning_for("ann", :long_jump)
    expect summaries(output) == [
      Summary {
        concern: "long_jump",
        segments: "late_start 0>480000, drift 4760000>4760000, host_gap 480000>0, "
          + "drift 23560000>23560000",
        errors: zeros(12),
      },
    ]
  })
}

test "a jump of exactly a second isn't long, and one that's a sample longer is" with scenarios {
  with_tool(() => {
    output = run_episode([
      guest_at_44100("ann", dropout: 48_000),
      guest_at_44100("bob", dropout: 48_001),
      guest_at_44100("cat", host_gap: 44_100),
      guest_at_44100("dan", host_gap: 44_101),
    ])

    expect output.exit_code == 1 and output.stderr.contains("dan")
    plans = summaries(output)
    expect plans.map(each => each.concern) == ["", "long_jump", "in_speech", "long_jump"]
    expect plans.all(each => each.drift_ppm == 0.0 and each.errors == zeros(6))
    expect plans.map(each => each.segments) == [
      "drift 7717500>8400000, dropout 0>48000, drift 18698400>20352000, after_host 44100>0",
      "drift 7717500>8400000, dropout 0>48001, drift 18698399>20351999, after_host 44101>0",
      "drift 7717500>8400000, host_gap 44100>0, drift 18698400>20352000, early_end 0>48000",
      "drift 7717500>8400000, host_gap 44101>0, drift 18698399>20351999, early_end 0>48001",
    ]
  })
}

// Half a second was lost between the two clusters.
test "a dropout that passes for a large drift gets a warning" with scenarios {
  with_tool(() => {
    early: List<(Size, Size)> = [(480_000, 480_000), (528_000, 528_000), (576_000, 576_000)]
    late: List<(Size, Size)> = [
      (28_024_000, 28_000_000),
      (28_072_000, 28_048_000),
      (28_120_000, 28_096_000),
    ]
    output = run_episode([ten_minutes("ann", early + late)])
    expect output.exit_code == 1
    expect output.stderr == warning_for("ann", :odd_drift)
    expect summaries(output) == [
      Summary {
        concern: "odd_drift",
        drift_ppm: -871.333,
        segments: "before_host 460>0, drift 28774905>28800000, after_host 24635>0",
        errors: [-42, 0, 42, -41, 1, 43],
      },
    ]
  })
}

test "200 ppm, a late start and stray matches at the end all pass" with scenarios {
  with_tool(() => {
    output = run_episode([
      with_drift("ann", 2000),
      with_drift("bob", -2000),
      ten_minutes("cat", spaced(List.filled(7, 480_000) + [504_000])),
      ten_minutes("dan", spaced(zeros(6) + [24_000, 24_241])),
    ])

    expect output.exit_code == 0 and output.stderr == ""
    expect summaries(output) == [
      Summary {
        drift_ppm: 200.0,
        segments: "drift 28800000>28794241, early_end 0>5759",
        errors: zeros(3),
      },
      Summary {
        drift_ppm: -200.0,
        segments: "drift 28794240>28800000, after_host 5760>0",
        errors: zeros(3),
      },
      Summary {
        segments: "late_start 0>480000, drift 28320000>28320000, after_host 480000>0",
        errors: zeros(7) + [-24_000],
      },
      Summary { segments: "drift 28800000>28800000", errors: zeros(6) + [-24_000, -24_241] },
    ]
  })
}

// Bob's are at the start of his recording, though they're last in the list and in the host's.
test "two matches that are off together at either end get a warning" with scenarios {
  with_tool(() => {
    output = run_episode([
      ten_minutes("ann", spaced(zeros(10) + [24_000, 24_000])),
      ten_minutes("bob", spaced([20_000_000, 20_000_240] + zeros(6)).reversed()),
    ])

    expect output.exit_code == 1
    expect output.stderr == warning_for("ann", :unsure_end) + warning_for("bob", :unsure_end)
    segments = "drift 28800000>28800000"
    expect summaries(output) == [
      Summary { concern: "unsure_end", segments, errors: zeros(10) + [-24_000, -24_000] },
      Summary { concern: "unsure_end", segments, errors: zeros(6) + [-20_000_240, -20_000_000] },
    ]
  })
}

test "an unsure end comes before a long jump, and that before an odd drift" with scenarios {
  with_tool(() => {
    pairs = spaced(zeros(3) + List.filled(3, 96_000) + [120_000, 120_000], (2_000_000, 2_001_000))
    output = run_episode([
      ten_minutes("ann", pairs),
      ten_minutes("bob", pairs[..6]),
      with_drift("cat", 2001),
    ])
    expect output.exit_code == 1 and output.stderr.contains("cat")
    segments = "drift 7003500>7000000, dropout 0>96000, drift 21714852>21704000, after_host 81648>0"
    expect summaries(output) == [
      Summary {
        concern: "unsure_end",
        drift_ppm: 500.0,
        segments,
        errors: zeros(6) + [-24_000, -24_000],
      },
      Summary { concern: "long_jump", drift_ppm: 500.0, segments, errors: zeros(6) },
      Summary {
        concern: "odd_drift",
        drift_ppm: 200.1,
        segments: "drift 28800000>28794238, early_end 0>5762",
        errors: zeros(3),
      },
    ]
  })
}

test "a jump's two fields come last, and no other segment has them" with scenarios {
  with_tool(() => {
    output = run_episode([guest_at_44100("ann", dropout: 48_000)])
    expect output.exit_code == 0
    expect output.stdout.words()
      .list()
      .join("")
      .contains(
        `"output_samples":8400000},{"action":"silence","reason":"dropout",`
          + `"guest_start":7717500,"guest_samples":0,"output_start":8400000,"output_samples":48000,`
          + `"window":{"start":6615001,"end":8820000},"placed":"halfway"},`
      )

    expect output.stdout.count("window") == 1 and output.stdout.count("placed") == 1
  })
}

test "a dropout in speech is a concern only with a quiet list, and comes after the others"
    with scenarios {
  with_tool(() => {
    pairs = spaced(zeros(3) + List.filled(3, 9600), (2_000_000, 2_001_000))
    output = run_episode([
      Guest { ..guest_at_44100("ann", host_gap: 441), quiet: [] },
      Guest {
        ..guest_at_44100("bob", host_gap: 441),
        quiet: quiet_spans([(7_717_500, 7_717_941)]),
      },
      Guest { ..guest_at_44100("cat", dropout: 4800), splices: [5] },
      Guest { ..guest_at_44100("dan", dropout: 4800), quiet: [], splices: [7_717_500] },
      Guest { ..ten_minutes("eve", pairs), quiet: [] },
    ])

    expect output.exit_code == 1
    expect output.stderr.starts_with(warning_for("ann", :in_speech))
    expect summaries(output).map(each => each.concern) == ["in_speech", "", "", "", "odd_drift"]
    expect jumps(output) == [
      "host_gap 7717500..7717941 in 6615001..8820441 halfway",
      "host_gap 7717500..7717941 in 6615001..8820441 quiet",
      "dropout 7717500..7717500 in 6615001..8820000 halfway",
      "dropout 7717500..7717500 in 6615001..8820000 splice",
      "dropout 7003500..7003500 in 6003001..8004000 halfway",
    ]
  })
}

test "a dropout goes on a splice and keeps its length, at any sample rate or drift" with scenarios {
  with_tool(() => {
    ann = late_guest(
      "ann",
      12_000,
      [(11_900_000, 11_950_000)],
      [20_000_000, 10_878_000, 3_000_000],
      step: 2_646_000,
    )

    output = run_episode([
      Guest { ..ann, sample_rate: 44_100, samples: 26_019_000 },
      late_guest("bob", 12_000, splices: [14_001_400], step: 2_880_288),
      late_guest("cat", 0, [], [12_000_000]),
    ])

    expect output.exit_code == 0 and output.stderr == ""
    expect jumps(output) == [
      "dropout 10878000..10878000 in 10584001..13230000 splice",
      "dropout 14001400..14001400 in 11521153..14401440 splice",
      "",
    ]
    expect summaries(output) == [
      Summary {
        segments: "late_start 0>96000, drift 10878000>11840000, dropout 0>12000, "
          + "drift 15141000>16480000, early_end 0>372000",
        errors: zeros(8),
      },
      Summary {
        drift_ppm: 100.0,
        segments: "late_start 0>96000, drift 14001400>14000000, dropout 0>12000, "
          + "drift 14318600>14317168, early_end 0>374832",
        errors: zeros(8),
      },
      Summary {
        segments: "late_start 0>96000, drift 28320000>28320000, early_end 0>384000",
        errors: zeros(8),
      },
    ]
  })
}

test "a splice counts up to both ends of the window, and the nearest wins" with scenarios {
  with_tool(() => {
    output = run_episode([
      late_guest("ann", 12_000, splices: [11_520_001]),
      late_guest("bob", 12_000, splices: [14_400_000, 14_400_000]),
      late_guest("cat", 12_000, splices: [11_520_000, 14_400_001]),
      late_guest("dan", 12_000, splices: [13_960_000, 11_960_000, 11_600_000]),
    ])

    expect output.exit_code == 0 and output.stderr == ""
    expect jumps(output) == [
      "dropout 11520001..11520001 in 11520001..14400000 splice",
      "dropout 14400000..14400000 in 11520001..14400000 splice",
      "dropout 12960000..12960000 in 11520001..14400000 halfway",
      "dropout 11960000..11960000 in 11520001..14400000 splice",
    ]
    expect summaries(output)
      == [11_520_001, 14_400_000, 12_960_000, 11_960_000].map(at => late_guest_plan(at, 12_000))
  })
}

test "a bad entry in either list is refused by name" with scenarios {
  with_tool(() => {
    expect run_episode([late_guest("ann", 12_000, [(100, 200), (28_000_000, 28_320_001)])])
      == refused(`"guests[0].quiet[1].end": is past the end of the guest's recording`)
    expect run_episode([late_guest("ann", 12_000, splices: [12_000_000, 28_320_000])])
      == refused(`"guests[0].splices[1]": is past the end of the guest's recording`)
  })
}

test "without a splice, a dropout goes to the nearest quiet place" with scenarios {
  with_tool(() => {
    output = run_episode([
      late_guest("ann", 12_000, [(13_500_000, 13_520_000), (12_000_000, 12_600_000)], [20_000_000]),
      late_guest("bob", 12_000, [(13_060_000, 13_100_000), (12_800_000, 12_860_000)]),
      late_guest("cat", 12_000, [(12_900_000, 14_000_000)]),
      late_guest("dan", 12_000, [(11_000_000, 11_520_001)]),
      late_guest("eve", 12_000, [(11_000_000, 11_520_000), (14_400_000, 15_000_000)]),
    ])

    starts = [12_600_000, 12_860_000, 12_960_000, 11_520_001, 14_400_000]
    expect output.exit_code == 0 and output.stderr == ""
    expect jumps(output) == starts.map(at => "dropout {at}..{at} in 11520001..14400000 quiet")
    expect summaries(output) == starts.map(at => late_guest_plan(at, 12_000))
  })
}

test "a cut goes to the nearest quiet span that holds all of it" with scenarios {
  with_tool(() => {
    touching: List<(Size, Size)> = [
      (13_406_000, 13_412_000),
      (12_950_000, 12_961_999),
      (13_400_000, 13_406_000),
    ]
    overlapping: List<(Size, Size)> = [
      (12_000_000, 12_500_000),
      (12_100_000, 12_200_000),
      (12_490_000, 12_505_000),
    ]
    output = run_episode([
      late_guest("ann", -12_000, touching, [12_900_000]),
      late_guest("bob", -12_000, overlapping),
      late_guest("cat", -12_000, [(14_388_000, 15_000_000)]),
    ])

    starts = [13_400_000, 12_493_000, 14_388_000]
    expect output.exit_code == 0 and output.stderr == ""
    expect jumps(output)
      == starts.map(at => "host_gap {at}..{at + 12_000} in 11520001..14400000 quiet")
    expect summaries(output) == starts.map(at => late_guest_plan(at, -12_000))
  })
}

// Each of Ann's spans is a sample short of holding the cut inside its window.
test "a jump with no place stays halfway, and a long one is long anywhere" with scenarios {
  with_tool(() => {
    output = run_episode([
      late_guest("ann", -12_000, [(11_000_000, 11_532_000), (14_388_001, 15_000_000)]),
      late_guest("bob", 12_000, []),
      late_guest("cat", 48_001, []),
      late_guest("dan", 48_001, [], [12_000_000]),
    ])

    expect output.exit_code == 1 and output.stderr.contains("ann")
    expect jumps(output) == [
      "host_gap 12954000..12966000 in 11520001..14400000 halfway",
      "dropout 12960000..12960000 in 11520001..14400000 halfway",
      "dropout 12960000..12960000 in 11520001..14400000 halfway",
      "dropout 12000000..12000000 in 11520001..14400000 splice",
    ]
    expect summaries(output) == [
      late_guest_plan(12_954_000, -12_000, "in_speech"),
      late_guest_plan(12_960_000, 12_000, "in_speech"),
      late_guest_plan(12_960_000, 48_001, "long_jump"),
      late_guest_plan(12_000_000, 48_001, "long_jump"),
    ]
  })
}

test "each jump moves in its own window, and a bad match that one passes gets a new error"
    with scenarios {
  with_tool(() => {
    shifts = List.filled(4, 96_000) + [138_000] + List.filled(4, 108_000) + List.filled(4, 84_000)
    guest = Guest {
      ..ten_minutes("ann", spaced(shifts, (2_880_000, 2_880_000))),
      samples: 40_000_000,
      quiet: quiet_spans([
        (26_000_000, 26_100_000),
        (28_900_000, 29_000_000),
        (0, 48_000),
        (39_000_000, 40_000_000),
      ]),
      splices: [15_000_000],
    }

    output = run_episode([guest], host: host_with(39_840_000))
    expect output.exit_code == 0 and output.stderr == ""
    expect jumps(output) == [
      "dropout 15000000..15000000 in 11520001..17280000 splice, "
        + "host_gap 26076000..26100000 in 25920001..28800000 quiet",
    ]
    expect summaries(output) == [
      Summary {
        segments: "late_start 0>96000, drift 15000000>15000000, dropout 0>12000, "
          + "drift 11076000>11076000, host_gap 24000>0, drift 13656000>13656000, "
          + "after_host 244000>0",
        errors: zeros(4) + [-42_000] + zeros(8),
      },
    ]
  })
}

test "an unsure end is let through only with the option, and stays in the plan" with scenarios {
  with_tool(() => {
    allowed = run_allowing_ends([with_unsure_end("ann")])
    expect allowed.exit_code == 0 and allowed.stderr == ""
    expect summaries(allowed) == [unsure_end_plan()]

    held = run_episode([with_unsure_end("ann")])
    expect held.exit_code == 1
    expect held.stderr == warning_for("ann", :unsure_end)
  })
}

test "the option covers every guest, and both ends" with scenarios {
  with_tool(() => {
    output = run_allowing_ends([
      ten_minutes("ann", spaced([20_000_000, 20_000_000] + zeros(8))),
      ten_minutes("bob", spaced(zeros(4))),
      with_unsure_end("cat"),
      ten_minutes(
        "dan",
        spaced([20_000_000, 20_000_000] + zeros(12) + [-4800, -4800], (1_000_000, 1_000_000)),
      ),
    ])

    expect output.exit_code == 0 and output.stderr == ""
    segments = "drift 28800000>28800000"
    expect summaries(output) == [
      Summary { concern: "unsure_end", segments, errors: [-20_000_000, -20_000_000] + zeros(8) },
      Summary { segments, errors: zeros(4) },
      unsure_end_plan(),
      Summary {
        concern: "unsure_end",
        segments,
        errors: [-20_000_000, -20_000_000] + zeros(12) + [4800, 4800],
      },
    ]
  })
}

test "an unsure end is let through beside a jump in a quiet span" with scenarios {
  with_tool(() => {
    pairs = spaced(zeros(4) + List.filled(4, 12_000) + [21_600, 21_600])
    output = run_allowing_ends([
      Guest { ..ten_minutes("ann", pairs), quiet: quiet_spans([(8_500_000, 8_600_000)]) },
    ])
    expect output.exit_code == 0 and output.stderr == ""
    expect jumps(output) == ["dropout 8600000..8600000 in 8000001..10000000 quiet"]
    expect summaries(output) == [
      Summary {
        ..unsure_end_plan(),
        segments: "drift 8600000>8600000, dropout 0>12000, drift 20188000>20188000, after_host 12000>0",
      },
    ]
  })
}

test "another guest's concern still holds the episode up, before or after an unsure end"
    with scenarios {
  with_tool(() => {
    guests = [with_unsure_end("ann"), ten_minutes("bob", spaced(zeros(4) + List.filled(4, 96_000)))]
    output = run_allowing_ends(guests)
    expect output.exit_code == 1 and output.stderr == warning_for("bob", :long_jump)
    expect summaries(output) == [
      unsure_end_plan(),
      Summary {
        concern: "long_jump",
        segments: "drift 9000000>9000000, dropout 0>96000, drift 19704000>19704000, after_host 96000>0",
        errors: zeros(8),
      },
    ]

    swapped = run_allowing_ends(guests.reversed())
    expect swapped.exit_code == 1 and swapped.stderr == output.stderr
  })
}

// Ann's and Bob's last two matches are off together too.
test "the option changes nothing for the other five concerns" with scenarios {
  with_tool(() => {
    (guest, concern) = each(
      (ten_minutes("ann", spaced(zeros(5) + [9600, 9600])), "poor_fit"),
      (
        ten_minutes(
          "bob",
          spaced(
            zeros(9) + [-9600, -9600, -9600] + zeros(9) + [9600, 9600],
            (1_000_000, 1_000_000),
          ),
        ),
        "lasting_error",
      ),
      (guest_at_44100("cat", dropout: 48_001), "long_jump"),
      (with_drift("dan", 2001), "odd_drift"),
      (late_guest("eve", 12_000, []), "in_speech"),
    )

    output = run_episode([guest], "--allow-unsure-ends")
    expect output == run_episode([guest])
    expect output.exit_code == 1 and output.stderr.contains(guest.name)
    expect summaries(output)[0].concern == concern
  })
}

test "an unsure end doesn't let through a long jump that it hides" with scenarios {
  with_tool(() => {
    output = run_allowing_ends([
      append_unsure_end(guest_at_44100("ann", dropout: 48_000)),
      append_unsure_end(guest_at_44100("bob", dropout: 48_001)),
      append_unsure_end(guest_at_44100("cat", host_gap: 44_100)),
      append_unsure_end(guest_at_44100("dan", host_gap: 44_101)),
    ])

    expect summaries(output).all(each => each.concern == "unsure_end")
    expect output.exit_code == 1
    expect output.stderr
      == warning_for("bob", :long_jump)
        + warning_for("cat", :in_speech)
        + warning_for("dan", :long_jump)
  })
}

test "an unsure end doesn't let through an odd drift that it hides" with scenarios {
  with_tool(() => {
    step: (Size, Size) = (2_000_000, each(2_000_400, 2_000_401, 1_999_600, 1_999_599))
    output = run_allowing_ends([ten_minutes("ann", spaced(zeros(8) + [9600, 9600], step))])
    expect summaries(output)[0].concern == "unsure_end"
    if step.1 is 2_000_400 | 1_999_600 {
      expect output.exit_code == 0 and output.stderr == ""
    } else {
      expect output.exit_code == 1
      expect output.stderr == warning_for("ann", :odd_drift)
    }
  })
}

test "an unsure end doesn't let through a jump in speech that it hides" with scenarios {
  with_tool(() => {
    output = run_allowing_ends([
      Guest { ..append_unsure_end(guest_at_44100("ann", dropout: 4800)), quiet: [] },
      Guest {
        ..append_unsure_end(guest_at_44100("bob", dropout: 4800)),
        quiet: [],
        splices: [7_000_000],
      },
      append_unsure_end(guest_at_44100("cat", host_gap: 4410)),
      Guest {
        ..append_unsure_end(guest_at_44100("dan", host_gap: 4410)),
        quiet: quiet_spans([(0, 9)]),
      },
    ])

    expect summaries(output).all(each => each.concern == "unsure_end")
    expect output.exit_code == 1
    expect output.stderr
      == ["ann", "cat", "dan"].map(name => warning_for(name, :in_speech)).join("")
  })
}

test "the option may come before or after the file and the tolerance" with scenarios {
  with_tool(() => {
    scenarios.write_file("show.json", episode_json([with_unsure_end("ann")]))
    output = run_command(
      each(
        "--allow-unsure-ends show.json --tolerance 10ms",
        "show.json --allow-unsure-ends --tolerance 10ms",
        "--tolerance 10ms show.json --allow-unsure-ends",
      )
    )

    expect output == CommandResult { stdout: run_command("show.json --tolerance 10ms").stdout }
    expect output.stdout.contains(`"tolerance_samples": 480,`)
    expect summaries(output) == [unsure_end_plan()]
  })
}

test "the option is in the help, takes no value and doesn't excuse bad input" with scenarios {
  with_tool(() => {
    expect run_command("--help").stdout.contains("--allow-unsure-ends")
    expect run_command("in --allow-unsure-ends=yes").exit_code == 2
    expect run_allowing_ends([Guest { ..with_unsure_end("ann"), splices: [28_800_000] }])
      == refused(`"guests[0].splices[0]": is past the end of the guest's recording`)
  })
}

test "three missed matches at an end or around a jump get a warning, even if they disagree"
    with scenarios {
  with_tool(() => {
    at_end = zeros(16) + [48_000, 96_000, 96_000, 192_000]
    at_start = [192_000, 48_000, 96_000] + zeros(12)
    output = run_episode(
      [
        hour_guest("ann", at_end),
        hour_guest("bob", at_start),
        hour_guest("cat", zeros(6) + [4800, 9600, 14_400] + List.filled(6, 24_000)),
      ],
      host: hour_host,
    )

    expect output.exit_code == 1 and output.stderr.contains("cat")
    expect jumps(output) == ["", "", "dropout 86400000..86400000 in 63360001..109440000 halfway"]
    expect summaries(output) == [
      hour_guest_plan(at_end, "lasting_error"),
      hour_guest_plan(at_start, "lasting_error"),
      Summary {
        concern: "lasting_error",
        segments: "late_start 0>96000, drift 86400000>86400000, dropout 0>24000, "
          + "drift 86376000>86376000, after_host 24000>0",
        errors: zeros(6) + [-4800, 14_400, 9600] + zeros(6),
      },
    ]
  })
}

test "missed matches that disagree pass inside one stretch, or if there are only two"
    with scenarios {
  with_tool(() => {
    inside = zeros(6) + [4800, 9600, 14_400] + zeros(6)
    at_end = zeros(13) + [48_000, 96_000]
    output = run_episode(
      [
        hour_guest("ann", inside),
        hour_guest("bob", at_end),
        hour_guest("cat", zeros(6) + [4800, 9600] + List.filled(7, 24_000)),
      ],
      host: hour_host,
    )

    expect output.exit_code == 0 and output.stderr == ""
    expect jumps(output) == ["", "", "dropout 80640000..80640000 in 63360001..97920000 halfway"]
    expect summaries(output) == [
      hour_guest_plan(inside),
      hour_guest_plan(at_end),
      Summary {
        segments: "late_start 0>96000, drift 80640000>80640000, dropout 0>24000, "
          + "drift 92136000>92136000, after_host 24000>0",
        errors: zeros(6) + [-4800, 14_400] + zeros(7),
      },
    ]
  })
}

test "three missed matches at an end aren't an unsure end that can be allowed" with scenarios {
  with_tool(() => {
    shifts = zeros(12) + [48_000, 96_000, 96_000]
    output = run_episode([hour_guest("ann", shifts)], "--allow-unsure-ends", host: hour_host)
    expect output.exit_code == 1 and output.stderr.contains("ann")
    expect summaries(output) == [hour_guest_plan(shifts, "lasting_error")]
  })
}

// Of 60 matches, `x` is half a second late and `y` is 0.3 s early. The rest are exact.
fn burst_shifts(pattern: Str) -> List<Int> {
  pattern.pad_end(60, '.').bytes.map(mark => match mark {
    'x' => 24_000
    'y' => -14_400
    else => 0
  })
}

test "bursts of bad matches that are close together get a warning, and no jump" with scenarios {
  with_tool(() => {
    ann = burst_shifts("....................xxyx..xxxxx..xxxxx")
    bob = burst_shifts("....xxxxxx..xxxx")
    output = run_episode([hour_guest("ann", ann), hour_guest("bob", bob)], host: hour_host)
    expect output.exit_code == 1 and output.stderr.contains("bob")
    expect summaries(output)
      == [hour_guest_plan(ann, "lasting_error"), hour_guest_plan(bob, "lasting_error")]
  })
}

// 480 samples were lost before the sixth match, and the third is 960 samples early.
test "one bad match among clusters leaves the plan as it is without it" with scenarios {
  with_tool(() => {
    seconds = [600, 610, 620, 1200, 1210, 1220, 1500, 1510]
    shifts = [0, 0, -960, 0, 0, 480, 480, 480]
    matches = List.filled_by(8, i => {
      Match { host: seconds[i] * 48_000 + 96_000 + shifts[i], guest: seconds[i] * 48_000 }
    })

    guest = Guest { name: "ann", sample_rate: 48_000, samples: 172_800_000, matches }
    output = run_episode([guest], host: host_with(172_944_000))
    expect jumps(output) == ["dropout 58320000..58320000 in 58080001..58560000 halfway"]
    expect output.exit_code == 0 and output.stderr == ""
    expect summaries(output) == [
      Summary {
        segments: "late_start 0>96000, drift 58320000>58320000, dropout 0>480, "
          + "drift 114480000>114480000, early_end 0>47520",
        errors: [0, 0, 960] + zeros(5),
      },
    ]
  })
}

test "a cut that's placed halfway gets a warning, even with no quiet list" with scenarios {
  with_tool(() => {
    output = run_episode([hour_guest("ann", [24_000, 24_000] + zeros(13))], host: hour_host)
    expect output.exit_code == 1 and output.stderr == warning_for("ann", :in_speech)
    expect jumps(output) == ["host_gap 23028000..23052000 in 17280001..28800000 halfway"]
    expect summaries(output) == [
      Summary {
        concern: "in_speech",
        segments: "late_start 0>120000, drift 23028000>23028000, host_gap 24000>0, "
          + "drift 149748000>149748000",
        errors: zeros(15),
      },
    ]
  })
}

test "an unsure end doesn't let through a cut that it hides, even with no quiet list"
    with scenarios {
  with_tool(() => {
    guest = hour_guest("ann", zeros(6) + List.filled(7, -12_000) + [9600, 9600])
    output = run_episode([guest], "--allow-unsure-ends", host: hour_host)
    expect output.exit_code == 1 and output.stderr == warning_for("ann", :in_speech)
    expect jumps(output) == ["host_gap 69114000..69126000 in 63360001..74880000 halfway"]
    expect summaries(output) == [
      Summary {
        concern: "unsure_end",
        segments: "late_start 0>96000, drift 69114000>69114000, host_gap 12000>0, "
          + "drift 103674000>103674000, early_end 0>12000",
        errors: zeros(13) + [-21_600, -21_600],
      },
    ]
  })
}

// The host lacks the guest's audio from 100 s to 130 s. The `good` matches are exact.
fn with_host_gap(name: Str, good: Size, bad: [Match]) -> Guest {
  matches = List.filled_by(good, i => Match {
    host: (10 * i + 7) * 48_000,
    guest: (10 * i + if i < 10 { 5 } else { 35 }) * 48_000,
  })

  Guest { name, sample_rate: 48_000, samples: (10 * good + 30) * 48_000, matches: matches + bad }
}

// Ann's bad match has the offset from before the gap, and Bob's has the one from after it.
test "one bad match inside a host gap is skipped, and leaves the plan as it is" with scenarios {
  with_tool(() => {
    good = each(27, 357)
    guests = [
      with_host_gap("ann", good, [Match { host: 131 * 48_000, guest: 129 * 48_000 }]),
      with_host_gap("bob", good, [Match { host: 73 * 48_000, guest: 101 * 48_000 }]),
      with_host_gap("cat", good, []),
    ]

    output = run_episode(guests, host: host_with((10 * good + 2) * 48_000))
    expect jumps(output)
      == List<Text>.filled(3, "host_gap 4800000..6240000 in 4560001..6480000 halfway")
    expect output.exit_code == 1
    expect output.stderr == guests.map(guest => warning_for(guest.name, :long_jump)).join("")
    rest = (good - 10) * 480_000
    true_plan = Summary {
      concern: "long_jump",
      segments: "late_start 0>96000, drift 4800000>4800000, host_gap 1440000>0, "
        + "drift {rest}>{rest}",
      errors: zeros(good),
    }

    expect summaries(output) == [
      Summary { ..true_plan, errors: zeros(good) + [-1_392_000] },
      Summary { ..true_plan, errors: zeros(good) + [1_392_000] },
      true_plan,
    ]
    expect guest_plans(output)[..2].all(each => each.matches[good].status == :skipped)
  })
}
