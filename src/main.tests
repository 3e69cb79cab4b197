// These tests run the real main, and the real Python, on a simulated machine.
import server/scenarios { CommandResult, run_command, start_command }
import ./command/guests {
  append_unsure_end, drifting_guest, drifting_host, guest_at_44100, host_with, hour_guest,
  hour_guest_plan, hour_host, late_guest, late_guest_plan, short_guest, short_host, spaced,
  ten_minutes, unsure_end_plan, with_drift, with_unsure_end, zeros,
}
import ./command/running {
  Summary, episode_json, jumps, refused, run_allowing_ends, run_episode, summaries, warning_for,
}
import ./episode { Guest }
import ./helpers { drifting, quiet_spans }

// The file "in" has an episode that gets a plan with no concern.
pub fn with_tool(scene: fn()) {
  input = episode_json([short_guest(drifting([0, 0]))], short_host)
  scenarios.run(main, autostart: false, files: [("in", input)], scene)
}

const expected_plan = `{"sample_rate":48000,"samples":10006000,"tolerance_samples":240,"guests":[`
  + `{"name":"ann","drift_ppm":-99.99,"segments":[`
  + `{"action":"silence","reason":"late_start",`
  + `"guest_start":0,"guest_samples":0,"output_start":0,"output_samples":5000},`
  + `{"action":"resample","reason":"drift",`
  + `"guest_start":0,"guest_samples":10000000,"output_start":5000,"output_samples":10001000}],`
  + `"matches":[{"host":1005100,"guest":1000000,"error_samples":0,"status":"in_step"},`
  + `{"host":2005200,"guest":2000000,"error_samples":0,"status":"in_step"}]}]}`

test "a plan is written for a file or for standard input" with scenarios {
  with_tool(() => {
    expected = CommandResult { stdout: json.pretty(expected_plan) + "\n" }
    expect run_command("in") == expected
    expect run_episode([short_guest(drifting([0, 0]))], host: short_host) == expected
  })
}

test "the tolerance is rounded up to whole samples" with scenarios {
  with_tool(() => {
    expect run_command("in --tolerance 20ms").stdout.contains(`"tolerance_samples": 960,`)
    expect run_command("in --tolerance 1us").stdout.contains(`"tolerance_samples": 1,`)
  })
}

test "the tolerance is counted at the host's sample rate, whatever a guest's is" with scenarios {
  with_tool(() => {
    guest = Guest { ..drifting_guest("ann", [0, 0, 0]), sample_rate: each(8000, 96_000) }
    output = run_episode([guest], host: drifting_host).stdout
    expect output.contains(`"sample_rate": 48000,`) and output.contains(`"tolerance_samples": 240,`)
  })
}

test "an episode with no guests has an empty plan" with scenarios {
  with_tool(() => {
    empty = `{"sample_rate":48000,"samples":13100000,"tolerance_samples":240,"guests":[]}`
    expect run_episode([], host: drifting_host)
      == CommandResult { stdout: json.pretty(empty) + "\n" }
  })
}

test "bad input is refused with 2, and no plan" with scenarios {
  with_tool(() => {
    expect run_command("x") == refused(`"x": no such file or folder`)
    expect run_episode([short_guest([])], host: short_host)
      == refused(`"guests[0].matches": must have at least one match`)
    fastest = episode_json([short_guest(drifting([0]))], short_host).replace("48000", "4294967295")
    expect run_command("--tolerance 10000h", input: fastest)
      == refused("--tolerance is too long to count in samples")
    zero = run_command("in --tolerance 0ms")
    expect zero.exit_code == 2 and zero.stderr.contains("must be more than zero")
  })
}

test "lost output is reported with 3" with scenarios {
  with_tool(() => {
    process = start_command(each("in", "in --allow-unsure-ends"))
    process.close_output()
    expect process.wait_for_exit(1m) == 3
  })
}

test "a jump's two fields come last, and no other segment has them" with scenarios {
  with_tool(() => {
    output = run_episode([guest_at_44100("ann", dropout: 48_000)])
    expect output.exit_code == 0
    expect output.stdout.words()
      .list()
      .join("")
      .contains(
        `"output_samples":8400000},{"action":"silence","reason":"dropout",`
          + `"guest_start":7717500,"guest_samples":0,"output_start":8400000,"output_samples":48000,`
          + `"window":{"start":6615001,"end":8820000},"placed":"halfway"},`
      )

    expect output.stdout.count("window") == 1 and output.stdout.count("placed") == 1
  })
}

test "a dropout goes on a splice and keeps its length, at any sample rate or drift" with scenarios {
  with_tool(() => {
    ann = late_guest(
      "ann",
      12_000,
      [(11_900_000, 11_950_000)],
      [20_000_000, 10_878_000, 3_000_000],
      step: 2_646_000,
    )

    output = run_episode([
      Guest { ..ann, sample_rate: 44_100, samples: 26_019_000 },
      late_guest("bob", 12_000, splices: [14_001_400], step: 2_880_288),
      late_guest("cat", 0, [], [12_000_000]),
    ])

    expect output.exit_code == 0 and output.stderr == ""
    expect jumps(output) == [
      "dropout 10878000..10878000 in 10584001..13230000 splice",
      "dropout 14001400..14001400 in 11521153..14401440 splice",
      "",
    ]
    expect summaries(output) == [
      Summary {
        segments: "late_start 0>96000, drift 10878000>11840000, dropout 0>12000, "
          + "drift 15141000>16480000, early_end 0>372000",
        errors: zeros(8),
      },
      Summary {
        drift_ppm: 100.0,
        segments: "late_start 0>96000, drift 14001400>14000000, dropout 0>12000, "
          + "drift 14318600>14317168, early_end 0>374832",
        errors: zeros(8),
      },
      Summary {
        segments: "late_start 0>96000, drift 28320000>28320000, early_end 0>384000",
        errors: zeros(8),
      },
    ]
  })
}

test "a splice counts up to both ends of the window, and the nearest wins" with scenarios {
  with_tool(() => {
    output = run_episode([
      late_guest("ann", 12_000, splices: [11_520_001]),
      late_guest("bob", 12_000, splices: [14_400_000, 14_400_000]),
      late_guest("cat", 12_000, splices: [11_520_000, 14_400_001]),
      late_guest("dan", 12_000, splices: [13_960_000, 11_960_000, 11_600_000]),
    ])

    expect output.exit_code == 0 and output.stderr == ""
    expect jumps(output) == [
      "dropout 11520001..11520001 in 11520001..14400000 splice",
      "dropout 14400000..14400000 in 11520001..14400000 splice",
      "dropout 12960000..12960000 in 11520001..14400000 halfway",
      "dropout 11960000..11960000 in 11520001..14400000 splice",
    ]
    expect summaries(output)
      == [11_520_001, 14_400_000, 12_960_000, 11_960_000].map(at => late_guest_plan(at, 12_000))
  })
}

test "a bad entry in either list is refused by name" with scenarios {
  with_tool(() => {
    expect run_episode([late_guest("ann", 12_000, [(100, 200), (28_000_000, 28_320_001)])])
      == refused(`"guests[0].quiet[1].end": is past the end of the guest's recording`)
    expect run_episode([late_guest("ann", 12_000, splices: [12_000_000, 28_320_000])])
      == refused(`"guests[0].splices[1]": is past the end of the guest's recording`)
  })
}

test "without a splice, a dropout goes to the nearest quiet place" with scenarios {
  with_tool(() => {
    output = run_episode([
      late_guest("ann", 12_000, [(13_500_000, 13_520_000), (12_000_000, 12_600_000)], [20_000_000]),
      late_guest("bob", 12_000, [(13_060_000, 13_100_000), (12_800_000, 12_860_000)]),
      late_guest("cat", 12_000, [(12_900_000, 14_000_000)]),
      late_guest("dan", 12_000, [(11_000_000, 11_520_001)]),
      late_guest("eve", 12_000, [(11_000_000, 11_520_000), (14_400_000, 15_000_000)]),
    ])

    starts = [12_600_000, 12_860_000, 12_960_000, 11_520_001, 14_400_000]
    expect output.exit_code == 0 and output.stderr == ""
    expect jumps(output) == starts.map(at => "dropout {at}..{at} in 11520001..14400000 quiet")
    expect summaries(output) == starts.map(at => late_guest_plan(at, 12_000))
  })
}

test "a cut goes to the nearest quiet span that holds all of it" with scenarios {
  with_tool(() => {
    touching: List<(Size, Size)> = [
      (13_406_000, 13_412_000),
      (12_950_000, 12_961_999),
      (13_400_000, 13_406_000),
    ]
    overlapping: List<(Size, Size)> = [
      (12_000_000, 12_500_000),
      (12_100_000, 12_200_000),
      (12_490_000, 12_505_000),
    ]
    output = run_episode([
      late_guest("ann", -12_000, touching, [12_900_000]),
      late_guest("bob", -12_000, overlapping),
      late_guest("cat", -12_000, [(14_388_000, 15_000_000)]),
    ])

    starts = [13_400_000, 12_493_000, 14_388_000]
    expect output.exit_code == 0 and output.stderr == ""
    expect jumps(output)
      == starts.map(at => "host_gap {at}..{at + 12_000} in 11520001..14400000 quiet")
    expect summaries(output) == starts.map(at => late_guest_plan(at, -12_000))
  })
}

// Each of Ann's spans is a sample short of holding the cut inside its window.
test "a jump with no place stays halfway, and a long one is long anywhere" with scenarios {
  with_tool(() => {
    output = run_episode([
      late_guest("ann", -12_000, [(11_000_000, 11_532_000), (14_388_001, 15_000_000)]),
      late_guest("bob", 12_000, []),
      late_guest("cat", 48_001, []),
      late_guest("dan", 48_001, [], [12_000_000]),
    ])

    expect output.exit_code == 1 and output.stderr.contains("ann")
    expect jumps(output) == [
      "host_gap 12954000..12966000 in 11520001..14400000 halfway",
      "dropout 12960000..12960000 in 11520001..14400000 halfway",
      "dropout 12960000..12960000 in 11520001..14400000 halfway",
      "dropout 12000000..12000000 in 11520001..14400000 splice",
    ]
    expect summaries(output) == [
      late_guest_plan(12_954_000, -12_000, "in_speech"),
      late_guest_plan(12_960_000, 12_000, "in_speech"),
      late_guest_plan(12_960_000, 48_001, "long_jump"),
      late_guest_plan(12_000_000, 48_001, "long_jump"),
    ]
  })
}

test "each jump moves in its own window, and a bad match that one passes gets a new error"
    with scenarios {
  with_tool(() => {
    shifts = List.filled(4, 96_000) + [138_000] + List.filled(4, 108_000) + List.filled(4, 84_000)
    guest = Guest {
      ..ten_minutes("ann", spaced(shifts, (2_880_000, 2_880_000))),
      samples: 40_000_000,
      quiet: quiet_spans([
        (26_000_000, 26_100_000),
        (28_900_000, 29_000_000),
        (0, 48_000),
        (39_000_000, 40_000_000),
      ]),
      splices: [15_000_000],
    }

    output = run_episode([guest], host: host_with(39_840_000))
    expect output.exit_code == 0 and output.stderr == ""
    expect jumps(output) == [
      "dropout 15000000..15000000 in 11520001..17280000 splice, "
        + "host_gap 26076000..26100000 in 25920001..28800000 quiet",
    ]
    expect summaries(output) == [
      Summary {
        segments: "late_start 0>96000, drift 15000000>15000000, dropout 0>12000, "
          + "drift 11076000>11076000, host_gap 24000>0, drift 13656000>13656000, "
          + "after_host 244000>0",
        errors: zeros(4) + [-42_000] + zeros(8),
      },
    ]
  })
}

test "an unsure end is let through only with the option, and stays in the plan" with scenarios {
  with_tool(() => {
    allowed = run_allowing_ends([with_unsure_end("ann")])
    expect allowed.exit_code == 0 and allowed.stderr == ""
    expect summaries(allowed) == [unsure_end_plan()]

    held = run_episode([with_unsure_end("ann")])
    expect held.exit_code == 1
    expect held.stderr == warning_for("ann", :unsure_end)
  })
}

test "the option covers every guest, and both ends" with scenarios {
  with_tool(() => {
    output = run_allowing_ends([
      ten_minutes("ann", spaced([20_000_000, 20_000_000] + zeros(8))),
      ten_minutes("bob", spaced(zeros(4))),
      with_unsure_end("cat"),
      ten_minutes(
        "dan",
        spaced([20_000_000, 20_000_000] + zeros(12) + [-4800, -4800], (1_000_000, 1_000_000)),
      ),
    ])

    expect output.exit_code == 0 and output.stderr == ""
    segments = "drift 28800000>28800000"
    expect summaries(output) == [
      Summary { concern: "unsure_end", segments, errors: [-20_000_000, -20_000_000] + zeros(8) },
      Summary { segments, errors: zeros(4) },
      unsure_end_plan(),
      Summary {
        concern: "unsure_end",
        segments,
        errors: [-20_000_000, -20_000_000] + zeros(12) + [4800, 4800],
      },
    ]
  })
}

test "an unsure end is let through beside a jump in a quiet span" with scenarios {
  with_tool(() => {
    pairs = spaced(zeros(4) + List.filled(4, 12_000) + [21_600, 21_600])
    output = run_allowing_ends([
      Guest { ..ten_minutes("ann", pairs), quiet: quiet_spans([(8_500_000, 8_600_000)]) },
    ])
    expect output.exit_code == 0 and output.stderr == ""
    expect jumps(output) == ["dropout 8600000..8600000 in 8000001..10000000 quiet"]
    expect summaries(output) == [
      Summary {
        ..unsure_end_plan(),
        segments: "drift 8600000>8600000, dropout 0>12000, drift 20188000>20188000, after_host 12000>0",
      },
    ]
  })
}

test "another guest's concern still holds the episode up, before or after an unsure end"
    with scenarios {
  with_tool(() => {
    guests = [with_unsure_end("ann"), ten_minutes("bob", spaced(zeros(4) + List.filled(4, 96_000)))]
    output = run_allowing_ends(guests)
    expect output.exit_code == 1 and output.stderr == warning_for("bob", :long_jump)
    expect summaries(output) == [
      unsure_end_plan(),
      Summary {
        concern: "long_jump",
        segments: "drift 9000000>9000000, dropout 0>96000, drift 19704000>19704000, after_host 96000>0",
        errors: zeros(8),
      },
    ]

    swapped = run_allowing_ends(guests.reversed())
    expect swapped.exit_code == 1 and swapped.stderr == output.stderr
  })
}

// Ann's and Bob's last two matches are off together too.
test "the option changes nothing for the other five concerns" with scenarios {
  with_tool(() => {
    (guest, concern) = each(
      (ten_minutes("ann", spaced(zeros(5) + [9600, 9600])), "poor_fit"),
      (
        ten_minutes(
          "bob",
          spaced(
            zeros(9) + [-9600, -9600, -9600] + zeros(9) + [9600, 9600],
            (1_000_000, 1_000_000),
          ),
        ),
        "lasting_error",
      ),
      (guest_at_44100("cat", dropout: 48_001), "long_jump"),
      (with_drift("dan", 2001), "odd_drift"),
      (late_guest("eve", 12_000, []), "in_speech"),
    )

    output = run_episode([guest], "--allow-unsure-ends")
    expect output == run_episode([guest])
    expect output.exit_code == 1 and output.stderr.contains(guest.name)
    expect summaries(output)[0].concern == concern
  })
}

test "an unsure end doesn't let through a long jump that it hides" with scenarios {
  with_tool(() => {
    output = run_allowing_ends([
      append_unsure_end(guest_at_44100("ann", dropout: 48_000)),
      append_unsure_end(guest_at_44100("bob", dropout: 48_001)),
      append_unsure_end(guest_at_44100("cat", host_gap: 44_100)),
      append_unsure_end(guest_at_44100("dan", host_gap: 44_101)),
    ])

    expect summaries(output).all(each => each.concern == "unsure_end")
    expect output.exit_code == 1
    expect output.stderr
      == warning_for("bob", :long_jump)
        + warning_for("cat", :in_speech)
        + warning_for("dan", :long_jump)
  })
}

test "an unsure end doesn't let through an odd drift that it hides" with scenarios {
  with_tool(() => {
    step: (Size, Size) = (2_000_000, each(2_000_400, 2_000_401, 1_999_600, 1_999_599))
    output = run_allowing_ends([ten_minutes("ann", spaced(zeros(8) + [9600, 9600], step))])
    expect summaries(output)[0].concern == "unsure_end"
    if step.1 is 2_000_400 | 1_999_600 {
      expect output.exit_code == 0 and output.stderr == ""
    } else {
      expect output.exit_code == 1
      expect output.stderr == warning_for("ann", :odd_drift)
    }
  })
}

test "an unsure end doesn't let through a jump in speech that it hides" with scenarios {
  with_tool(() => {
    output = run_allowing_ends([
      Guest { ..append_unsure_end(guest_at_44100("ann", dropout: 4800)), quiet: [] },
      Guest {
        ..append_unsure_end(guest_at_44100("bob", dropout: 4800)),
        quiet: [],
        splices: [7_000_000],
      },
      append_unsure_end(guest_at_44100("cat", host_gap: 4410)),
      Guest {
        ..append_unsure_end(guest_at_44100("dan", host_gap: 4410)),
        quiet: quiet_spans([(0, 9)]),
      },
    ])

    expect summaries(output).all(each => each.concern == "unsure_end")
    expect output.exit_code == 1
    expect output.stderr
      == ["ann", "cat", "dan"].map(name => warning_for(name, :in_speech)).join("")
  })
}

test "the option may come before or after the file and the tolerance" with scenarios {
  with_tool(() => {
    scenarios.write_file("show.json", episode_json([with_unsure_end("ann")]))
    output = run_command(
      each(
        "--allow-unsure-ends show.json --tolerance 10ms",
        "show.json --allow-unsure-ends --tolerance 10ms",
        "--tolerance 10ms show.json --allow-unsure-ends",
      )
    )

    expect output == CommandResult { stdout: run_command("show.json --tolerance 10ms").stdout }
    expect output.stdout.contains(`"tolerance_samples": 480,`)
    expect summaries(output) == [unsure_end_plan()]
  })
}

test "the option is in the help, takes no value and doesn't excuse bad input" with scenarios {
  with_tool(() => {
    expect run_command("--help").stdout.contains("--allow-unsure-ends")
    expect run_command("in --allow-unsure-ends=yes").exit_code == 2
    expect run_allowing_ends([Guest { ..with_unsure_end("ann"), splices: [28_800_000] }])
      == refused(`"guests[0].splices[0]": is past the end of the guest's recording`)
  })
}

test "three missed matches at an end aren't an unsure end that can be allowed" with scenarios {
  with_tool(() => {
    shifts = zeros(12) + [48_000, 96_000, 96_000]
    output = run_episode([hour_guest("ann", shifts)], "--allow-unsure-ends", host: hour_host)
    expect output.exit_code == 1 and output.stderr.contains("ann")
    expect summaries(output) == [hour_guest_plan(shifts, "lasting_error")]
  })
}

test "an unsure end doesn't let through a cut that it hides, even with no quiet list"
    with scenarios {
  with_tool(() => {
    guest = hour_guest("ann", zeros(6) + List.filled(7, -12_000) + [9600, 9600])
    output = run_episode([guest], "--allow-unsure-ends", host: hour_host)
    expect output.exit_code == 1 and output.stderr == warning_for("ann", :in_speech)
    expect jumps(output) == ["host_gap 69114000..69126000 in 63360001..74880000 halfway"]
    expect summaries(output) == [
      Summary {
        concern: "unsure_end",
        segments: "late_start 0>96000, drift 69114000>69114000, host_gap 12000>0, "
          + "drift 103674000>103674000, early_end 0>12000",
        errors: zeros(13) + [-21_600, -21_600],
      },
    ]
  })
}
