// Where `quiet` and `splices` put a jump.
import server/scenarios
import ../episode { Guest }
import ../helpers { quiet_spans }
import ../main { with_tool }
import ./guests {
  guest_at_44100, host_with, late_guest, late_guest_plan, spaced, ten_minutes, zeros,
}
import ./running { Summary, jumps, run_episode, summaries }

test "a jump's two fields come last, and no other segment has them" with scenarios {
  with_tool(() => {
    output = run_episode([guest_at_44100("ann", dropout: 48_000)])
    expect output.exit_code == 0
    expect output.stdout.words()
      .list()
      .join("")
      .contains(
        `"output_samples":8400000},{"action":"silence","reason":"dropout",`
          + `"guest_start":7717500,"guest_samples":0,"output_start":8400000,"output_samples":48000,`
          + `"window":{"start":6615001,"end":8820000},"placed":"halfway"},`
      )

    expect output.stdout.count("window") == 1 and output.stdout.count("placed") == 1
  })
}

test "a dropout goes on a splice and keeps its length, at any sample rate or drift" with scenarios {
  with_tool(() => {
    ann = late_guest(
      "ann",
      12_000,
      [(11_900_000, 11_950_000)],
      [20_000_000, 10_878_000, 3_000_000],
      step: 2_646_000,
    )

    output = run_episode([
      Guest { ..ann, sample_rate: 44_100, samples: 26_019_000 },
      late_guest("bob", 12_000, splices: [14_001_400], step: 2_880_288),
      late_guest("cat", 0, [], [12_000_000]),
    ])

    expect output.exit_code == 0 and output.stderr == ""
    expect jumps(output) == [
      "dropout 10878000..10878000 in 10584001..13230000 splice",
      "dropout 14001400..14001400 in 11521153..14401440 splice",
      "",
    ]
    expect summaries(output) == [
      Summary {
        segments: "late_start 0>96000, drift 10878000>11840000, dropout 0>12000, "
          + "drift 15141000>16480000, early_end 0>372000",
        errors: zeros(8),
      },
      Summary {
        drift_ppm: 100.0,
        segments: "late_start 0>96000, drift 14001400>14000000, dropout 0>12000, "
          + "drift 14318600>14317168, early_end 0>374832",
        errors: zeros(8),
      },
      Summary {
        segments: "late_start 0>96000, drift 28320000>28320000, early_end 0>384000",
        errors: zeros(8),
      },
    ]
  })
}

test "a splice counts up to both ends of the window, and the nearest wins" with scenarios {
  with_tool(() => {
    output = run_episode([
      late_guest("ann", 12_000, splices: [11_520_001]),
      late_guest("bob", 12_000, splices: [14_400_000, 14_400_000]),
      late_guest("cat", 12_000, splices: [11_520_000, 14_400_001]),
      late_guest("dan", 12_000, splices: [13_960_000, 11_960_000, 11_600_000]),
    ])

    expect output.exit_code == 0 and output.stderr == ""
    expect jumps(output) == [
      "dropout 11520001..11520001 in 11520001..14400000 splice",
      "dropout 14400000..14400000 in 11520001..14400000 splice",
      "dropout 12960000..12960000 in 11520001..14400000 halfway",
      "dropout 11960000..11960000 in 11520001..14400000 splice",
    ]
    expect summaries(output)
      == [11_520_001, 14_400_000, 12_960_000, 11_960_000].map(at => late_guest_plan(at, 12_000))
  })
}

test "without a splice, a dropout goes to the nearest quiet place" with scenarios {
  with_tool(() => {
    output = run_episode([
      late_guest("ann", 12_000, [(13_500_000, 13_520_000), (12_000_000, 12_600_000)], [20_000_000]),
      late_guest("bob", 12_000, [(13_060_000, 13_100_000), (12_800_000, 12_860_000)]),
      late_guest("cat", 12_000, [(12_900_000, 14_000_000)]),
      late_guest("dan", 12_000, [(11_000_000, 11_520_001)]),
      late_guest("eve", 12_000, [(11_000_000, 11_520_000), (14_400_000, 15_000_000)]),
    ])

    starts = [12_600_000, 12_860_000, 12_960_000, 11_520_001, 14_400_000]
    expect output.exit_code == 0 and output.stderr == ""
    expect jumps(output) == starts.map(at => "dropout {at}..{at} in 11520001..14400000 quiet")
    expect summaries(output) == starts.map(at => late_guest_plan(at, 12_000))
  })
}

test "a cut goes to the nearest quiet span that holds all of it" with scenarios {
  with_tool(() => {
    touching: List<(Size, Size)> = [
      (13_406_000, 13_412_000),
      (12_950_000, 12_961_999),
      (13_400_000, 13_406_000),
    ]
    overlapping: List<(Size, Size)> = [
      (12_000_000, 12_500_000),
      (12_100_000, 12_200_000),
      (12_490_000, 12_505_000),
    ]
    output = run_episode([
      late_guest("ann", -12_000, touching, [12_900_000]),
      late_guest("bob", -12_000, overlapping),
      late_guest("cat", -12_000, [(14_388_000, 15_000_000)]),
    ])

    starts = [13_400_000, 12_493_000, 14_388_000]
    expect output.exit_code == 0 and output.stderr == ""
    expect jumps(output)
      == starts.map(at => "host_gap {at}..{at + 12_000} in 11520001..14400000 quiet")
    expect summaries(output) == starts.map(at => late_guest_plan(at, -12_000))
  })
}

// Each of Ann's spans is a sample short of holding the cut inside its window.
test "a jump with no place stays halfway, and a long one is long anywhere" with scenarios {
  with_tool(() => {
    output = run_episode([
      late_guest("ann", -12_000, [(11_000_000, 11_532_000), (14_388_001, 15_000_000)]),
      late_guest("bob", 12_000, []),
      late_guest("cat", 48_001, []),
      late_guest("dan", 48_001, [], [12_000_000]),
    ])

    expect output.exit_code == 1 and output.stderr.contains("ann")
    expect jumps(output) == [
      "host_gap 12954000..12966000 in 11520001..14400000 halfway",
      "dropout 12960000..12960000 in 11520001..14400000 halfway",
      "dropout 12960000..12960000 in 11520001..14400000 halfway",
      "dropout 12000000..12000000 in 11520001..14400000 splice",
    ]
    expect summaries(output) == [
      late_guest_plan(12_954_000, -12_000, "in_speech"),
      late_guest_plan(12_960_000, 12_000, "in_speech"),
      late_guest_plan(12_960_000, 48_001, "long_jump"),
      late_guest_plan(12_000_000, 48_001, "long_jump"),
    ]
  })
}

test "each jump moves in its own window, and a bad match that one passes gets a new error"
    with scenarios {
  with_tool(() => {
    shifts = List.filled(4, 96_000) + [138_000] + List.filled(4, 108_000) + List.filled(4, 84_000)
    guest = Guest {
      ..ten_minutes("ann", spaced(shifts, (2_880_000, 2_880_000))),
      samples: 40_000_000,
      quiet: quiet_spans([
        (26_000_000, 26_100_000),
        (28_900_000, 29_000_000),
        (0, 48_000),
        (39_000_000, 40_000_000),
      ]),
      splices: [15_000_000],
    }

    output = run_episode([guest], host: host_with(39_840_000))
    expect output.exit_code == 0 and output.stderr == ""
    expect jumps(output) == [
      "dropout 15000000..15000000 in 11520001..17280000 splice, "
        + "host_gap 26076000..26100000 in 25920001..28800000 quiet",
    ]
    expect summaries(output) == [
      Summary {
        segments: "late_start 0>96000, drift 15000000>15000000, dropout 0>12000, "
          + "drift 11076000>11076000, host_gap 24000>0, drift 13656000>13656000, "
          + "after_host 244000>0",
        errors: zeros(4) + [-42_000] + zeros(8),
      },
    ]
  })
}
