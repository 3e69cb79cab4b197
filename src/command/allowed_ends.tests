// What `--allow-unsure-ends` lets through, and what it doesn't.
import server/scenarios { CommandResult, run_command }
import ../episode { Guest, Match }
import ../helpers { quiet_spans }
import ../main { with_tool }
import ./guests {
  guest_at_44100, hour_guest, hour_guest_plan, hour_host, late_guest, spaced, ten_minutes,
  with_drift, zeros,
}
import ./running { Summary, episode_json, jumps, refused, run_episode, summaries, warning_for }

// Runs the command with `--allow-unsure-ends`, and checks that it prints the same plan without.
fn run_allowing_ends(guests: [Guest]) -> CommandResult {
  output = run_episode(guests, "--allow-unsure-ends")
  expect output.stdout == run_episode(guests).stdout
  output
}

// The last two of this guest's ten matches are off together.
fn with_unsure_end(name: Str) -> Guest { ten_minutes(name, spaced(zeros(8) + [9600, 9600])) }

fn unsure_end_plan() -> Summary {
  Summary {
    concern: "unsure_end",
    segments: "drift 28800000>28800000",
    errors: zeros(8) + [-9600, -9600],
  }
}

// Adds two matches after the guest's last, which the host has later by 9,600 samples.
fn append_unsure_end(guest: Guest, step: (Size, Size) = (2_400_000, 2_205_000)) -> Guest {
  last = guest.matches[guest.matches.size - 1]
  more = spaced([9600, 9600], step)
    .map(pair => Match { host: last.host + pair.0, guest: last.guest + pair.1 })
  Guest { ..guest, matches: guest.matches + more }
}

test "an unsure end is let through only with the option, and stays in the plan" with scenarios {
  with_tool(() => {
    allowed = run_allowing_ends([with_unsure_end("ann")])
    expect allowed.exit_code == 0 and allowed.stderr == ""
    expect summaries(allowed) == [unsure_end_plan()]

    held = run_episode([with_unsure_end("ann")])
    expect held.exit_code == 1
    expect held.stderr == warning_for("ann", :unsure_end)
  })
}

test "the option covers every guest, and both ends" with scenarios {
  with_tool(() => {
    output = run_allowing_ends([
      ten_minutes("ann", spaced([20_000_000, 20_000_000] + zeros(8))),
      ten_minutes("bob", spaced(zeros(4))),
      with_unsure_end("cat"),
      ten_minutes(
        "dan",
        spaced([20_000_000, 20_000_000] + zeros(12) + [-4800, -4800], (1_000_000, 1_000_000)),
      ),
    ])

    expect output.exit_code == 0 and output.stderr == ""
    segments = "drift 28800000>28800000"
    expect summaries(output) == [
      Summary { concern: "unsure_end", segments, errors: [-20_000_000, -20_000_000] + zeros(8) },
      Summary { segments, errors: zeros(4) },
      unsure_end_plan(),
      Summary {
        concern: "unsure_end",
        segments,
        errors: [-20_000_000, -20_000_000] + zeros(12) + [4800, 4800],
      },
    ]
  })
}

test "an unsure end is let through beside a jump in a quiet span" with scenarios {
  with_tool(() => {
    pairs = spaced(zeros(4) + List.filled(4, 12_000) + [21_600, 21_600])
    output = run_allowing_ends([
      Guest { ..ten_minutes("ann", pairs), quiet: quiet_spans([(8_500_000, 8_600_000)]) },
    ])
    expect output.exit_code == 0 and output.stderr == ""
    expect jumps(output) == ["dropout 8600000..8600000 in 8000001..10000000 quiet"]
    expect summaries(output) == [
      Summary {
        ..unsure_end_plan(),
        segments: "drift 8600000>8600000, dropout 0>12000, drift 20188000>20188000, after_host 12000>0",
      },
    ]
  })
}

test "another guest's concern still holds the episode up, before or after an unsure end"
    with scenarios {
  with_tool(() => {
    guests = [with_unsure_end("ann"), ten_minutes("bob", spaced(zeros(4) + List.filled(4, 96_000)))]
    output = run_allowing_ends(guests)
    expect output.exit_code == 1 and output.stderr == warning_for("bob", :long_jump)
    expect summaries(output) == [
      unsure_end_plan(),
      Summary {
        concern: "long_jump",
        segments: "drift 9000000>9000000, dropout 0>96000, drift 19704000>19704000, after_host 96000>0",
        errors: zeros(8),
      },
    ]

    swapped = run_allowing_ends(guests.reversed())
    expect swapped.exit_code == 1 and swapped.stderr == output.stderr
  })
}

// Ann's and Bob's last two matches are off together too.
test "the option changes nothing for the other five concerns" with scenarios {
  with_tool(() => {
    (guest, concern) = each(
      (ten_minutes("ann", spaced(zeros(5) + [9600, 9600])), "poor_fit"),
      (
        ten_minutes(
          "bob",
          spaced(
            zeros(9) + [-9600, -9600, -9600] + zeros(9) + [9600, 9600],
            (1_000_000, 1_000_000),
          ),
        ),
        "lasting_error",
      ),
      (guest_at_44100("cat", dropout: 48_001), "long_jump"),
      (with_drift("dan", 2001), "odd_drift"),
      (late_guest("eve", 12_000, []), "in_speech"),
    )

    output = run_episode([guest], "--allow-unsure-ends")
    expect output == run_episode([guest])
    expect output.exit_code == 1 and output.stderr.contains(guest.name)
    expect summaries(output)[0].concern == concern
  })
}

test "three missed matches at an end aren't an unsure end that can be allowed" with scenarios {
  with_tool(() => {
    shifts = zeros(12) + [48_000, 96_000, 96_000]
    output = run_episode([hour_guest("ann", shifts)], "--allow-unsure-ends", host: hour_host)
    expect output.exit_code == 1 and output.stderr.contains("ann")
    expect summaries(output) == [hour_guest_plan(shifts, "lasting_error")]
  })
}

test "an unsure end doesn't let through a long jump that it hides" with scenarios {
  with_tool(() => {
    output = run_allowing_ends([
      append_unsure_end(guest_at_44100("ann", dropout: 48_000)),
      append_unsure_end(guest_at_44100("bob", dropout: 48_001)),
      append_unsure_end(guest_at_44100("cat", host_gap: 44_100)),
      append_unsure_end(guest_at_44100("dan", host_gap: 44_101)),
    ])

    expect summaries(output).all(each => each.concern == "unsure_end")
    expect output.exit_code == 1
    expect output.stderr
      == warning_for("bob", :long_jump)
        + warning_for("cat", :in_speech)
        + warning_for("dan", :long_jump)
  })
}

test "an unsure end doesn't let through an odd drift that it hides" with scenarios {
  with_tool(() => {
    step: (Size, Size) = (2_000_000, each(2_000_400, 2_000_401, 1_999_600, 1_999_599))
    output = run_allowing_ends([ten_minutes("ann", spaced(zeros(8) + [9600, 9600], step))])
    expect summaries(output)[0].concern == "unsure_end"
    if step.1 is 2_000_400 | 1_999_600 {
      expect output.exit_code == 0 and output.stderr == ""
    } else {
      expect output.exit_code == 1
      expect output.stderr == warning_for("ann", :odd_drift)
    }
  })
}

test "an unsure end doesn't let through a jump in speech that it hides" with scenarios {
  with_tool(() => {
    output = run_allowing_ends([
      Guest { ..append_unsure_end(guest_at_44100("ann", dropout: 4800)), quiet: [] },
      Guest {
        ..append_unsure_end(guest_at_44100("bob", dropout: 4800)),
        quiet: [],
        splices: [7_000_000],
      },
      append_unsure_end(guest_at_44100("cat", host_gap: 4410)),
      Guest {
        ..append_unsure_end(guest_at_44100("dan", host_gap: 4410)),
        quiet: quiet_spans([(0, 9)]),
      },
    ])

    expect summaries(output).all(each => each.concern == "unsure_end")
    expect output.exit_code == 1
    expect output.stderr
      == ["ann", "cat", "dan"].map(name => warning_for(name, :in_speech)).join("")
  })
}

test "an unsure end doesn't let through a cut that it hides, even with no quiet list"
    with scenarios {
  with_tool(() => {
    guest = hour_guest("ann", zeros(6) + List.filled(7, -12_000) + [9600, 9600])
    output = run_episode([guest], "--allow-unsure-ends", host: hour_host)
    expect output.exit_code == 1 and output.stderr == warning_for("ann", :in_speech)
    expect jumps(output) == ["host_gap 69114000..69126000 in 63360001..74880000 halfway"]
    expect summaries(output) == [
      Summary {
        concern: "unsure_end",
        segments: "late_start 0>96000, drift 69114000>69114000, host_gap 12000>0, "
          + "drift 103674000>103674000, early_end 0>12000",
        errors: zeros(13) + [-21_600, -21_600],
      },
    ]
  })
}

test "the option may come before or after the file and the tolerance" with scenarios {
  with_tool(() => {
    scenarios.write_file("show.json", episode_json([with_unsure_end("ann")]))
    output = run_command(
      each(
        "--allow-unsure-ends show.json --tolerance 10ms",
        "show.json --allow-unsure-ends --tolerance 10ms",
        "--tolerance 10ms show.json --allow-unsure-ends",
      )
    )

    expect output == CommandResult { stdout: run_command("show.json --tolerance 10ms").stdout }
    expect output.stdout.contains(`"tolerance_samples": 480,`)
    expect summaries(output) == [unsure_end_plan()]
  })
}

test "the option is in the help, takes no value and doesn't excuse bad input" with scenarios {
  with_tool(() => {
    expect run_command("--help").stdout.contains("--allow-unsure-ends")
    expect run_command("in --allow-unsure-ends=yes").exit_code == 2
    expect run_allowing_ends([Guest { ..with_unsure_end("ann"), splices: [28_800_000] }])
      == refused(`"guests[0].splices[0]": is past the end of the guest's recording`)
  })
}
