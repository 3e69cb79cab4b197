// These tests run the real main, and the real Python, on a simulated machine. Here are those of
// the input, the output and the tolerance. Each other subject has a file in command/.
import server/scenarios { CommandResult, run_command, start_command }
import ./command/guests {
  drifting_guest, drifting_host, host_with, late_guest, short_guest, short_host, spaced,
  ten_minutes, zeros,
}
import ./command/running {
  Summary, episode_json, guest_plans, jumps, refused, run_episode, summaries,
}
import ./episode { Guest, Host }
import ./helpers { drifting, matches_at }

// The file "in" has an episode that gets a plan with no concern.
pub fn with_tool(scene: fn()) {
  input = episode_json([short_guest(drifting([0, 0]))], short_host)
  scenarios.run(main, autostart: false, files: [("in", input)], scene)
}

const expected_plan = `{"sample_rate":48000,"samples":10006000,"tolerance_samples":240,"guests":[`
  + `{"name":"ann","drift_ppm":-99.99,"segments":[`
  + `{"action":"silence","reason":"late_start",`
  + `"guest_start":0,"guest_samples":0,"output_start":0,"output_samples":5000},`
  + `{"action":"resample","reason":"drift",`
  + `"guest_start":0,"guest_samples":10000000,"output_start":5000,"output_samples":10001000}],`
  + `"matches":[{"host":1005100,"guest":1000000,"error_samples":0,"status":"in_step"},`
  + `{"host":2005200,"guest":2000000,"error_samples":0,"status":"in_step"}]}]}`

test "a plan is written for a file or for standard input" with scenarios {
  with_tool(() => {
    expected = CommandResult { stdout: json.pretty(expected_plan) + "\n" }
    expect run_command("in") == expected
    expect run_episode([short_guest(drifting([0, 0]))], host: short_host) == expected
  })
}

test "an episode with no guests has an empty plan" with scenarios {
  with_tool(() => {
    empty = `{"sample_rate":48000,"samples":13100000,"tolerance_samples":240,"guests":[]}`
    expect run_episode([], host: drifting_host)
      == CommandResult { stdout: json.pretty(empty) + "\n" }
  })
}

test "null lists count as left out, and unknown fields are ignored" with scenarios {
  with_tool(() => {
    pairs = spaced(zeros(4) + List.filled(4, 12_000))
    guest = Guest { ..ten_minutes("ann", pairs), samples: 28_788_000 }
    input = episode_json([guest])
      .replace(`"splices":[]`, `"quiet":null,"splices":null,"microphone":"usb"`)
      .replace(`"guests"`, `"title":"Episode 12","guests"`)
    expect input.contains("microphone") and input.contains("title")

    output = run_command("", input)
    expect output.exit_code == 0 and output == run_episode([guest])
    expect jumps(output) == ["dropout 9000000..9000000 in 8000001..10000000 halfway"]
    segments = "drift 9000000>9000000, dropout 0>12000, drift 19788000>19788000"
    expect summaries(output) == [Summary { segments, errors: zeros(8) }]
  })
}

test "the tolerance is rounded up to whole samples" with scenarios {
  with_tool(() => {
    expect run_command("in --tolerance 20ms").stdout.contains(`"tolerance_samples": 960,`)
    expect run_command("in --tolerance 1us").stdout.contains(`"tolerance_samples": 1,`)
  })
}

// A millisecond is 44.1 samples here.
test "a match is in step up to the rounded tolerance" with scenarios {
  with_tool(() => {
    guest = ten_minutes("ann", spaced([0, 0, 45, 0, 0, 0, -46, 0, 0]), 44_100)
    host = Host { sample_rate: 44_100, samples: 26_460_000 }
    output = run_episode([guest], "--tolerance 1ms", host)
    expect output.exit_code == 0 and output.stdout.contains(`"tolerance_samples": 45,`)
    expect summaries(output)
      == [Summary { segments: "drift 26460000>26460000", errors: [0, 0, -45, 0, 0, 0, 46, 0, 0] }]
    expect guest_plans(output)[0].matches
      .all(each => each.status == if each.guest == 14_000_000 { :off } else { :in_step })
  })
}

test "the tolerance is counted at the host's sample rate, whatever a guest's is" with scenarios {
  with_tool(() => {
    guest = Guest { ..drifting_guest("ann", [0, 0, 0]), sample_rate: each(8000, 96_000) }
    output = run_episode([guest], host: drifting_host).stdout
    expect output.contains(`"sample_rate": 48000,`) and output.contains(`"tolerance_samples": 240,`)
  })
}

test "bad input is refused with 2, and no plan" with scenarios {
  with_tool(() => {
    expect run_command("x") == refused(`"x": no such file or folder`)
    expect run_episode([short_guest([])], host: short_host)
      == refused(`"guests[0].matches": must have at least one match`)
    fastest = episode_json([short_guest(drifting([0]))], short_host).replace("48000", "4294967295")
    expect run_command("--tolerance 10000h", input: fastest)
      == refused("--tolerance is too long to count in samples")
    zero = run_command("in --tolerance 0ms")
    expect zero.exit_code == 2 and zero.stderr.contains("must be more than zero")
  })
}

test "a repeated name, or a match just past the host's end, is refused by name" with scenarios {
  with_tool(() => {
    host = host_with(480_000)
    ann = Guest {
      name: "ann",
      sample_rate: 48_000,
      samples: 480_000,
      matches: matches_at([(0, 0)]),
    }

    expect run_episode([ann, ann], host: host)
      == refused(`"guests[1].name": another guest has this name`)
    matches = matches_at([(479_999, 479_999), (480_000, 479_999)])
    expect run_episode([Guest { ..ann, matches }], host: host)
      == refused(`"guests[0].matches[1].host": is past the end of the host's recording`)
  })
}

test "a bad entry in either list is refused by name" with scenarios {
  with_tool(() => {
    expect run_episode([late_guest("ann", 12_000, [(100, 200), (28_000_000, 28_320_001)])])
      == refused(`"guests[0].quiet[1].end": is past the end of the guest's recording`)
    expect run_episode([late_guest("ann", 12_000, splices: [12_000_000, 28_320_000])])
      == refused(`"guests[0].splices[1]": is past the end of the guest's recording`)
  })
}

test "lost output is reported with 3" with scenarios {
  with_tool(() => {
    process = start_command(each("in", "in --allow-unsure-ends"))
    process.close_output()
    expect process.wait_for_exit(1m) == 3
  })
}
