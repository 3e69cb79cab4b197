// These tests run the real main, and the real Python, on a simulated machine. Here are those of
// the input, the output and the tolerance. Each other subject has a file in command/.
import server/scenarios { CommandResult, run_command, start_command }
import ./command/guests { drifting_guest, drifting_host, late_guest, short_guest, short_host }
import ./command/running { episode_json, refused, run_episode }
import ./episode { Guest }
import ./helpers { drifting }

// The file "in" has an episode that gets a plan with no concern.
pub fn with_tool(scene: fn()) {
  input = episode_json([short_guest(drifting([0, 0]))], short_host)
  scenarios.run(main, autostart: false, files: [("in", input)], scene)
}

const expected_plan = `{"sample_rate":48000,"samples":10006000,"tolerance_samples":240,"guests":[`
  + `{"name":"ann","drift_ppm":-99.99,"segments":[`
  + `{"action":"silence","reason":"late_start",`
  + `"guest_start":0,"guest_samples":0,"output_start":0,"output_samples":5000},`
  + `{"action":"resample","reason":"drift",`
  + `"guest_start":0,"guest_samples":10000000,"output_start":5000,"output_samples":10001000}],`
  + `"matches":[{"host":1005100,"guest":1000000,"error_samples":0,"status":"in_step"},`
  + `{"host":2005200,"guest":2000000,"error_samples":0,"status":"in_step"}]}]}`

test "a plan is written for a file or for standard input" with scenarios {
  with_tool(() => {
    expected = CommandResult { stdout: json.pretty(expected_plan) + "\n" }
    expect run_command("in") == expected
    expect run_episode([short_guest(drifting([0, 0]))], host: short_host) == expected
  })
}

test "an episode with no guests has an empty plan" with scenarios {
  with_tool(() => {
    empty = `{"sample_rate":48000,"samples":13100000,"tolerance_samples":240,"guests":[]}`
    expect run_episode([], host: drifting_host)
      == CommandResult { stdout: json.pretty(empty) + "\n" }
  })
}

test "the tolerance is rounded up to whole samples" with scenarios {
  with_tool(() => {
    expect run_command("in --tolerance 20ms").stdout.contains(`"tolerance_samples": 960,`)
    expect run_command("in --tolerance 1us").stdout.contains(`"tolerance_samples": 1,`)
  })
}

test "the tolerance is counted at the host's sample rate, whatever a guest's is" with scenarios {
  with_tool(() => {
    guest = Guest { ..drifting_guest("ann", [0, 0, 0]), sample_rate: each(8000, 96_000) }
    output = run_episode([guest], host: drifting_host).stdout
    expect output.contains(`"sample_rate": 48000,`) and output.contains(`"tolerance_samples": 240,`)
  })
}

test "bad input is refused with 2, and no plan" with scenarios {
  with_tool(() => {
    expect run_command("x") == refused(`"x": no such file or folder`)
    expect run_episode([short_guest([])], host: short_host)
      == refused(`"guests[0].matches": must have at least one match`)
    fastest = episode_json([short_guest(drifting([0]))], short_host).replace("48000", "4294967295")
    expect run_command("--tolerance 10000h", input: fastest)
      == refused("--tolerance is too long to count in samples")
    zero = run_command("in --tolerance 0ms")
    expect zero.exit_code == 2 and zero.stderr.contains("must be more than zero")
  })
}

test "a bad entry in either list is refused by name" with scenarios {
  with_tool(() => {
    expect run_episode([late_guest("ann", 12_000, [(100, 200), (28_000_000, 28_320_001)])])
      == refused(`"guests[0].quiet[1].end": is past the end of the guest's recording`)
    expect run_episode([late_guest("ann", 12_000, splices: [12_000_000, 28_320_000])])
      == refused(`"guests[0].splices[1]": is past the end of the guest's recording`)
  })
}

test "lost output is reported with 3" with scenarios {
  with_tool(() => {
    process = start_command(each("in", "in --allow-unsure-ends"))
    process.close_output()
    expect process.wait_for_exit(1m) == 3
  })
}
