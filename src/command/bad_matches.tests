// Bad matches that mustn't change the plan.
import server/scenarios
import ../episode { Guest, Match }
import ../main { with_tool }
import ./guests { host_with, hour_guest, hour_guest_plan, hour_host, spaced, ten_minutes, zeros }
import ./running { Summary, guest_plans, jumps, run_episode, summaries, warning_for }

// Three copies of Ann's bad match aren't three misses, and two of each of Bob's confirm no jump.
test "a repeated match counts once, but is reported each time" with scenarios {
  with_tool(() => {
    ann = spaced([0, 0, 9600, 0, 0])
    bob = spaced(zeros(8) + [9600, 9600])
    output = run_episode([
      ten_minutes("ann", [2, 4, 3, 2, 1, 0, 2].map(at => ann[at])),
      ten_minutes("bob", bob + bob[8..]),
    ])

    expect output.exit_code == 1 and output.stderr == warning_for("bob", :unsure_end)
    segments = "drift 28800000>28800000"
    expect summaries(output) == [
      Summary { segments, errors: [-9600, 0, 0, -9600, 0, 0, -9600] },
      Summary { concern: "unsure_end", segments, errors: zeros(8) + List.filled(4, -9600) },
    ]
  })
}

// 480 samples were lost before the sixth match, and the third is 960 samples early.
test "one bad match among clusters leaves the plan as it is without it" with scenarios {
  with_tool(() => {
    seconds = [600, 610, 620, 1200, 1210, 1220, 1500, 1510]
    shifts = [0, 0, -960, 0, 0, 480, 480, 480]
    matches = List.filled_by(8, i => {
      Match { host: seconds[i] * 48_000 + 96_000 + shifts[i], guest: seconds[i] * 48_000 }
    })

    guest = Guest { name: "ann", sample_rate: 48_000, samples: 172_800_000, matches }
    output = run_episode([guest], host: host_with(172_944_000))
    expect jumps(output) == ["dropout 58320000..58320000 in 58080001..58560000 halfway"]
    expect output.exit_code == 0 and output.stderr == ""
    expect summaries(output) == [
      Summary {
        segments: "late_start 0>96000, drift 58320000>58320000, dropout 0>480, "
          + "drift 114480000>114480000, early_end 0>47520",
        errors: [0, 0, 960] + zeros(5),
      },
    ]
  })
}

// The host lacks the guest's audio from 100 s to 130 s. The `good` matches are exact.
fn with_host_gap(name: Str, good: Size, bad: [Match]) -> Guest {
  matches = List.filled_by(good, i => Match {
    host: (10 * i + 7) * 48_000,
    guest: (10 * i + if i < 10 { 5 } else { 35 }) * 48_000,
  })

  Guest { name, sample_rate: 48_000, samples: (10 * good + 30) * 48_000, matches: matches + bad }
}

// Ann's bad match has the offset from before the gap, and Bob's has the one from after it.
test "one bad match inside a host gap is skipped, and leaves the plan as it is" with scenarios {
  with_tool(() => {
    good = each(27, 357)
    guests = [
      with_host_gap("ann", good, [Match { host: 131 * 48_000, guest: 129 * 48_000 }]),
      with_host_gap("bob", good, [Match { host: 73 * 48_000, guest: 101 * 48_000 }]),
      with_host_gap("cat", good, []),
    ]

    output = run_episode(guests, host: host_with((10 * good + 2) * 48_000))
    expect jumps(output)
      == List<Text>.filled(3, "host_gap 4800000..6240000 in 4560001..6480000 halfway")
    expect output.exit_code == 1
    expect output.stderr == guests.map(guest => warning_for(guest.name, :long_jump)).join("")
    rest = (good - 10) * 480_000
    true_plan = Summary {
      concern: "long_jump",
      segments: "late_start 0>96000, drift 4800000>4800000, host_gap 1440000>0, "
        + "drift {rest}>{rest}",
      errors: zeros(good),
    }

    expect summaries(output) == [
      Summary { ..true_plan, errors: zeros(good) + [-1_392_000] },
      Summary { ..true_plan, errors: zeros(good) + [1_392_000] },
      true_plan,
    ]
    expect guest_plans(output)[..2].all(each => each.matches[good].status == :skipped)
  })
}

// Of 60 matches, `x` is half a second late and `y` is 0.3 s early. The rest are exact.
fn burst_shifts(pattern: Str) -> List<Int> {
  pattern.pad_end(60, '.').bytes.map(mark => match mark {
    'x' => 24_000
    'y' => -14_400
    else => 0
  })
}

test "bursts of bad matches that are close together get a warning, and no jump" with scenarios {
  with_tool(() => {
    ann = burst_shifts("....................xxyx..xxxxx..xxxxx")
    bob = burst_shifts("....xxxxxx..xxxx")
    output = run_episode([hour_guest("ann", ann), hour_guest("bob", bob)], host: hour_host)
    expect output.exit_code == 1 and output.stderr.contains("bob")
    expect summaries(output)
      == [hour_guest_plan(ann, "lasting_error"), hour_guest_plan(bob, "lasting_error")]
  })
}
