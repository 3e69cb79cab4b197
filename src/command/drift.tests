// The offset and the drift that a few matches give.
import server/scenarios
import ../episode { Guest }
import ../helpers { matches_at }
import ../main { with_tool }
import ./guests { host_with, hour_host, ten_minutes, zeros }
import ./running { Summary, run_episode, summaries, warning_for }

test "one match gives an offset, and audio from outside the host's recording is skipped"
    with scenarios {
  with_tool(() => {
    matches = matches_at([(48_000, 88_200)])
    guest = Guest { name: "ann", sample_rate: 44_100, samples: 529_200, matches }
    output = run_episode([guest], host: host_with(480_000))
    expect output.exit_code == 0 and output.stderr == ""
    segments = "before_host 44100>0, drift 441000>480000, after_host 44100>0"
    expect summaries(output) == [Summary { segments, errors: [0] }]
  })
}

// This is one of the limits in README.md. The matches are 10 s apart, and the second is 1 ms off.
test "two matches that are close together set the drift for an hour, with no warning"
    with scenarios {
  with_tool(() => {
    matches = matches_at([(576_000, 480_000), (1_056_048, 960_000)])
    guest = Guest { name: "ann", sample_rate: 48_000, samples: 172_800_000, matches }
    output = run_episode([guest], host: hour_host)
    expect output.exit_code == 0 and output.stderr == ""
    segments = "late_start 0>95952, drift 172782770>172800048, after_host 17230>0"
    expect summaries(output) == [Summary { drift_ppm: -99.99, segments, errors: zeros(2) }]
  })
}

// The recording is really at 44,100 Hz.
test "three matches overrule a wrong sample rate, with a warning" with scenarios {
  with_tool(() => {
    guest = ten_minutes("ann", [
      (4_800_000, 4_410_000),
      (14_400_000, 13_230_000),
      (24_000_000, 22_050_000),
    ])
    output = run_episode([Guest { ..guest, samples: 26_460_000 }])
    expect output.exit_code == 1 and output.stderr == warning_for("ann", :odd_drift)
    expect summaries(output) == [
      Summary {
        concern: "odd_drift",
        drift_ppm: -81_250.0,
        segments: "drift 26460000>28800000",
        errors: zeros(3),
      },
    ]
  })
}
