// driftplan [--tolerance TIME] [FILE]
//
// Reads an episode's matches as JSON, and writes a correction list for each guest as JSON.
import cli
import io
import json
import system
import ./episode
import ./fitter { Positive }
import ./plan

// Plans the resampling and silences that keep podcast guests in step with their host.
data Options {
  file: cli.File?,             // the episode, as JSON (standard input if it's left out)
  tolerance: Tolerance = 5ms,  // how far off a good match may be
}

type Tolerance = Duration where it > 0ms, "must be more than zero"

Options is cli.Cli { file as "FILE", tolerance as "--tolerance TIME" }

type Failure = bad_input(Text) | output_lost(Text)

// Rounds up, so that it's at least one sample.
fn in_samples(tolerance: Tolerance, sample_rate: episode.SampleRate) -> Positive? {
  Positive.of(try tolerance.micros().mul_div(sample_rate, 1_000_000, :ceiling))
}

fn read_input(file: cli.File?) -> List<u8> {
  reader = if file is some(named) { io.reader(named.path()) } else { io.stdin() }
  reader.read_all()
}

// Returns the exit code for a plan that was written.
fn run(options: Options) -> u8 {
  input = read_input(options.file) catch e { fail Failure.bad_input("{e}") }
  recordings = episode.read(input) catch e { fail Failure.bad_input(e.message) }
  tolerance = in_samples(options.tolerance, recordings.host.sample_rate)
    else fail Failure.bad_input("--tolerance is too long to count in samples")

  planned = plan.for_episode(recordings, tolerance)
  io.write_stdout(json.pretty(json.encode(planned)) + "\n") catch e {
    fail Failure.output_lost("the output is incomplete: {e}")
  }

  var exit_code: u8 = 0
  for guest in planned.guests {
    if guest.concern is some(concern) {
      exit_code = report(1, "check the plan for {json.quote(guest.name)}: {concern.message}")
    }
  }

  exit_code
}

fn report(exit_code: u8, message: Str) -> u8 {
  io.report(exit_code, "driftplan: {system.unquoted_line(message)}")
}

fn main() -> u8 {
  options = cli.read<Options>("driftplan") catch e { return cli.report(e) }
  run(options) catch failure {
    match failure {
      :bad_input(message) => report(2, message)
      :output_lost(message) => report(3, message)
    }
  }
}
