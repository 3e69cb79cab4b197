// driftplan [--tolerance TIME] [--allow-unsure-ends] [FILE]
//
// Reads an episode's matches as JSON, and writes a correction list for each guest as JSON.
import cli
import io
import json
import system
import ./episode
import ./fitter { Positive }
import ./plan
import ./printed { GuestPlan }
import ./review
import ./rules

// Plans the resampling and silences that keep podcast guests in step with their host.
data Options {
  file: cli.File?,             // the episode, as JSON (standard input if it's left out)
  tolerance: Tolerance = 5ms,  // how far off a good match may be
  allows_unsure_ends: Bool,    // let through a guest whose only concern is unsure_end
}

type Tolerance = Duration where it > 0ms, "must be more than zero"

Options is cli.Cli {
  file as "FILE", tolerance as "--tolerance TIME", allows_unsure_ends as "--allow-unsure-ends"
}

type Failure = bad_input(Text) | output_lost(Text)

// Rounds up, so that it's at least one sample.
fn in_samples(tolerance: Tolerance, sample_rate: episode.SampleRate) -> Positive? {
  claim if result is some(samples) { is_in_samples(samples, tolerance, sample_rate) }

  Positive.of(try tolerance.micros().mul_div(sample_rate, 1_000_000, :ceiling))
}

// Whether `samples` is the fewest that last as long as the tolerance.
spec fn is_in_samples(samples: Int, tolerance: Duration, sample_rate: Int) -> Bool {
  (samples - 1) * 1_000_000 < tolerance.micros() * sample_rate <= samples * 1_000_000
}

fn read_input(file: cli.File?) -> List<u8> {
  reader = if file is some(named) { io.reader(named.path()) } else { io.stdin() }
  reader.read_all()
}

// Returns the exit code for a plan that was written.
fn run(options: Options) -> u8 {
  // What's planned is the episode that was read, with the user's tolerance at the host's rate.
  claim before plan.for_episode(given, samples) {
    is_in_samples(samples, options.tolerance, given.host.sample_rate)
      and any episode.read(_) returned read { read == given }
  }

  // That plan is all that's printed, with or without `--allow-unsure-ends`, and the exit code is 1
  // just when some guest is due a warning.
  claim if succeeds {
    any plan.for_episode(given, _) returned made {
      io.printed() == (json.pretty(json.encode(made)) + "\n").bytes
        and result == due_exit_code(made.guests, given, options.allows_unsure_ends)
    }
  }

  // With any options, exit code 0 means no long jump, no odd drift, no jump in speech and no cut of
  // anything but quiet. Nor does any guest have a concern, other than an unsure end that's allowed.
  claim if succeeds and result == 0 {
    every plan.for_episode(given, _) returned made {
      every i, guest in given.guests {
        rules.is_safe_unheard(made.guests[i], guest, given.host)
          and (made.guests[i].concern is none
            or (options.allows_unsure_ends and made.guests[i].concern == :unsure_end))
      }
    }
  }

  // Nor are three matches in a row missed, unless one stretch is in step on both sides of them.
  claim if succeeds and result == 0 {
    every plan.for_episode(_, tolerance_given) returned made {
      made.guests.all(each => rules.flanks_its_misses(each, tolerance_given))
    }
  }

  input = read_input(options.file) catch e { fail Failure.bad_input("{e}") }
  recordings = episode.read(input) catch e { fail Failure.bad_input(e.message) }
  tolerance = in_samples(options.tolerance, recordings.host.sample_rate)
    else fail Failure.bad_input("--tolerance is too long to count in samples")

  planned = plan.for_episode(recordings, tolerance)
  io.write_stdout(json.pretty(json.encode(planned)) + "\n") catch e {
    fail Failure.output_lost("the output is incomplete: {e}")
  }

  warn_of_concerns(planned.guests, recordings, options.allows_unsure_ends)
}

spec fn due_exit_code(plans: [GuestPlan], given: episode.Episode, allows_unsure_ends: Bool) -> Int {
  is_held_up = any at in 0..plans.size { is_warned(plans, given, at, allows_unsure_ends) }
  if is_held_up { 1 } else { 0 }
}

spec fn is_warned(
  plans: [GuestPlan],
  given: episode.Episode,
  at: Int,
  allows_unsure_ends: Bool,
) -> Bool {
  0 <= at < min(plans.size, given.guests.size)
    and rules.due_warning(plans[at], given.guests[at], given.host, allows_unsure_ends) is not none
}

// Returns the exit code. `plans` has one for each of the given guests.
fn warn_of_concerns(plans: [GuestPlan], given: episode.Episode, allows_unsure_ends: Bool) -> u8 {
  proved require plans.size == given.guests.size
  claim result == due_exit_code(plans, given, allows_unsure_ends)
  claim report.calls.size
    == range_list(0, plans.size).count(at => is_warned(plans, given, at, allows_unsure_ends))

  var exit_code: u8 = 0
  for at, guest in plans {
    invariant report.calls.size
      == range_list(0, at).count(each => is_warned(plans, given, each, allows_unsure_ends))

    if review.warning(guest, given.guests[at], given.host, allows_unsure_ends) is some(concern) {
      exit_code = report(1, "check the plan for {json.quote(guest.name)}: {concern.message}")
    }
  }

  exit_code
}

fn report(exit_code: u8, message: Str) -> u8 {
  io.report(exit_code, "driftplan: {system.unquoted_line(message)}")
}

fn main() -> u8 {
  claim after cli.read<Options>(_, _, _, _, _) returned given { run(given) called }
  claim every run(_) returned exit_code { result == exit_code }

  options = cli.read<Options>("driftplan") catch e { return cli.report(e) }
  run(options) catch failure {
    match failure {
      :bad_input(message) => report(2, message)
      :output_lost(message) => report(3, message)
    }
  }
}
