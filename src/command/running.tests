// Runs the command on an episode, and reads what it prints.
import json
import server/scenarios { CommandResult, run_command }
import ../episode { Episode, Guest, Host }
import ../printed { Concern, GuestPlan, Plan }
import ./guests { ten_minute_host }

pub fn episode_json(guests: [Guest], host: Host = ten_minute_host) -> Text {
  json.encode(Episode { host, guests })
}

pub fn run_episode(guests: [Guest], args: Str = "", host: Host = ten_minute_host) -> CommandResult {
  run_command(args, input: episode_json(guests, host))
}

pub fn refused(message: Str) -> CommandResult {
  CommandResult { exit_code: 2, stderr: "driftplan: {message}\n" }
}

pub fn warning_for(name: Str, concern: Concern) -> Text {
  "driftplan: check the plan for \"{name}\": {advice(concern)}\n"
}

// The words are written out again here, so that the tests notice a change to them.
table advice(concern: Concern) -> Str {
  :poor_fit      => "too few of the matches are in step"
  :lasting_error => "listen where three matches in a row are missed, since it may be out of step"
  :unsure_end    => "listen to the ends, since the first or last two matches are off together"
  :long_jump     => "listen where it inserts or cuts over a second in the middle of the track"
  :odd_drift     => "the drift is over 200 ppm, so look for lost audio or a wrong sample rate"
  :in_speech     => "listen to the jumps that are placed halfway, since they may fall in speech"
}

pub fn guest_plans(output: CommandResult) -> List<GuestPlan> {
  json.decode<Plan>(output.stdout).guests
}

// A guest's plan. Each segment is written as its reason, the recorded samples that it takes and the
// samples that it gives.
pub data Summary { concern: Text = "", drift_ppm: F64 = 0.0, segments: Text, errors: List<Int> }

pub fn summaries(output: CommandResult) -> List<Summary> {
  guest_plans(output).map(guest => Summary {
    concern: guest.concern?.name else "",
    drift_ppm: guest.drift_ppm,
    segments: guest.segments
      .map(each => "{each.reason.name} {each.guest_samples}>{each.output_samples}")
      .join(", "),
    errors: guest.matches.map(each => each.error_samples),
  })
}

// Each guest's jumps, as the reason, the samples that it takes, the window and how it's placed.
pub fn jumps(output: CommandResult) -> List<Text> {
  guest_plans(output).map(
    guest => guest.segments
      .filter_map(each => {
        window = try each.window
        "{each.reason.name} {each.guest_start}..{each.guest_start + each.guest_samples} "
          + "in {window.start}..{window.end} {(try each.placed).name}"
      })
      .join(", ")
  )
}
