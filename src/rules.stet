// The rules in NOTES.md, as they apply to the plan that's written. They use only its fields and
// the input, and none of the code that makes a plan, so that a slip there can't change them too.
import ./episode { Guest, Host }
import ./plan { Correction }

// Each segment starts where the one before it ends, in both the recording and the track. Together
// they cover the whole of each.
pub spec fn covers_everything(segments: [Correction], guest: Guest, host: Host) -> Bool {
  segments.sum(each => each.output_samples) == host.samples
    and segments.sum(each => each.guest_samples) == guest.samples
    and every i in 0..segments.size {
      segments[i].guest_start == (if i == 0 { 0 } else { guest_end(segments[i - 1]) })
        and segments[i].output_start == (if i == 0 { 0 } else { output_end(segments[i - 1]) })
    }
}

pub spec fn is_in_recorded_order(segments: [Correction]) -> Bool {
  every later in 0..segments.size {
    every earlier in 0..later { guest_end(segments[earlier]) <= segments[later].guest_start }
  }
}

// The action is what the lengths call for, so no audio is lost under another name.
pub spec fn has_true_action(each: Correction) -> Bool {
  match each.action {
    :resample => each.guest_samples > 0 and each.output_samples > 0
    :silence => each.guest_samples == 0 and each.output_samples > 0
    :skip => each.guest_samples > 0 and each.output_samples == 0
  }
}

// The reason suits the action, and the segment's place in the track.
pub spec fn has_true_reason(each: Correction, host: Host) -> Bool {
  is_at_start = each.output_start == 0
  is_at_end = output_end(each) == host.samples
  match each.reason {
    :drift => each.action == :resample
    :late_start => each.action == :silence and is_at_start and not is_at_end
    :dropout => each.action == :silence and not is_at_start and not is_at_end
    :early_end => each.action == :silence and is_at_end
    :before_host => each.action == :skip and is_at_start and not is_at_end
    :host_gap => each.action == :skip and not is_at_start and not is_at_end
    :after_host => each.action == :skip and is_at_end
  }
}

spec fn guest_end(each: Correction) -> Int { each.guest_start + each.guest_samples }

spec fn output_end(each: Correction) -> Int { each.output_start + each.output_samples }
