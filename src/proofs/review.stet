// Why the review gives the concern and the warning that the rules call for.
part of review

// An unsure end that's allowed gets through just when the plan is safe to apply unheard.
pub proof fn only_safe_ends_pass(plan: GuestPlan, guest: Guest, host: Host, tolerance: Positive) {
  require rules.is_plan_for(plan, guest, host, tolerance) and plan.concern == :unsure_end
  claim (rules.due_warning(plan, guest, host, true) is none)
    == rules.is_safe_unheard(plan, guest, host)

  // So a jump that doesn't end with the track is in the middle of it.
  prove every i, each in plan.segments {
    each.output_start + each.output_samples <= host.samples
  } by {
    ends_inside_track(plan.segments, i, guest, host)
  }
}

proof fn ends_inside_track(segments: [Correction], at: Int, guest: Guest, host: Host) {
  require rules.covers_everything(segments, guest, host) and 0 <= at < segments.size
  claim segments[at].output_start + segments[at].output_samples
    == segments[..at + 1].sum(each => each.output_samples)
  claim segments[at].output_start + segments[at].output_samples <= host.samples

  if at > 0 { ends_inside_track(segments, at - 1, guest, host) }
}

spec fn is_in_order(results: [MatchResult]) -> Bool {
  every later in 0..results.size {
    every earlier in 0..later { rules.precedes(results[earlier], results[later]) }
  }
}

// The rules on missed matches go by which matches are listed, and not by their order in the list.
proof fn misses_ignore_order(
  a: [MatchResult],
  b: [MatchResult],
  segments: [Correction],
  rate: Rate,
  tolerance: Size,
) {
  require every each in a { b.has(each) }
  require every each in b { a.has(each) }
  claim rules.has_agreeing_misses(a, rate, tolerance)
    == rules.has_agreeing_misses(b, rate, tolerance)
  claim rules.has_unflanked_misses(a, segments) == rules.has_unflanked_misses(b, segments)
  claim rules.has_unsure_end(a, rate, tolerance) == rules.has_unsure_end(b, rate, tolerance)

  prove rules.has_unsure_end(a, rate, tolerance) == rules.has_unsure_end(b, rate, tolerance) by {
    prove every first in a {
      every next in a {
        rules.are_missed_neighbors(first, next, a, rate, tolerance)
          == rules.are_missed_neighbors(first, next, b, rate, tolerance)
      }
    }
  }

  prove every first in a {
    every last in a {
      rules.are_several_misses(first, last, a) == rules.are_several_misses(first, last, b)
    }
  }

  prove every first in a {
    every last in a {
      rules.is_flanked(first, last, a, segments) == rules.is_flanked(first, last, b, segments)
    }
  }
}
