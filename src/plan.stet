// The correction list, in the shape that it's written in.
import json { Json }
import ./episode { Episode, Guest, Host }
import ./fitter { Fitter, Positive, Rate }
import ./layout
import ./segment { Action, Reason, Segment }
import ./track { Cursor }

pub data Plan {
  sample_rate: u32,
  samples: Size,
  tolerance_samples: Positive,
  guests: List<GuestPlan>,
}

pub data GuestPlan { name: Text, drift_ppm: F64, segments: List<Correction> }

pub data Correction {
  action: Action,
  reason: Reason,
  guest_start: Size,
  guest_samples: Size,
  output_start: Size,
  output_samples: Size,
}

pub Plan is Json

// `tolerance` is how far off a good match may be, in the host's samples.
pub fn for_episode(episode: Episode, tolerance: Positive) -> Plan {
  Plan {
    sample_rate: episode.host.sample_rate,
    samples: episode.host.samples,
    tolerance_samples: tolerance,
    guests: episode.guests.map(guest => for_guest(guest, episode.host, tolerance)),
  }
}

fn for_guest(guest: Guest, host: Host, tolerance: Positive) -> GuestPlan {
  nominal = Rate { host: host.sample_rate, guest: guest.sample_rate }
  fit = Fitter.fit(guest.matches, nominal, tolerance)
  track = layout.lay_out(fit, Cursor { guest: guest.samples, output: host.samples })
  GuestPlan {
    name: guest.name,
    drift_ppm: drift_ppm(fit.rate, nominal),
    segments: track.segments.map(segment => correction(segment)),
  }
}

// How much faster the guest's clock ran than the host's, to three places. It's only for people to
// read: no length comes from it.
fn drift_ppm(fitted: Rate, nominal: Rate) -> F64 {
  speed = F64(fitted.guest) / F64(fitted.host) * F64(nominal.host) / F64(nominal.guest)
  ppm = ((speed - 1.0) * 1e9).round() / 1e3
  if ppm == 0.0 { 0.0 } else { ppm }  // Never write -0.
}

fn correction(segment: Segment) -> Correction {
  Correction {
    action: segment.reason.action,
    reason: segment.reason,
    guest_start: segment.guest.start,
    guest_samples: segment.guest.size(),
    output_start: segment.output.start,
    output_samples: segment.output.size(),
  }
}
