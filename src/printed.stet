// The correction list, in the shape that it's printed in.
import json { Json }
import ./fitter { Positive }
import ./segment { Action, Reason, Span }

pub data Plan {
  sample_rate: u32,
  samples: Size,
  tolerance_samples: Positive,
  guests: List<GuestPlan>,
}

pub Plan is Json

pub data GuestPlan {
  name: Text,
  drift_ppm: F64,
  concern: Concern?,
  segments: List<Correction>,
  matches: List<MatchResult>,
}

pub data Correction {
  action: Action,
  reason: Reason,
  guest_start: Size,
  guest_samples: Size,
  output_start: Size,
  output_samples: Size,

  // Only a jump has these.
  window: Span? = none,
  placed: Placed? = none,
}

pub type Placed = splice | quiet | halfway

pub data MatchResult { host: Size, guest: Size, error_samples: Int, status: Status }

pub type Status =
  | in_step  // within the tolerance
  | off      // beyond it
  | skipped  // in audio that the plan leaves out

pub table Concern | message: Str {
  poor_fit        | "too few of the matches are in step"
  lasting_error   | "listen where three matches in a row are missed, since it may be out of step"
  unsure_end      | "listen to the ends, since the first or last two matches are off together"
  long_jump       | "listen where it inserts or cuts over a second in the middle of the track"
  odd_drift       | "the drift is over 200 ppm, so look for lost audio or a wrong sample rate"
  in_speech       | "listen to the jumps that are placed halfway, since they may fall in speech"
}
