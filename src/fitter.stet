// Asks Python how a guest's recording lines up with the host's. fitter.py answers the port.
import ./episode { Match }

pub type Positive = Int where 1 <= it <= 1 << 56

// So many of the host's samples pass for so many of the guest's.
pub data Rate { host: Positive, guest: Positive }

// In the host's samples. The limit is as far as the fastest Rate takes the longest recording.
pub type Offset = i128 where -(1 << 112) <= it <= 1 << 112

// The guest's sample `g` belongs at the host's sample `offset + g * rate`, until the first jump.
// The jumps are in the order of the guest's recording.
pub data Fit { rate: Rate, offset: Offset, jumps: List<Jump> }

// Proposes a new offset from the guest's sample `at` on.
pub data Jump { at: Size, offset: Offset }

pub port Fitter {
  // `nominal` comes from the two sample rates, and `tolerance` is in the host's samples.
  fit(matches: [Match], nominal: Rate, tolerance: Positive) readonly -> Fit
    require matches.size > 0
}
