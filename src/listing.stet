// Lists a track's segments, and what it leaves of each match, in the shape that's printed.
part proofs/listing

import ./episode { Match }
import ./evidence { is_in_step }
import ./hints { Hints }
import ./printed { Correction, GuestPlan, MatchResult, Placed, Status }
import ./rules
import ./segment { Segment, Span }
import ./track { Track }

pub fn corrections(track: Track, windows: [Span?], hints: Hints) -> List<Correction> {
  proved require windows.size == track.segments.size
  claim result.size == track.segments.size
  claim every i, segment in track.segments {
    writes(result[i], segment)
      and result[i].window == windows[i]
      and is_placed(result[i], segment, hints)
  }

  List.filled_by(windows.size, i => {
    segment = track.segments[i]
    placed: Placed? = if segment.is_jump() { hints.placed(segment) } else { none }
    Correction { ..correction(segment), window: windows[i], placed }
  })
}

fn correction(segment: Segment) -> Correction {
  Correction {
    action: segment.reason.action,
    reason: segment.reason,
    guest_start: segment.guest.start,
    guest_samples: segment.guest.size(),
    output_start: segment.output.start,
    output_samples: segment.output.size(),
  }
}

pub fn match_results(track: Track, matches: [Match]) -> List<MatchResult> {
  claim result.size == matches.size and rules.has_equal_repeats(result)
  claim every i, pair in matches { reports(result[i], pair, track) }
  claim every reported in result { is_left_by(reported, track) }

  matches.map(pair => match_result(track, pair))
}

fn match_result(track: Track, pair: Match) -> MatchResult {
  claim reports(result, pair, track) and is_left_by(result, track)

  segment = track.segment_at(pair.guest)
  error = Int(segment.error_at(pair))
  status: Status = if segment.reason.action == :skip {
    :skipped
  } else if error.abs() <= track.evidence.tolerance {
    :in_step
  } else {
    :off
  }

  MatchResult { host: pair.host, guest: pair.guest, error_samples: error, status }
}
