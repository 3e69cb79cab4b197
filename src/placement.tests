// Compares plans with a slow model, which tries every place for every jump. The recordings are tiny
// and the tolerance is a few samples, so that rounding often matters.
import random
import ./episode { Guest, Host, Match, QuietSpan }
import ./fitter { Fit, Jump, Positive, Rate }
import ./plan
import ./printed { Correction, GuestPlan, Placed }

data World { fit: Fit, guest: Guest, host: Host, tolerance: Positive }

fn World.planned(self, guest: Guest) -> GuestPlan { plan.for_fit(@fit, guest, @host, @tolerance) }

fn rounded(numerator: Int, denominator: Int) -> Int {
  (2 * numerator + denominator).floor_div(2 * denominator)
}

// Up to four jumps, some of which have too few matches to stand.
fn made_up(edit rng: random.Rng) -> World {
  rates: List<(Positive, Positive)> = [(1, 1), (160, 147), (101, 100), (99, 200), (20, 7), (1, 5)]
  (host, guest) = rates[rng.below(rates.size)]
  tolerance = rng.between(1, 3)
  first_offset = rng.between(-20, 60)
  samples = 150 * rng.between(2, 5)

  var offset = first_offset, jumps = List<Jump>(), matches = List<Match>()
  for from in 0..samples by 150 {
    if from > 0 {
      reach = if rng.below(3) == 0 { tolerance + 2 } else { 15 }
      offset += rng.between(-reach, reach)
      jumps.push(Jump { at: from + rng.between(-20, 20), offset })
    }

    for _ in 0..rng.between(2, 9) {
      at = from + rng.between(40, 110)
      error = if rng.below(8) == 0 {
        rng.between(-15, 15)
      } else {
        rng.between(-tolerance, tolerance)
      }

      matches.push(Match { guest: at, host: max(offset + rounded(at * host, guest) + error, 0) })
    }
  }

  quiet: List<QuietSpan> = List.filled_by(rng.below(25), _ => {
    start = rng.below(samples)
    Span { start, end: min(start + rng.between(1, 20), samples) }
  })

  splices: List<Size> = List.filled_by(rng.below(6), _ => rng.below(samples))
  length = max(offset + rounded(samples * host, guest) + rng.between(-8, 8), 0)
  World {
    fit: Fit { rate: Rate { host, guest }, offset: first_offset, jumps },
    guest: Guest { name: "ann", sample_rate: 8000, samples, matches, quiet, splices },
    host: Host { sample_rate: 8000, samples: length },
    tolerance,
  }
}

fn guest_end(each: Correction) -> Size { each.guest_start + each.guest_samples }

fn output_end(each: Correction) -> Size { each.output_start + each.output_samples }

fn takes(each: Correction, guest: Int) -> Bool { each.guest_start <= guest < guest_end(each) }

fn window_of(halfway: GuestPlan, index: Size) -> Span {
  in_step = halfway.matches.filter(each => each.status == :in_step).map(each => each.guest)
  (before, after) = (halfway.segments[index - 1], halfway.segments[index + 1])
  Span {
    start: (in_step.filter(at => takes(before, at)).max() else before.guest_start) + 1,
    end: in_step.filter(at => takes(after, at)).min() else panic("the jump is confirmed"),
  }
}

fn World.placed(self, jump: Correction) -> Placed {
  if jump.reason == :dropout and @guest.splices.has(jump.guest_start) { return :splice }
  spans = @guest.quiet else []
  if not spans.any(span => span.start <= jump.guest_start <= span.end) { return :halfway }
  for sample in jump.guest_start..guest_end(jump) {
    if not spans.any(span => span.start <= sample < span.end) { return :halfway }
  }

  :quiet
}

// The jump as it would be if it started at `start`.
fn World.jump_at(self, halfway: Correction, start: Size) -> Correction {
  Rate { host, guest } = @fit.rate
  output_start =
    halfway.output_start + rounded(start * host, guest) - rounded(halfway.guest_start * host, guest)
  jump = Correction { ..halfway, guest_start: start, output_start }
  if jump.reason == :dropout { return jump }
  proposed = @fit.jumps.first_where(each => each.at == halfway.guest_start) else panic("it was")
  resumes = rounded((output_start - Int(proposed.offset)) * guest, host)
  Correction { ..jump, guest_samples: max(resumes - start, 0) }
}

fn World.best_place(self, halfway: Correction, window: Span) -> Correction {
  places = List
    .filled_by(window.size() + 1, i => @jump_at(halfway, window.start + i))
    .filter(jump => guest_end(jump) <= window.end)
    .sorted_by(jump => (jump.guest_start - halfway.guest_start).abs())
  places.first_where(jump => @placed(jump) == :splice)
    else places.first_where(jump => @placed(jump) == :quiet)
    else halfway
}

// The match's error, if the audio plays from the start of `origin` at the speed of `stretch`.
fn error_of(pair: Match, origin: Correction, stretch: Correction) -> Int {
  played = (pair.guest - origin.guest_start) * stretch.output_samples
  origin.output_start + rounded(played, stretch.guest_samples) - pair.host
}

fn World.is_in_step(self, pair: Match, stretch: Correction) -> Bool {
  stretch.reason == :drift
    and takes(stretch, pair.guest)
    and error_of(pair, stretch, stretch).abs() <= @tolerance
}

// Makes the stretches meet the jumps again. It's none if that would break a rule.
fn World.joined(self, halfway: GuestPlan, moved: [Correction]) -> List<Correction>? {
  var segments = copy moved
  for i, each in moved {
    if each.reason != :drift { continue }
    (guest, output) = if i == 0 {
      (0, 0)
    } else {
      (guest_end(moved[i - 1]), output_end(moved[i - 1]))
    }

    guest_samples = (moved.get(i + 1)?.guest_start else guest_end(each)) - guest
    output_samples = (moved.get(i + 1)?.output_start else output_end(each)) - output
    if guest_samples <= 0 or output_samples <= 0 { return none }
    segments[i] = Correction {
      ..each,
      guest_start: guest,
      guest_samples,
      output_start: output,
      output_samples,
    }
  }

  for i, jump in segments {
    if jump.reason is not :dropout | :host_gap { continue }
    next = segments[i + 1]
    witnesses = @guest.matches.filter(
      pair => @is_in_step(pair, next) and error_of(pair, jump, next).abs() > @tolerance
    )
    if Set.of(witnesses.map(pair => pair.guest)).size < 3 { return none }
    if jump.guest_samples + jump.output_samples == 0 { return none }
  }

  for i, pair in @guest.matches {
    was_in_step = halfway.matches[i].status == :in_step
    if was_in_step and not segments.any(each => @is_in_step(pair, each)) { return none }
  }

  segments
}

// Returns the segments, and how many jumps rounding kept halfway.
fn World.modeled(self, halfway: GuestPlan) -> (List<Correction>, Size) {
  // Every set of jumps that could be left halfway, with the earlier ones moved first.
  var attempts: List<(List<Correction>, Size)> = [([], 0)]
  for index, segment in halfway.segments {
    var places: List<Correction> = [segment]
    if segment.reason is :dropout | :host_gap {
      window = window_of(halfway, index)
      places = [@best_place(segment, window), segment].map(jump => Correction {
        ..jump,
        window,
        placed: @placed(jump),
      })

      places.dedup()
    }

    attempts = attempts.flat_map(((done, left)) => {
      List.filled_by(places.size, i => (done + [places[i]], Size(left + i)))
    })
  }

  attempts
      .filter_map(((moved, left)) => (try @joined(halfway, moved), left))
      .min_by(((_, left)) => left)
    else panic("they can all stay halfway")
}

// Returns how many jumps rounding kept halfway.
fn compare_with_model(world: World) -> Size {
  halfway = world.planned(Guest { ..world.guest, quiet: none, splices: [] })
  moved = world.planned(world.guest)
  (segments, left_halfway) = world.modeled(halfway)
  expect moved.segments == segments and moved.drift_ppm == halfway.drift_ppm
  expect halfway.segments.map(each => each.window) == segments.map(each => each.window)

  in_speech = segments.any(each => each.placed == :halfway)
  if moved.concern is none | some(:in_speech) { expect (moved.concern is not none) == in_speech }
  left_halfway
}

test "jumps go where the model puts them" (seed: u64) {
  var rng = random.new(seed)
  _ = compare_with_model(made_up(edit rng))
}

test "so they do where rounding keeps some halfway" {
  var rng = random.new(1), rounded_off = 0
  for _ in 0..1000 { rounded_off += compare_with_model(made_up(edit rng)) }
  expect rounded_off >= 50
}
