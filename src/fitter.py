"""Fits a guest's clock to the host's, for fitter.stet.

At the right rate, every good match has the same offset, `host - guest * rate`, until audio is
lost and the offset jumps. So this tries several rates, groups the matches into runs of one offset
at each, and keeps the rate that explains them best. All of its arithmetic is exact.
"""
from __future__ import annotations

from collections import deque
from fractions import Fraction
from itertools import combinations, pairwise
from math import ceil
from statistics import median, median_high, median_low
from typing import NamedTuple

from stet import Fit, Jump, Match, Rate

# The largest term that a Rate can hold.
MAX_TERM = 1 << 56

# A fit's cost is counted in bad matches. Real clocks are close to their nominal rates, so drift
# has a cost too: one bad match for each 1,000 ppm. That's capped below two, so that three matches
# can establish any rate, but two can't.
DRIFT_COST = 1000
MAX_DRIFT_COST = Fraction(3, 2)

# A jump costs less than the three matches that confirm it would as bad ones.
JUMP_COST = 2

# How many matches have to agree to start the first run, and to start a later one.
FIRST_RUN_MATCHES = 2
CONFIRMATIONS = 3

# A jump that's undone after fewer matches than this was a burst of bad matches.
LASTING_MATCHES = 10

# A new match is compared with this many of the latest, so a clock that wanders slowly doesn't seem
# to jump.
RECENT_MATCHES = 5

# The most matches by which the end of one run is compared with the start of the next.
EDGE_MATCHES = 25

# How many unexplained matches in a row are remembered, in case later ones agree with them.
STRAY_MATCHES = 12

# How many matches are paired with each other for a first guess at the rate.
SPREAD_MATCHES = 8

# How many times a guess is improved.
REFINEMENTS = 3


class Point(NamedTuple):
    guest: int
    host: int


class Run:
    """Matches that agree on an offset, in the order of the guest's recording."""

    def __init__(self, points, offsets):
        self.points = points
        self.offsets = offsets

    def offset(self):
        # The mean of the two middle offsets might suit neither of them.
        return median_low(self.offsets)

    def center(self):
        return median_low(point.guest for point in self.points)

    def extend(self, later):
        self.points += later.points
        self.offsets += later.offsets

    def continues_in(self, later, tolerance):
        """A few matches at the boundary see past a wandering clock, and many see past noise.

        Either middle offset will do. In a run of two, one of them may be a lone bad match.
        """
        return any(
            abs(middle(self.offsets[-count:]) - median_low(later.offsets[:count])) <= tolerance
            for count in (CONFIRMATIONS, EDGE_MATCHES)
            for middle in (median_low, median_high)
        )

    def slides_into(self, later):
        """Whether a ramp fits the matches around the boundary twice as well as a step does."""
        before = Run(self.points[-RECENT_MATCHES:], self.offsets[-RECENT_MATCHES:])
        after = Run(later.points[:RECENT_MATCHES], later.offsets[:RECENT_MATCHES])
        rise, span = after.offset() - before.offset(), after.center() - before.center()

        # Both errors are multiplied by span, to keep them whole.
        step_error = ramp_error = 0
        for side in (before, after):
            level, center = side.offset(), side.center()
            for point, offset in zip(side.points, side.offsets):
                step_error += abs((offset - level) * span)
                ramp_error += abs((offset - level) * span - (point.guest - center) * rise)
        return 2 * ramp_error < step_error


class Candidate:
    """The matches as one rate explains them.

    Offsets and the tolerance are multiplied by the rate's denominator. That keeps them whole,
    which is many times quicker than a Fraction for each match.
    """

    def __init__(self, points, rate, nominal, tolerance):
        self.rate = rate
        scaled_tolerance = tolerance * rate.denominator
        offsets = [host * rate.denominator - guest * rate.numerator for guest, host in points]
        self.runs = lasting_runs(find_runs(points, offsets, scaled_tolerance), scaled_tolerance, tolerance)
        self.cost = (
            misfit(self.runs, len(points), scaled_tolerance)
            + JUMP_COST * (len(self.runs) - 1)
            + min(abs(rate / nominal - 1) * DRIFT_COST, MAX_DRIFT_COST)
        )

    def host_offset(self, run):
        return round(Fraction(run.offset(), self.rate.denominator))

    def jump(self, before, after):
        """Centers the jump between the two runs, since nothing says where in that interval it happened."""
        offset = self.host_offset(after)
        skipped = max(0, ceil((self.host_offset(before) - offset) / self.rate))
        earliest, latest = before.points[-1].guest + 1, after.points[0].guest - skipped
        return Jump(max(earliest, (earliest + latest) // 2), offset)


def find_runs(points, offsets, tolerance):
    """Starts a new run where several matches agree with each other, and none between them with the old run."""
    runs = []
    strays = deque(maxlen=STRAY_MATCHES)
    for point, offset in zip(points, offsets):
        if runs and abs(offset - median_low(runs[-1].offsets[-RECENT_MATCHES:])) <= tolerance:
            runs[-1].points.append(point)
            runs[-1].offsets.append(offset)
            strays.clear()
        elif not runs or point.guest > runs[-1].points[-1].guest:
            strays.append((point, offset))
            peers = [stray for stray in strays if abs(stray[1] - offset) <= tolerance]
            if len({peer.guest for peer, _ in peers}) >= (CONFIRMATIONS if runs else FIRST_RUN_MATCHES):
                runs.append(Run([peer for peer, _ in peers], [agreed for _, agreed in peers]))
                strays.clear()

    if runs:
        return runs

    # No two matches agree, so the middle one stands alone.
    middle = median_low(offsets)
    return [Run([points[offsets.index(middle)]], [middle])]


def lasting_runs(runs, scaled_tolerance, tolerance):
    """Joins runs that have no real jump between them, and drops those that can only be bad matches."""
    kept = []
    for run in runs:
        while kept and run is not None:
            previous = kept[-1]
            if previous.continues_in(run, scaled_tolerance) or previous.slides_into(run):
                previous.extend(run)
                run = kept.pop()
            elif len(kept) > 1 and is_burst(kept[-2], previous, run, scaled_tolerance):
                kept.pop()
            elif run.points[0].host >= previous.points[-1].host - tolerance:
                break
            # Keeping both would play the host's time backward, so the one with fewer matches is wrong.
            elif len(run.points) > len(previous.points):
                kept.pop()
            else:
                run = None
        if run is not None:
            kept.append(run)
    return kept


def is_burst(before, run, after, tolerance):
    is_short = len(run.points) < min(LASTING_MATCHES, len(before.points) + len(after.points))
    return is_short and before.continues_in(after, tolerance)


def misfit(runs, match_count, tolerance):
    """Adds up the errors, in tolerances. A bad match counts as one, however far off it is."""
    total = (match_count - sum(len(run.points) for run in runs)) * tolerance
    for run in runs:
        middle = run.offset()
        total += sum(min(abs(offset - middle), tolerance) for offset in run.offsets)
    return Fraction(total, tolerance)


def median_rate(pairs):
    """Returns the median slope of pairs of matches, or None if that wouldn't play forward."""
    slopes = [Fraction(b.host - a.host, b.guest - a.guest) for a, b in pairs if b.guest > a.guest]
    if not slopes:
        return None

    # Fractions are slow to compare. Nearly sorted, they leave little for median's own sort to do.
    rate = median(sorted(slopes, key=float))
    if rate < Fraction(1, MAX_TERM):
        return None
    return rate.limit_denominator(MAX_TERM) if rate <= 1 else 1 / (1 / rate).limit_denominator(MAX_TERM)


def median_rates_by_distance(points):
    """Yields the median slope between neighbors, and then between matches ever further apart."""
    distance = 1
    while distance < len(points):
        yield median_rate(zip(points, points[distance:]))
        distance *= 4


def rates_of_spread_pairs(points):
    """Yields the slopes between a few matches, for when there are too few for a median to work."""
    last = len(points) - 1
    spread = sorted({points[last * i // (SPREAD_MATCHES - 1)] for i in range(SPREAD_MATCHES)})
    return (median_rate([pair]) for pair in combinations(spread, 2))


def rate_within(runs):
    """Measures the rate between matches of the same run that are far apart, where noise matters least."""
    pairs = [pair for run in runs for pair in zip(run.points, run.points[(len(run.points) + 1) // 2 :])]
    longest = max((b.guest - a.guest for a, b in pairs), default=0)
    return median_rate((a, b) for a, b in pairs if 2 * (b.guest - a.guest) >= longest)


def best_candidate(points, nominal, tolerance):
    def cheapest(candidates):
        return min(candidates, key=lambda candidate: candidate.cost)

    def candidate_at(rate):
        return Candidate(points, rate, nominal, tolerance)

    tried = set()

    def refinements(rate):
        for _ in range(1 + REFINEMENTS):
            if rate is None or rate in tried:
                return
            tried.add(rate)
            candidate = candidate_at(rate)
            yield candidate
            rate = rate_within(candidate.runs)

    pair_rates = dict.fromkeys([nominal, *filter(None, rates_of_spread_pairs(points))])
    guesses = [nominal, cheapest(map(candidate_at, pair_rates)).rate, *median_rates_by_distance(points)]
    return cheapest(candidate for guess in guesses for candidate in refinements(guess))


def fit(matches: list[Match], nominal: Rate, tolerance: int) -> Fit:
    points = sorted({Point(match.guest, match.host) for match in matches})
    best = best_candidate(points, Fraction(nominal.host, nominal.guest), tolerance)
    jumps = [best.jump(before, after) for before, after in pairwise(best.runs)]
    return Fit(Rate(best.rate.numerator, best.rate.denominator), best.host_offset(best.runs[0]), jumps)
