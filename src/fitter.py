"""Fits a guest's clock to the host's, for fitter.stet.

At the right rate, every good match has the same offset, `host - guest * rate`. So this tries
several rates, and keeps the one that explains the matches best. All of its arithmetic is exact.
"""
from __future__ import annotations

from fractions import Fraction
from itertools import combinations
from statistics import median, median_low
from typing import NamedTuple

from stet import Fit, Match, Rate

# The largest term that a Rate can hold.
MAX_TERM = 1 << 56

# A fit's cost is counted in bad matches. Real clocks are close to their nominal rates, so drift
# has a cost too: one bad match for each 1,000 ppm. That's capped below two, so that three matches
# can establish any rate, but two can't.
DRIFT_COST = 1000
MAX_DRIFT_COST = Fraction(3, 2)

# How many matches are paired with each other for a first guess at the rate.
SPREAD_MATCHES = 8

# How many times a guess is improved.
REFINEMENTS = 3


class Point(NamedTuple):
    guest: int
    host: int


class Run:
    """Matches that agree on an offset, in the order of the guest's recording."""

    def __init__(self, points, offsets):
        self.points = points
        self.offsets = offsets

    def offset(self):
        # The mean of the two middle offsets might suit neither of them.
        return median_low(self.offsets)


class Candidate:
    """The matches as one rate explains them.

    Offsets and the tolerance are multiplied by the rate's denominator. That keeps them whole,
    which is many times quicker than a Fraction for each match.
    """

    def __init__(self, points, rate, nominal, tolerance):
        self.rate = rate
        tolerance *= rate.denominator
        offsets = [host * rate.denominator - guest * rate.numerator for guest, host in points]
        self.runs = find_runs(points, offsets, tolerance)
        drift = abs(rate / nominal - 1)
        self.cost = misfit(self.runs, len(points), tolerance) + min(drift * DRIFT_COST, MAX_DRIFT_COST)

    def host_offset(self, run):
        return round(Fraction(run.offset(), self.rate.denominator))


def find_runs(points, offsets, tolerance):
    middle = median_low(offsets)
    agreeing = [i for i, offset in enumerate(offsets) if abs(offset - middle) <= tolerance]
    return [Run([points[i] for i in agreeing], [offsets[i] for i in agreeing])]


def misfit(runs, match_count, tolerance):
    """Adds up the errors, in tolerances. A bad match counts as one, however far off it is."""
    total = (match_count - sum(len(run.points) for run in runs)) * tolerance
    for run in runs:
        middle = run.offset()
        total += sum(min(abs(offset - middle), tolerance) for offset in run.offsets)
    return Fraction(total, tolerance)


def median_rate(pairs):
    """Returns the median slope of pairs of matches, or None if that wouldn't play forward."""
    slopes = [Fraction(b.host - a.host, b.guest - a.guest) for a, b in pairs if b.guest > a.guest]
    if not slopes:
        return None

    # Fractions are slow to compare. Nearly sorted, they leave little for median's own sort to do.
    rate = median(sorted(slopes, key=float))
    if rate < Fraction(1, MAX_TERM):
        return None
    return rate.limit_denominator(MAX_TERM) if rate <= 1 else 1 / (1 / rate).limit_denominator(MAX_TERM)


def median_rates_by_distance(points):
    """Yields the median slope between neighbors, and then between matches ever further apart."""
    distance = 1
    while distance < len(points):
        yield median_rate(zip(points, points[distance:]))
        distance *= 4


def rates_of_spread_pairs(points):
    """Yields the slopes between a few matches, for when there are too few for a median to work."""
    last = len(points) - 1
    spread = sorted({points[last * i // (SPREAD_MATCHES - 1)] for i in range(SPREAD_MATCHES)})
    return (median_rate([pair]) for pair in combinations(spread, 2))


def rate_within(runs):
    """Measures the rate between matches of the same run that are far apart, where noise matters least."""
    pairs = [pair for run in runs for pair in zip(run.points, run.points[(len(run.points) + 1) // 2 :])]
    longest = max((b.guest - a.guest for a, b in pairs), default=0)
    return median_rate((a, b) for a, b in pairs if 2 * (b.guest - a.guest) >= longest)


def best_candidate(points, nominal, tolerance):
    def cheapest(candidates):
        return min(candidates, key=lambda candidate: candidate.cost)

    def candidate_at(rate):
        return Candidate(points, rate, nominal, tolerance)

    tried = set()

    def refinements(rate):
        for _ in range(1 + REFINEMENTS):
            if rate is None or rate in tried:
                return
            tried.add(rate)
            candidate = candidate_at(rate)
            yield candidate
            rate = rate_within(candidate.runs)

    pair_rates = dict.fromkeys([nominal, *filter(None, rates_of_spread_pairs(points))])
    guesses = [nominal, cheapest(map(candidate_at, pair_rates)).rate, *median_rates_by_distance(points)]
    return cheapest(candidate for guess in guesses for candidate in refinements(guess))


def fit(matches: list[Match], nominal: Rate, tolerance: int) -> Fit:
    points = sorted({Point(match.guest, match.host) for match in matches})
    best = best_candidate(points, Fraction(nominal.host, nominal.guest), tolerance)
    return Fit(Rate(best.rate.numerator, best.rate.denominator), best.host_offset(best.runs[0]))
