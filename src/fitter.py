"""Fits a guest's clock to the host's, for fitter.stet.

At the right rate, every good match has the same offset, `host - guest * rate`, until audio is
lost and the offset jumps. So this tries several rates, and keeps the one that explains the matches
best (`best_candidate`). At each rate (`lasting_runs`), it:

1. Groups the matches into runs of one offset.
2. Joins the runs that have no real jump between them, and sets aside bursts of bad matches.
3. Leaves out the few matches, if any, that put two runs out of order, and repeats 1 and 2 without them.
4. Drops any whole runs that are still out of order, and repeats 2 on the rest.

Where matches are few, one bad match can sway all of that. So the whole search is then tried again
without each of a few suspects (`best_despite_a_bad_match`).

The arithmetic is exact. `tolerance` and `leeway` are always in the host's samples. At a given rate,
offsets are multiplied by the rate's denominator, and so are `scaled_tolerance` and `scaled_leeway`.
That keeps them whole, which is many times quicker than a Fraction for each match.
"""
from __future__ import annotations

from bisect import bisect_left, bisect_right
from collections import deque
from fractions import Fraction
from itertools import combinations, pairwise
from math import ceil
from operator import attrgetter
from statistics import median, median_high, median_low
from typing import NamedTuple

from stet import Fit, Jump, Match, Rate

# The largest term that a Rate can hold.
MAX_TERM = 1 << 56

# A fit's cost is counted in bad matches.
BAD_MATCH_COST = 1

# Real clocks are close to their nominal rates, so drift has a cost too: one bad match for each
# 1,000 ppm. That's capped below two, so that three matches can establish any rate, but two can't.
DRIFT_COST = 1000
MAX_DRIFT_COST = Fraction(3, 2)

# A jump costs less than the three matches that confirm it would as bad ones.
JUMP_COST = 2

# How many matches have to agree to start the first run or to undo a jump, and to confirm a jump.
AGREEING_MATCHES = 2
CONFIRMATIONS = 3

# The most matches in a row that may be a burst of bad ones. Any more are a lasting jump.
LONGEST_BURST = 9

# A new match is compared with this many of the latest, so a clock that wanders slowly doesn't seem
# to jump.
RECENT_MATCHES = 5

# The end of one run is compared with the start of the next by each of these numbers of matches. A
# few see past a wandering clock, and many see past noise.
EDGE_WIDTHS = (3, 25)

# Evenly spread noise covers about this many times a match's mean distance from its neighbors' line.
NOISE_RANGE = Fraction(10, 3)

# How many unexplained matches in a row are remembered, in case later ones agree with them.
STRAY_MATCHES = 12

# How many matches are paired with each other for a first guess at the rate.
SPREAD_MATCHES = 8

# How many times a guess is improved.
REFINEMENTS = 3

# Among this many matches or fewer, a bad one can sway the whole fit, so a few are left out in turn.
# The matches on the two sides of a jump can look worse than the bad one.
FEW_MATCHES = 30
SUSPECTS = 3

# Two fits whose costs are closer than this suit the matches about equally.
CLEAR_SAVING = Fraction(1, 20)


class Point(NamedTuple):
    guest: int
    host: int


class Run:
    """Matches that agree on an offset, in the order of the guest's recording."""

    def __init__(self, points, offsets):
        self.points = points
        self.offsets = offsets

    def offset(self):
        # The mean of the two middle offsets might suit neither of them.
        return median_low(self.offsets)

    def center(self):
        return median_low(point.guest for point in self.points)

    def places(self):
        return len({point.guest for point in self.points})

    def extend(self, later):
        self.points += later.points
        self.offsets += later.offsets

    def continues_in(self, later, scaled_leeway):
        """Whether the two runs have the same offset where they meet.

        Either middle offset will do. In a run of two, one of them may be a lone bad match.
        """
        for width in EDGE_WIDTHS:
            edge, level = self.offsets[-width:], median_low(later.offsets[:width])
            if abs(median_low(edge) - level) <= scaled_leeway or abs(median_high(edge) - level) <= scaled_leeway:
                return True
        return False

    def slides_into(self, later):
        """Whether a ramp fits the matches around the boundary twice as well as a step does."""
        before = Run(self.points[-RECENT_MATCHES:], self.offsets[-RECENT_MATCHES:])
        after = Run(later.points[:RECENT_MATCHES], later.offsets[:RECENT_MATCHES])
        levels, centers = (before.offset(), after.offset()), (before.center(), after.center())
        rise, span = levels[1] - levels[0], centers[1] - centers[0]

        # Both errors are multiplied by span, to keep them whole.
        step_error = ramp_error = 0
        for side, level, center in zip((before, after), levels, centers):
            for point, offset in zip(side.points, side.offsets):
                step_error += abs((offset - level) * span)
                ramp_error += abs((offset - level) * span - (point.guest - center) * rise)
        return 2 * ramp_error < step_error


# ---- Grouping the matches into runs, at one rate


def lasting_runs(points, rate, tolerance, scaled_leeway):
    """Returns the runs that have real jumps between them, and those that were only bursts of bad matches."""
    # Bursts go before the order is checked, so that one can't outvote the good matches on just one side of it.
    runs, bursts = confirmed_runs(points, rate, scaled_leeway)

    # A match that's out of order may have cut the next run short, so this starts again without it.
    if bad := matches_out_of_order(runs, tolerance):
        runs, bursts = confirmed_runs([point for point in points if point not in bad], rate, scaled_leeway)

    # Dropping a run makes neighbors of the two beside it, and there may be no jump between those.
    runs, more_bursts = join_runs(most_in_order(runs, tolerance), scaled_leeway)
    return runs, bursts + more_bursts


def confirmed_runs(points, rate, scaled_leeway):
    """Returns the first run and those that confirm a jump, and then the bursts. They may be out of order."""
    offsets = [host * rate.denominator - guest * rate.numerator for guest, host in points]
    (first, *later), bursts = join_runs(find_runs(points, offsets, scaled_leeway), scaled_leeway)

    # Two matches can't confirm a jump, so they stand only if they were joined to others.
    return [first] + [run for run in later if run.places() >= CONFIRMATIONS], bursts


def find_runs(points, offsets, scaled_leeway):
    """Starts a new run where several matches agree with each other, and none between them with the old run."""
    runs = []
    strays = deque(maxlen=STRAY_MATCHES)
    for at, (point, offset) in enumerate(zip(points, offsets)):
        if runs and abs(offset - median_low(runs[-1].offsets[-RECENT_MATCHES:])) <= scaled_leeway:
            runs[-1].points.append(point)
            runs[-1].offsets.append(offset)
            strays.clear()
            continue

        # A new run has to start after the old one ends.
        if runs and point.guest <= runs[-1].points[-1].guest:
            continue

        strays.append((point, offset))
        peers = [stray for stray in strays if abs(stray[1] - offset) <= scaled_leeway]
        places = len({peer.guest for peer, _ in peers})
        if places < AGREEING_MATCHES:
            continue

        run = Run([peer for peer, _ in peers], [agreed for _, agreed in peers])
        if not runs or places >= CONFIRMATIONS or may_border_burst(run, runs, offsets, at + 1, scaled_leeway):
            runs.append(run)
            strays.clear()

    if runs:
        return runs

    # No two matches agree, so the middle one stands alone.
    middle = median_low(offsets)
    return [Run([points[offsets.index(middle)]], [middle])]


def join_runs(runs, scaled_leeway):
    """Joins runs that have no real jump between them. Returns those, and the bursts that were in the way."""
    kept, bursts = [], []
    for run, backing in zip(runs, later_backing(runs, scaled_leeway)):
        while kept:
            if kept[-1].continues_in(run, scaled_leeway) or kept[-1].slides_into(run):
                kept[-1].extend(run)
                run = kept.pop()
            elif burst := burst_undone_by(run, kept, backing, scaled_leeway):
                bursts += burst
                del kept[-len(burst) :]
            else:
                break
        kept.append(run)
    return kept, bursts


# ---- Bursts
#
# Bad matches can agree with each other, and so make runs of their own. One or more runs in a row
# are such a burst, and not real jumps, if all of these hold:
#
# - They're short, with no more than LONGEST_BURST matches between them (`possible_bursts`).
# - The run after them undoes them, by going back to the offset of the run before (`burst_undone_by`).
# - The good matches outnumber them. Those are the two runs beside them, and any more with the same
#   offset beyond later bursts (`later_backing`).
#
# Just two good matches may come between two bursts, or between a burst and a real jump. That's too
# few for a run anywhere else, so `find_runs` asks `may_border_burst` before it passes over them.


def possible_bursts(runs):
    """Yields each tail of the runs that's short enough, as how many runs it has and how many matches."""
    matches = 0
    for count in range(1, len(runs)):
        matches += len(runs[-count].points)
        if matches > LONGEST_BURST:
            return
        yield count, matches


def burst_undone_by(after, runs, backing, scaled_leeway):
    """Returns the last of the runs, if they're a burst that `after` undoes. `backing` is from `later_backing`."""
    for count, bad in possible_bursts(runs):
        before = runs[-count - 1]
        good = len(before.points) + len(after.points) + backing
        if bad < good and before.continues_in(after, scaled_leeway):
            return runs[-count:]
    return []


def later_backing(runs, scaled_leeway):
    """Returns, for each run, by how many the later matches that agree with it outnumber the bursts among them."""
    backing = [0] * len(runs)
    for at in reversed(range(len(runs))):
        between = 0
        for later in range(at + 1, len(runs)):
            if runs[at].continues_in(runs[later], scaled_leeway):
                backing[at] = max(0, len(runs[later].points) + backing[later] - between)
                break
            between += len(runs[later].points)
            if between > LONGEST_BURST:
                break
    return backing


def may_border_burst(pair, runs, offsets, next_at, scaled_leeway):
    """Whether two matches after the runs may be the good ones beside a burst. The next match is at `next_at`."""
    upcoming = offsets[next_at : next_at + LONGEST_BURST + AGREEING_MATCHES]
    return may_precede_burst(pair, runs[-1], upcoming, scaled_leeway) or may_follow_burst(pair, runs, scaled_leeway)


def may_precede_burst(pair, old_run, upcoming, scaled_leeway):
    """Whether enough of the upcoming offsets go back to the pair's to undo a burst, and none to the old run's."""

    def agreeing(level):
        return sum(abs(offset - level) <= scaled_leeway for offset in upcoming)

    return agreeing(pair.offset()) >= AGREEING_MATCHES and not agreeing(median_low(old_run.offsets[-RECENT_MATCHES:]))


def may_follow_burst(pair, runs, scaled_leeway):
    """Whether the pair goes back to the offset from before a short tail of the runs.

    The later matches aren't in runs yet, so it's too soon to say whether the good ones outnumber that tail.
    """
    for count, _ in possible_bursts(runs):
        if runs[-count - 1].continues_in(pair, scaled_leeway):
            return True
    return False


# ---- Matches and runs that would play the host's time backward


def matches_out_of_order(runs, tolerance):
    return {point for before, after in pairwise(runs) for point in few_out_of_order(before, after, tolerance)}


def few_out_of_order(before, after, tolerance):
    """Returns the fewest matches, where two runs meet, without which the host's time runs forward.

    In a tie, it leaves the most room for the cut. It returns none if a whole run is in doubt: if they'd be
    several and half of either run, or if the jump might be left with too few matches to stand.
    """
    under_half = (min(len(before.points), len(after.points)) - 1) // 2

    # One match can always be spared, and up to a burst of them if that's under half of each run.
    most_to_spare = max(1, min(under_half, LONGEST_BURST))
    for count in range(most_to_spare + 1):
        # Each choice is where `before` would end and where `after` would start.
        rooms = {
            (end, start): after.points[start].host + tolerance - before.points[end - 1].host
            for start, end in enumerate(range(len(before.points) - count, len(before.points) + 1))
        }
        if choices := [choice for choice, room in rooms.items() if room >= 0]:
            if any(end < AGREEING_MATCHES or len(after.points) - start < CONFIRMATIONS for end, start in choices):
                break
            end, start = max(choices, key=rooms.get)
            return before.points[end:] + after.points[:start]
    return []


class Chain(NamedTuple):
    """Runs that can all be right, from the last one back."""

    host_end: int
    matches: int
    last: Run
    earlier: Chain | None


def most_in_order(runs, tolerance):
    """Keeps the runs with the most matches between them that don't play the host's time backward."""
    host_end = attrgetter("host_end")

    # The best chain so far for each place that one can end. Those that end later have more matches.
    best = []
    for run in runs:
        fitting = bisect_right(best, run.points[0].host + tolerance, key=host_end)
        earlier = best[fitting - 1] if fitting else None
        matches = len(run.points) + (earlier.matches if earlier else 0)
        chain = Chain(run.points[-1].host, matches, run, earlier)

        at = bisect_right(best, chain.host_end, key=host_end)
        if at == 0 or best[at - 1].matches < matches:
            beaten = bisect_left(best, matches, lo=at, key=attrgetter("matches"))
            best[at:beaten] = [chain]

    kept, chain = [], best[-1]
    while chain:
        kept.append(chain.last)
        chain = chain.earlier
    return kept[::-1]


# ---- Choosing the rate


class Candidate:
    """The matches as one rate explains them."""

    def __init__(self, points, rate, nominal, tolerance, leeway):
        self.rate = rate
        scaled_tolerance, scaled_leeway = tolerance * rate.denominator, leeway * rate.denominator
        self.runs, bursts = lasting_runs(points, rate, tolerance, scaled_leeway)

        # A burst costs less than keeping it would, or a wrong rate could win by making it look real.
        self.cost = (
            misfit(self.runs + bursts, len(points), scaled_tolerance)
            + JUMP_COST * (len(self.runs) - 1 + len(bursts))
            + min(abs(rate / nominal - 1) * DRIFT_COST, MAX_DRIFT_COST)
        )

    def count_within(self, samples):
        """Returns how many matches are no further than this from their run's offset."""
        scaled_limit = samples * self.rate.denominator
        return sum(abs(offset - run.offset()) <= scaled_limit for run in self.runs for offset in run.offsets)

    def host_offset(self, run):
        return round(Fraction(run.offset(), self.rate.denominator))

    def jump(self, before, after):
        """Centers the jump between the two runs, since nothing says where in that interval it happened."""
        offset = self.host_offset(after)
        skipped = max(0, ceil((self.host_offset(before) - offset) / self.rate))
        earliest, latest = before.points[-1].guest + 1, after.points[0].guest - skipped
        return Jump(max(earliest, (earliest + latest) // 2), offset)


def misfit(runs, match_count, scaled_tolerance):
    """Adds up the cost of the errors. One of the tolerance or more costs a bad match, however far off it is."""
    total = (match_count - sum(len(run.points) for run in runs)) * scaled_tolerance
    for run in runs:
        middle = run.offset()
        total += sum(min(abs(offset - middle), scaled_tolerance) for offset in run.offsets)
    return Fraction(BAD_MATCH_COST * total, scaled_tolerance)


def distances_from_neighbors(points):
    """Measures each match from the line through its neighbors, which drift doesn't affect."""
    return [
        abs(b.host - a.host - (c.host - a.host) * (b.guest - a.guest) // (c.guest - a.guest))
        for a, b, c in zip(points, points[1:], points[2:])
        if c.guest > a.guest
    ]


def leeway_for(points, tolerance):
    """Returns how far apart two offsets may be and still agree.

    Each good match may be off by the tolerance, so two may differ by twice that. But allowing that much
    would hide small jumps among precise matches, so this goes by how noisy they are.
    """
    noise = [distance for distance in distances_from_neighbors(points) if distance <= 2 * tolerance]
    noise_range = NOISE_RANGE * sum(noise) // len(noise) if noise else 0
    return min(max(tolerance, noise_range), 2 * tolerance)


def median_rate(pairs):
    """Returns the median slope of pairs of matches, or None if that wouldn't play forward."""
    slopes = [Fraction(b.host - a.host, b.guest - a.guest) for a, b in pairs if b.guest > a.guest]
    if not slopes:
        return None

    # Fractions are slow to compare. Nearly sorted, they leave little for median's own sort to do.
    rate = median(sorted(slopes, key=float))
    if rate < Fraction(1, MAX_TERM):
        return None
    return rate.limit_denominator(MAX_TERM) if rate <= 1 else 1 / (1 / rate).limit_denominator(MAX_TERM)


def median_rates_by_distance(points):
    """Yields the median slope between neighbors, and then between matches ever further apart."""
    distance = 1
    while distance < len(points):
        yield median_rate(zip(points, points[distance:]))
        distance *= 4


def rates_of_spread_pairs(points):
    """Yields the slopes between a few matches, for when there are too few for a median to work."""
    last = len(points) - 1
    spread = sorted({points[last * i // (SPREAD_MATCHES - 1)] for i in range(SPREAD_MATCHES)})
    return (median_rate([pair]) for pair in combinations(spread, 2))


def rate_within(runs):
    """Measures the rate between matches of the same run that are far apart, where noise matters least."""
    pairs = [pair for run in runs for pair in zip(run.points, run.points[(len(run.points) + 1) // 2 :])]
    longest = max((b.guest - a.guest for a, b in pairs), default=0)
    return median_rate((a, b) for a, b in pairs if 2 * (b.guest - a.guest) >= longest)


def best_candidate(points, nominal, tolerance):
    leeway = leeway_for(points, tolerance)

    def cheapest(candidates):
        return min(candidates, key=lambda candidate: candidate.cost)

    def candidate_at(rate):
        return Candidate(points, rate, nominal, tolerance, leeway)

    tried = set()

    def refinements(rate):
        for _ in range(1 + REFINEMENTS):
            if rate is None or rate in tried:
                return
            tried.add(rate)
            candidate = candidate_at(rate)
            yield candidate
            rate = rate_within(candidate.runs)

    pair_rates = dict.fromkeys([nominal, *filter(None, rates_of_spread_pairs(points))])
    guesses = [nominal, cheapest(map(candidate_at, pair_rates)).rate, *median_rates_by_distance(points)]
    return cheapest(candidate for guess in guesses for candidate in refinements(guess))


# ---- Trying again without a suspect


def without_each_suspect(points, tolerance):
    """Returns the matches without each of those whose absence straightens them most."""
    if len(points) > FEW_MATCHES:
        return []

    def roughness(matches):
        return sum(distances_from_neighbors(matches))

    # A match at either end only bends the line for its one neighbor, by half of its error.
    straighter = roughness(points) - tolerance // 2
    rests = sorted((points[:at] + points[at + 1 :] for at in range(len(points))), key=roughness)
    return [rest for rest in rests[:SUSPECTS] if roughness(rest) < straighter]


def best_despite_a_bad_match(points, nominal, tolerance):
    """Prefers the fit without one match, if it's clearly better even once that match counts as bad.

    A bad match can pass for noise, and so widen the leeway until it hides the true jump. But leaving out
    one that's only noisy would narrow the leeway too far, so all of the rest have to be precise.
    """
    best = best_candidate(points, nominal, tolerance)
    cost_to_beat = best.cost - BAD_MATCH_COST - CLEAR_SAVING
    for rest in without_each_suspect(points, tolerance):
        # Precise matches are far from their neighbors' line only on the two sides of a jump.
        fewest_jumps = (sum(distance > tolerance for distance in distances_from_neighbors(rest)) + 1) // 2
        if JUMP_COST * fewest_jumps >= cost_to_beat:
            continue

        rival = best_candidate(rest, nominal, tolerance)
        if rival.cost < cost_to_beat and rival.count_within(tolerance // 2) == len(rest):
            best, cost_to_beat = rival, rival.cost
    return best


# ---- What fitter.stet calls


def fit(matches: list[Match], nominal: Rate, tolerance: int) -> Fit:
    points = sorted({Point(match.guest, match.host) for match in matches})
    best = best_despite_a_bad_match(points, Fraction(nominal.host, nominal.guest), tolerance)
    jumps = [best.jump(before, after) for before, after in pairwise(best.runs)]
    return Fit(Rate(best.rate.numerator, best.rate.denominator), best.host_offset(best.runs[0]), jumps)
