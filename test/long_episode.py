#!/usr/bin/env python3
"""Runs the built program on three hours with three guests and a match every second, and checks its JSON."""
import json
import os
import random
import subprocess
from fractions import Fraction

HOST_RATE = 48_000
SECONDS = 3 * 3600
LOSS = 2048


def guest(name, sample_rate, ppm, seconds_between_dropouts):
    rng = random.Random(name)
    matches = []
    for second in range(SECONDS):
        host = 96_000 + second * HOST_RATE * 1_000_000 // (1_000_000 + ppm)
        host += second // seconds_between_dropouts * LOSS + rng.randint(-48, 48)
        if second % 20 == 7:
            host += rng.randint(5000, 90_000)
        matches.append({"host": host, "guest": second * sample_rate})
    return {"name": name, "sample_rate": sample_rate, "samples": SECONDS * sample_rate, "matches": matches}


def check(given, plan, planned_samples, ppm, dropouts):
    guest_at = output_at = 0
    unchecked = plan["matches"][::-1]
    for segment in plan["segments"]:
        assert (segment["guest_start"], segment["output_start"]) == (guest_at, output_at), segment
        while unchecked and unchecked[-1]["guest"] < guest_at + segment["guest_samples"]:
            match = unchecked.pop()
            share = Fraction(match["guest"] - guest_at, segment["guest_samples"])
            error = output_at + share * segment["output_samples"] - match["host"]
            assert abs(error - match["error_samples"]) <= Fraction(1, 2), match
        guest_at += segment["guest_samples"]
        output_at += segment["output_samples"]
    assert (guest_at, output_at, unchecked) == (given["samples"], planned_samples, [])

    assert abs(plan["drift_ppm"] - ppm) < 0.5, plan["drift_ppm"]
    silences = [segment["output_samples"] for segment in plan["segments"] if segment["reason"] == "dropout"]
    assert len(silences) == dropouts and all(abs(silence - LOSS) <= 48 for silence in silences), silences
    statuses = [match["status"] for match in plan["matches"]]
    assert statuses == ["off" if second % 20 == 7 else "in_step" for second in range(SECONDS)]


def with_lists(given):
    """Adds a short pause every quarter of a second, and splices at some dropouts and far from any."""
    rate = given["sample_rate"]
    quiet = [{"start": at + 100, "end": at + 500} for at in range(0, given["samples"], rate // 4)]
    splices = [second * rate - 9 for second in range(240, SECONDS, 240)]
    splices += [second * rate + 9 for second in range(5, SECONDS, 2) if second % 120 < 100]
    return given | {"name": "cy", "quiet": quiet[::-1], "splices": splices}


def check_places(given, plan):
    """Every other dropout has a splice. The rest go to the pause that's just after halfway."""
    rate = given["sample_rate"]
    assert [(each["guest_start"], each["placed"]) for each in plan["segments"] if "window" in each] == [
        (second * rate - 9, "splice") if second % 240 == 0 else (second * rate - rate // 2 + 100, "quiet")
        for second in range(120, SECONDS, 120)
    ]


host = {"sample_rate": HOST_RATE, "samples": (SECONDS + 30) * HOST_RATE}
ann, bo = guest("ann", 44_100, 85, 3600), guest("bo", 48_000, -140, 120)
cy = with_lists(bo)
episode = json.dumps({"host": host, "guests": [ann, bo, cy]})
output = subprocess.run([os.environ["PROGRAM"]], input=episode, text=True, stdout=subprocess.PIPE, check=True).stdout
ann_plan, bo_plan, cy_plan = json.loads(output)["guests"]
check(ann, ann_plan, host["samples"], ppm=85, dropouts=2)
check(bo, bo_plan, host["samples"], ppm=-140, dropouts=89)
check(cy, cy_plan, host["samples"], ppm=-140, dropouts=89)
check_places(cy, cy_plan)
