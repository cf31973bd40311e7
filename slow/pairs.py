#!/usr/bin/env python3
"""Counts how often two activities in one zone miss a shared warm-up, in whole days.

Each plan is compared with those that pin the two together or back to back, every ten minutes and at
the ends of what their windows allow. It takes a few minutes.

    stet build && PROGRAM=tmp/main slow/pairs.py
"""
import random
import sys
from pathlib import Path

sys.dont_write_bytecode = True
sys.path.append(str(Path(__file__).parent.parent / "test"))
from helpers.missions import around, example_rover
from helpers.program import total_wh, verdicts
from helpers.sol import SOL, minute_of


def span(activity):
    """Its first and last starts."""
    return (minute_of(activity["earliest_start"]),
            minute_of(activity["latest_end"]) - activity["minutes"])


def pinned_totals(rover, first, second):
    for offset in (0, first["minutes"], -second["minutes"]):
        low = max(span(first)[0], span(second)[0] - offset)
        high = min(span(first)[1], span(second)[1] - offset)
        for start in [*range(low, high, 10), high] if low <= high else []:
            yield total_wh(rover, [around(first, start), around(second, start + offset)])


def excess(seed, coasts):
    """By what share the plan is dearer than the cheapest pinned one."""
    rng = random.Random(seed)
    rover = example_rover(power_limit_w=rng.choice([120, 180, 180]))
    zone, near = rng.choice(rover["zones"]), rng.randint(60, SOL - 200)
    if coasts:
        zone.update(cooling_c_per_min=rng.choice([0.1, 0.2]), hold_w=zone["warm_w"] * 3 / 10)
    slack = lambda: rng.choice([0, rng.randint(0, 90), rng.randint(0, 400), SOL])
    pair = [around({"name": name, "priority": rng.randint(1, 2), "minutes": rng.randint(10, 90),
                    "motor_w": rng.choice([10, 25, 90]),
                    "joints": [rng.choice(zone["joints"])["name"]]},
                   near + rng.randint(0, 90), slack(), slack()) for name in ("first", "second")]
    least = min(filter(None, pinned_totals(rover, *pair)), default=None)
    if least is not None:
        planned = total_wh(rover, pair)
        return 1 if planned is None else planned / least - 1


for coasts in (False, True):
    shares = verdicts(lambda seed: excess(seed, coasts), range(400))
    dearer, missed = (sum(share * 100 > percent for share in shares) for percent in (0, 1))
    print(f"{'zones that coast' if coasts else 'the example'}: of {len(shares)} days, {dearer} cost"
          f" more, {missed} by over 1%, and the worst by {max(shares):.1%}", flush=True)
    assert len(shares) > 300, "too few days have a pinned plan"
    assert dearer * 50 < len(shares) and missed * 100 < len(shares), "too many were missed"
