#!/usr/bin/env python3
"""Counts how often a chain that needs a pause is cut short, in whole days with tight power.

Each chain's windows and waits are drawn around starts that are known to fit, but that don't once
each step is moved up against the next.
"""
import random
import sys

sys.dont_write_bytecode = True
from helpers.missions import around, example_rover
from helpers.program import total_wh, verdicts
from helpers.sol import SOL

# Steps take turns between the arm, which needs the most heat, and the other zones.
JOINTS = [["drive", "pan"], ["drill", "drill", "shoulder"]]


def is_missed(seed, length):
    rng = random.Random(seed)
    rover = example_rover(power_limit_w=rng.choice([110, 120, 130]))
    steps, starts, waits, ended = [], [], [], rng.randint(300, 900)
    for number in range(length):
        steps.append({"name": f"step{number}", "priority": rng.randint(1, 2),
                      "minutes": rng.randint(30, 240), "motor_w": rng.randrange(80, 111, 10),
                      "joints": [rng.choice(JOINTS[(length - number) % 2])]})
        waits.append(rng.randint(0, 90))
        starts.append(ended + waits[-1])
        ended = starts[-1] + steps[-1]["minutes"]

    packed = [start + sum(waits[number + 1:]) for number, start in enumerate(starts)]
    fits = lambda times: total_wh(rover, list(map(around, steps, times))) is not None
    if ended > SOL or fits(packed) or not fits(starts):
        return None

    slack = lambda most: rng.choice([rng.randint(0, most), SOL])
    chain = [around(step, start, slack(60), slack(60)) for step, start in zip(steps, starts)]
    for need, step, wait in zip(chain, chain[1:], waits[1:]):
        step["after"] = [{"activity": need["name"], "max_wait_minutes": min(wait + slack(60), SOL)}]
    return total_wh(rover, chain) is None


for length in (2, 3):
    misses = verdicts(lambda seed: is_missed(seed, length), range(2000))
    print(f"chains of {length}: {sum(misses)} of {len(misses)} missed", flush=True)
    assert len(misses) > 100, "too few chains need a pause"
    assert sum(misses) * 100 < len(misses), "too many were missed"
