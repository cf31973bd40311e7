#!/usr/bin/env python3
"""Holds drawn missions of 50 activities in three slow or even zones, on a battery that can't finish
them, to half a minute and 2 GB.

    stet build && PROGRAM=tmp/main slow/tight_batteries.py
"""
import random
import sys
from itertools import product
from pathlib import Path

sys.dont_write_bytecode = True
sys.path.append(str(Path(__file__).parent.parent / "test"))
from helpers.missions import EVEN, SLOW, steps
from helpers.program import plan_within_limits

ORDERS = {"falling": range(1, 51), "rising": range(50, 0, -1), "equal": [1] * 50}

for seed, (order, rates, is_chain) in enumerate(product(ORDERS, (SLOW, EVEN), (False, True))):
    rng, mission = random.Random(seed), steps(ORDERS[order], rates, is_chain)
    mission["battery_wh"] = rng.randint(300, 600)
    for activity in mission["activities"]:
        activity.update(minutes=rng.randint(15, 35), motor_w=rng.randint(15, 40))
    name = f"{order} priorities, rates of {rates}, {'one chain' if is_chain else 'no chains'}"
    plan_within_limits(name, mission, max_seconds=30)
