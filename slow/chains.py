#!/usr/bin/env python3
"""Holds missions of 50 activities, 30 of them in chains of three, to half a minute and 2 GB.

    stet build && PROGRAM=tmp/main slow/chains.py
"""
import sys
from pathlib import Path

sys.dont_write_bytecode = True
sys.path.append(str(Path(__file__).parent.parent / "test"))
from helpers.missions import make_mission, with_chains
from helpers.program import plan_within_limits

for seed, battery_wh in enumerate([1000, 2000, 3000, 10000] * 3):
    for free_share in (0.5, 1):
        mission = with_chains(make_mission(seed, 50, 12, battery_wh), seed, free_share)
        if seed >= 8:
            # With no ties in priority, the planner settles the day far more often.
            for number, activity in enumerate(mission["activities"]):
                activity["priority"] = 1 + number * 7 % 50
        name = f"seed {seed}, {battery_wh} Wh, {free_share:.0%} without windows"
        plan_within_limits(name, mission, max_seconds=30)
