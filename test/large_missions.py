#!/usr/bin/env python3
"""Plans full-size missions within the limits of time and memory, and replays each printed plan."""
import sys

sys.dont_write_bytecode = True
from helpers.missions import make_mission, with_chains
from helpers.program import plan_within_limits
from helpers.replay import check_plan

MISSIONS = [
    make_mission(seed=1, activity_count=20, zone_count=4, battery_wh=900),
    make_mission(seed=2, activity_count=50, zone_count=12, battery_wh=2000),
    make_mission(seed=3, activity_count=50, zone_count=12, battery_wh=10000),
    make_mission(seed=4, activity_count=50, zone_count=12, battery_wh=1500,
                 cooling_rates=(0.05, 0.1, 0.137)),
    with_chains(make_mission(seed=5, activity_count=50, zone_count=12, battery_wh=1500),
                seed=5, free_share=0.7),
]

for number, mission in enumerate(MISSIONS, start=1):
    check_plan(mission, plan_within_limits(f"mission {number}", mission, max_seconds=30))
