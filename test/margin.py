#!/usr/bin/env python3
"""Replays a full-size mission that has a margin, in the forecast's air and in colder air."""
import sys

sys.dont_write_bytecode = True
from helpers.missions import make_mission, with_chains
from helpers.program import plan_within_limits
from helpers.replay import check_plan

drawn = make_mission(seed=6, activity_count=50, zone_count=12, battery_wh=2000)
mission = {**with_chains(drawn, seed=6, free_share=0.7), "margin_c": 3.125}
check_plan(mission, plan_within_limits("the mission with a margin", mission, max_seconds=30))
