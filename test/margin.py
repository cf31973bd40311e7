#!/usr/bin/env python3
"""Replays a full-size mission that has a margin, in the forecast's air and in colder air."""
import sys

sys.dont_write_bytecode = True
from replay import check, make_mission, with_chains

mission = make_mission(seed=6, activity_count=50, zone_count=12, battery_wh=2000)
check({**with_chains(mission, seed=6, free_share=0.7), "margin_c": 3.125})
