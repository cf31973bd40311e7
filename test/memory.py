#!/usr/bin/env python3
"""Checks the memory taken by the missions in missions/, which have very many heatings to compare.

It's slow/drawn_rates.py that checks their times, with no other script's replay running beside it.
"""
import re
import sys

sys.dont_write_bytecode = True
from helpers.missions import saved_mission
from helpers.program import plan_within_limits

plans = {name: plan_within_limits(name, saved_mission(name))
         for name in ("long.json", "slow.json", "even.json")}
assert re.search(r"Total +518\.19 ", plans["long.json"])
