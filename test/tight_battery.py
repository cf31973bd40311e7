#!/usr/bin/env python3
"""Holds two missions that the battery can't nearly finish to half a minute, and to good plans."""
import re
import sys
from decimal import Decimal

sys.dont_write_bytecode = True
from helpers.missions import EVEN, SLOW, steps
from helpers.program import plan_within_limits


def check(name, mission, kept, most_wh):
    printed = plan_within_limits(name, mission, max_seconds=30)
    assert sorted(map(int, re.findall(r"MOVE +a(\d+)", printed))) == kept, name
    assert Decimal(re.search(r"Total +(\S+)", printed)[1]) <= Decimal(most_wh), name


check("a chain with rising priorities", steps(range(40, 0, -1), EVEN, is_chain=True),
      kept=list(range(13)), most_wh="343.87")
check("fifty in three slow zones", steps(range(1, 51), SLOW, is_chain=False),
      kept=[0, 2, 4, 6, 8, 10], most_wh="336.84")
