#!/usr/bin/env python3
"""Holds two missions that the battery can't nearly finish to half a minute, and to good plans."""
import re
import sys
from decimal import Decimal

sys.dont_write_bytecode = True
from days import example_rover
from measuring import plan_within_limits

EVEN, SLOW = (0.503, 0.101), (0.251, 0.013)


def steps(priorities, rates, is_chain):
    """The example's rover and battery, where warming and holding cost the same per degree."""
    mission = example_rover(battery_wh=350)
    warming, cooling = rates
    for zone in mission["zones"]:
        zone.update(warming_c_per_min=warming, cooling_c_per_min=cooling,
                    hold_w=round(zone["warm_w"] * cooling / (warming + cooling), 1))
    mission["activities"] = [{
        "name": f"a{number}", "priority": priority, "minutes": 30, "motor_w": 25,
        "joints": ["drive", "pan"] if number % 2 else ["drill"],
        "after": [{"activity": f"a{number - 1}"}] if is_chain and number else [],
    } for number, priority in enumerate(priorities)]
    return mission


def check(name, mission, kept, most_wh):
    printed = plan_within_limits(name, mission, max_seconds=30)
    assert sorted(map(int, re.findall(r"MOVE +a(\d+)", printed))) == kept, name
    assert Decimal(re.search(r"Total +(\S+)", printed)[1]) <= Decimal(most_wh), name


if __name__ == "__main__":
    check("a chain with rising priorities", steps(range(40, 0, -1), EVEN, is_chain=True),
          kept=list(range(13)), most_wh="343.87")
    check("fifty in three slow zones", steps(range(1, 51), SLOW, is_chain=False),
          kept=[0, 2, 4, 6, 8, 10], most_wh="336.84")
