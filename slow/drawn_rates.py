#!/usr/bin/env python3
"""Plans drawn missions whose zones have very many heatings to compare. It takes a few minutes.

    stet build && PROGRAM=tmp/main slow/drawn_rates.py
"""
import random
import sys
from pathlib import Path

sys.dont_write_bytecode = True
sys.path.append(str(Path(__file__).parent.parent / "test"))
from helpers.missions import saved_mission
from helpers.program import plan_within_limits
from helpers.sol import SOL, clock, forecast


def even_heater(rng, capacity=100):
    """Warming and holding both take `capacity` watt-minutes for each degree."""
    warming, cooling = rng.randint(400, 600) / 1000, rng.randint(80, 120) / 1000
    return {"warm_w": round(capacity * (warming + cooling), 1),
            "hold_w": round(capacity * cooling, 1),
            "warming_c_per_min": warming, "cooling_c_per_min": cooling}


def nearly_even_heater(rng):
    return even_heater(rng, capacity=rng.uniform(70, 130))


def slow_heater(rng):
    return {"warm_w": rng.randint(25, 100), "hold_w": rng.randint(3, 17),
            "warming_c_per_min": rng.randint(200, 400) / 1000,
            "cooling_c_per_min": rng.randint(20, 50) / 1000}


def mission_of(zones, activities, **battery):
    return {"power_limit_w": 200, "forecast": forecast(), "zones": zones, "activities": activities,
            **battery}


def long_watch(rng, heater):
    joint = {"name": "pan", "min_c": rng.choice([-40, -20]), "max_c": 50}
    watch = {"name": "Watch", "priority": 1, "minutes": rng.randint(900, 1200), "motor_w": 10,
             "joints": ["pan"]}
    return mission_of([{"name": "mast", "joints": [joint], **heater(rng)}], [watch])


def busy_day(rng, heater):
    zones = [{
        "name": f"zone{z}",
        "joints": [{"name": f"joint{z}{side}", "min_c": rng.choice([-55, -40, -20]),
                    "max_c": rng.choice([-15, 50, 50])} for side in "ab"],
        **heater(rng),
    } for z in range(12)]
    joints = [joint["name"] for zone in zones for joint in zone["joints"]]
    activities = []
    for number in range(50):
        minutes = rng.randint(5, 90)
        start = rng.randint(0, SOL - minutes)
        end = min(SOL, start + minutes + rng.choice([0, 30, 200, 900]))
        activities.append({
            "name": f"activity{number}", "priority": rng.randint(1, 5), "minutes": minutes,
            "motor_w": rng.randint(5, 90), "joints": rng.sample(joints, rng.randint(1, 2)),
            "earliest_start": clock(start), "latest_end": clock(end),
        })
    return mission_of(zones, activities, battery_wh=rng.choice([1500, 1800, 2500]))


for name in ("long.json", "slow.json", "even.json"):
    plan_within_limits(name, saved_mission(name), max_seconds=30)

for day in (long_watch, busy_day):
    for heater in (even_heater, nearly_even_heater, slow_heater):
        for seed in range(3):
            name = f"{day.__name__}, {heater.__name__}, seed {seed}"
            plan_within_limits(name, day(random.Random(seed), heater), max_seconds=30)
