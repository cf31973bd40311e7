"""Missions for the scripts to plan: saved ones, drawn ones, and ones on the example's rover."""
import json
import random
from pathlib import Path

from .sol import SOL, clock, forecast

PROJECT = Path(__file__).parents[2]

# Rates of warming and cooling.
EVEN, SLOW = (0.503, 0.101), (0.251, 0.013)


def saved_mission(name):
    return json.loads((PROJECT / "test" / "missions" / name).read_text())


def make_mission(seed, activity_count, zone_count, battery_wh, cooling_rates=(0.125, 0.3, 0.5)):
    rng = random.Random(seed)
    zones = [{
        "name": f"zone{z}",
        "warm_w": rng.randint(20, 90),
        "hold_w": rng.randint(40, 150) / 10,
        "warming_c_per_min": rng.choice([0.5, 0.875, 1, 1.5]),
        "cooling_c_per_min": rng.choice(cooling_rates),
        "joints": [{"name": f"joint{z}{side}", "min_c": rng.choice([-55, -40, -20]),
                    "max_c": rng.choice([-10, 50])} for side in "ab"],
    } for z in range(zone_count)]
    joints = [joint["name"] for zone in zones for joint in zone["joints"]]
    activities = []
    for number in range(activity_count):
        minutes = rng.randint(5, 90)
        start = rng.choice([0, rng.randint(0, SOL - minutes)])
        end = rng.choice([SOL, min(SOL, start + minutes + rng.randint(0, 300))])
        activities.append({
            "name": f"activity{number}", "priority": rng.randint(1, 10), "minutes": minutes,
            "motor_w": rng.randint(10, 110), "joints": rng.sample(joints, rng.randint(1, 3)),
            "earliest_start": clock(start), "latest_end": clock(end),
        })
    return {"power_limit_w": 180, "battery_wh": battery_wh, "forecast": forecast(),
            "zones": zones, "activities": activities}


def with_chains(mission, seed, free_share):
    """Links the first thirty activities in threes. About `free_share` of them lose their windows."""
    rng, activities = random.Random(seed), mission["activities"]
    for number, activity in enumerate(activities[:30]):
        if rng.random() < free_share:
            activity.update(earliest_start=clock(0), latest_end=clock(SOL))
        if number % 3:
            least, slack = rng.choice([0, 0, 5, 20]), rng.choice([None, 0, 30, 120])
            link = {"activity": activities[number - 1]["name"], "min_wait_minutes": least}
            if slack is not None:
                link["max_wait_minutes"] = least + slack
            activity["after"] = [link]
    return mission


def example_rover(**changes):
    """It has no battery limit."""
    mission = json.loads((PROJECT / "examples" / "sol.json").read_text())
    del mission["battery_wh"]
    return {**mission, **changes}


def around(activity, start, before=0, after=0):
    """The activity, with a window that allows this start and so many minutes on either side."""
    return {**activity, "earliest_start": clock(max(start - before, 0)),
            "latest_end": clock(min(start + activity["minutes"] + after, SOL))}


def steps(priorities, rates, is_chain):
    """The example's rover and battery, where warming and holding cost the same per degree."""
    mission = example_rover(battery_wh=350)
    warming, cooling = rates
    for zone in mission["zones"]:
        zone.update(warming_c_per_min=warming, cooling_c_per_min=cooling,
                    hold_w=round(zone["warm_w"] * cooling / (warming + cooling), 1))
    mission["activities"] = [{
        "name": f"a{number}", "priority": priority, "minutes": 30, "motor_w": 25,
        "joints": ["drive", "pan"] if number % 2 else ["drill"],
        "after": [{"activity": f"a{number - 1}"}] if is_chain and number else [],
    } for number, priority in enumerate(priorities)]
    return mission
