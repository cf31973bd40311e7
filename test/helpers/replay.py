"""A model that replays the plan which was printed for a drawn mission.

The replay reads only the mission and the printed text, as an engineer would. It counts in
thousandths of a degree and of a watt, so it's exact. It also works out each zone's cheapest heating
for itself, and expects the timeline's to cost the same. A mission with a margin is replayed in air
that's colder by that much too.
"""
import re
from decimal import Decimal

from .sol import FORECAST, SOL, minute_of


def milli(number):
    return int(Decimal(str(number)) * 1000)


def air_at(minute):
    for (before, was), (after, becomes) in zip(FORECAST, FORECAST[1:]):
        if minute <= after:
            return milli(was) + milli(becomes - was) * (minute - before) // (after - before)


def replay_zone(zone, rows, chill=0):
    """Returns the zone's temperature and its heater's power at each minute, in air that's `chill`
    below the forecast."""
    commands = {}
    for start, end, action, name, note in rows:
        if name == zone["name"]:
            setpoint = milli(note.split()[-1])
            assert all(setpoint <= milli(joint["max_c"]) for joint in zone["joints"]), name
            for minute in range(start, end):
                assert minute not in commands, f"{name} has two settings"
                commands[minute] = (action, setpoint)

    history, draw = [air_at(0) - chill], [0] * SOL
    for minute in range(SOL):
        now, rate = history[-1], milli(zone["cooling_c_per_min"])
        following = now + max(-rate, min(rate, air_at(minute + 1) - chill - now))
        if minute in commands:
            action, setpoint = commands[minute]
            gain = milli(zone["warming_c_per_min"]) if action == "warm" else 0
            following = max(following, min(now + gain, setpoint))
            draw[minute] = milli(zone[action + "_w"])
        history.append(following)
    return history, draw


def check_warm_ups(zone, rows, history):
    warm_ups = [row for row in rows if row[2:4] == ("warm", zone["name"])]
    for _, end, _, name, note in warm_ups:
        assert history[end] == milli(note.split()[-1]), f"{name} doesn't end at its setpoint"
        assert all(start != end for start, *_ in warm_ups), f"{name} has a warm-up on two lines"


def least_heat(zone, floors, spare):
    """The air never gets above a joint's maximum here, so a warmer zone is never worse off."""
    cooling, warming = milli(zone["cooling_c_per_min"]), milli(zone["warming_c_per_min"])
    top = min(milli(joint["max_c"]) for joint in zone["joints"])
    modes = [(0, milli(zone["hold_w"])), (warming, milli(zone["warm_w"]))]
    states = [(air_at(0), 0)]
    for minute in range(max(floors, default=0)):
        air, options = air_at(minute + 1), []
        for now, spent in states:
            drifted = now + max(-cooling, min(cooling, air - now))
            options.append((drifted, spent))
            options += [(max(drifted, min(now + gain, top)), spent + power)
                        for gain, power in modes if power <= spare[minute]]
        states = []
        for now, spent in sorted(options, key=lambda option: (-option[0], option[1])):
            if now >= floors.get(minute + 1, now) and (not states or spent < states[-1][1]):
                states.append((now, spent))
    return states[-1][1]


def check_plan(mission, printed):
    timeline, budget, dropped = printed.split("\n\n")
    rows = []
    for line in timeline.splitlines()[2:]:
        start, end, action, name, _, _, note = line.split(None, 6)
        rows.append((minute_of(start), minute_of(end), action, name, note))

    load, joints, heaters = [0] * SOL, {}, []
    margin, chilled = milli(mission.get("margin_c", 0)), {}
    for zone in mission["zones"]:
        (history, draw), floors = replay_zone(zone, rows), {}
        check_warm_ups(zone, rows, history)
        colder, _ = replay_zone(zone, rows, chill=margin)
        chilled.update({joint["name"]: colder for joint in zone["joints"]})
        load = [others + own for others, own in zip(load, draw)]
        heaters.append((zone, draw, floors))
        joints.update({joint["name"]: (joint, history, set(), floors) for joint in zone["joints"]})

    waiting = {activity["name"]: activity for activity in mission["activities"]}
    ends = {name: end for _, end, action, name, _ in rows if action == "MOVE"}
    for start, end, action, name, _ in rows:
        if action != "MOVE":
            continue
        activity = waiting.pop(name)
        assert end - start == activity["minutes"], name
        assert minute_of(activity["earliest_start"]) <= start, name
        assert end <= minute_of(activity["latest_end"]), name
        for link in activity.get("after", []):
            wait = start - ends[link["activity"]]
            assert link["min_wait_minutes"] <= wait <= link.get("max_wait_minutes", SOL), name
        for joint, history, busy, floors in map(joints.get, activity["joints"]):
            during, lowest = history[start:end + 1], milli(joint["min_c"]) + margin
            assert lowest <= min(during), f"{name} is too cold"
            coldest = min(chilled[joint["name"]][start:end + 1])
            assert milli(joint["min_c"]) <= coldest, f"{name} is too cold in colder air"
            assert max(during) <= milli(joint["max_c"]), f"{name} is too hot"
            assert busy.isdisjoint(range(start, end)), f"{name} uses a busy joint"
            busy.update(range(start, end))
            floors.update({at: max(lowest, floors.get(at, lowest)) for at in range(start, end + 1)})
        for minute in range(start, end):
            load[minute] += milli(activity["motor_w"])

    limit = milli(mission["power_limit_w"])
    for zone, draw, floors in heaters:
        spare = [limit - total + own for total, own in zip(load, draw)]
        assert sum(draw) == least_heat(zone, floors, spare), f"{zone['name']} wastes heat"

    assert max(load) <= limit
    assert sum(load) <= milli(mission["battery_wh"]) * 60
    assert milli(re.search(r"Peak power +(\S+)", budget)[1]) == max(load)
    assert abs(milli(re.search(r"Total +(\S+)", budget)[1]) * 60 - sum(load)) <= 300  # 0.005 Wh
    assert {line.split()[0] for line in dropped.splitlines()[2:]} == set(waiting)
    assert len(waiting) < len(mission["activities"]) * 2 // 3, "too little was planned"
