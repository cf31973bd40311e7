"""Plans small missions for whole days on the example's rover, with the built program, $PROGRAM."""
import json
import os
import re
import subprocess
from concurrent.futures import ThreadPoolExecutor
from decimal import Decimal
from pathlib import Path

from measuring import sole_planner
from replay import SOL, clock


def example_rover(**changes):
    """It has no battery limit."""
    mission = json.loads((Path(__file__).parent.parent / "examples" / "sol.json").read_text())
    del mission["battery_wh"]
    return {**mission, **changes}


def around(activity, start, before=0, after=0):
    """The activity, with a window that allows this start and so many minutes on either side."""
    return {**activity, "earliest_start": clock(max(start - before, 0)),
            "latest_end": clock(min(start + activity["minutes"] + after, SOL))}


def total_wh(rover, activities):
    """What their plan takes, or None if it drops any."""
    printed = subprocess.run([os.environ["PROGRAM"], "-"], check=True, capture_output=True,
                             input=json.dumps({**rover, "activities": activities}).encode()).stdout
    if printed.endswith(b"  None.\n"):
        return Decimal(re.search(r"Total +(\S+)", printed.decode())[1])


@sole_planner()
def verdicts(judge, seeds):
    """What `judge` says of each seed, leaving out those for which it gives None."""
    with ThreadPoolExecutor(os.cpu_count()) as pool:
        return [verdict for verdict in pool.map(judge, seeds) if verdict is not None]
