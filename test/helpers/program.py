"""Runs the built program, $PROGRAM, and holds it to its limits of time and memory."""
import fcntl
import json
import os
import re
import subprocess
import time
from concurrent.futures import ThreadPoolExecutor
from contextlib import contextmanager
from decimal import Decimal

MAX_BYTES = 2_000_000_000


@contextmanager
def sole_planner():
    """Waits until no other script is planning, and keeps them waiting meanwhile.

    Scripts run side by side, and a planner uses every core, so its time only counts when it's alone.
    """
    with open(__file__) as lock:
        fcntl.flock(lock, fcntl.LOCK_EX)
        yield


@sole_planner()
def plan_within_limits(name, mission, max_seconds=None):
    """Returns the printed plan."""
    began = time.monotonic()
    with subprocess.Popen([os.environ["PROGRAM"], "-"], stdin=subprocess.PIPE,
                          stdout=subprocess.PIPE) as planner:
        planner.stdin.write(json.dumps(mission).encode())
        planner.stdin.close()
        printed = planner.stdout.read().decode()
        _, status, usage = os.wait4(planner.pid, 0)
    seconds, peak_bytes = time.monotonic() - began, usage.ru_maxrss * 1024
    print(f"{name}: {seconds:.1f} s, {peak_bytes / 1e9:.2f} GB", flush=True)
    assert status == 0, f"{name} wasn't planned"
    assert peak_bytes < MAX_BYTES, f"{name} took too much memory"
    assert max_seconds is None or seconds < max_seconds, f"{name} took too long"
    return printed


def total_wh(rover, activities):
    """What their plan takes, or None if it drops any."""
    printed = subprocess.run([os.environ["PROGRAM"], "-"], check=True, capture_output=True,
                             input=json.dumps({**rover, "activities": activities}).encode()).stdout
    if printed.endswith(b"  None.\n"):
        return Decimal(re.search(r"Total +(\S+)", printed.decode())[1])


@sole_planner()
def verdicts(judge, seeds):
    """What `judge` says of each seed, leaving out those for which it gives None."""
    with ThreadPoolExecutor(os.cpu_count()) as pool:
        return [verdict for verdict in pool.map(judge, seeds) if verdict is not None]
