#!/usr/bin/env python3
"""Begins a run at the last moment when the service still shows the old limit, and another just after
the rewording has returned, 100 times. Only a real database takes time to commit.
"""
from concurrent.futures import ThreadPoolExecutor

from harness import call, clock, serving


def fuel(most_ms):
    return {"text": "Fuel is cut off", "limit": {"max": most_ms, "unit": "ms"}}


def statuses_after_race(pool, test):
    added = call(201, "POST", "/requirements", {"title": "Overspeed", "conditions": [fuel(20)]})
    path = f"/conditions/{added['conditions'][0]['id']}"
    call(200, "PUT", f"{path}/tests/{test}")

    during = clock()
    rewording = pool.submit(lambda: call(200, "PUT", f"{path}/wording", fuel(15)) and clock())
    while not rewording.done():
        now = clock()
        if call(200, "GET", path)["wording"]["limit"]["max"] == 20:
            during = now

    statuses = []
    for ran_at in [during, rewording.result()]:
        call(201, "POST", f"/tests/{test}/results", {"outcome": "passed", "ran_at": ran_at})
        statuses.append(call(200, "GET", path)["status"])
    return statuses


def exercise():
    with ThreadPoolExecutor(1) as pool:
        tries = [statuses_after_race(pool, f"HIL-{n}") for n in range(100)]
    wrong = [it for it in tries if it != ["stale", "passing"]]
    assert not wrong, f"{len(wrong)} of 100 tries went wrong, as in {wrong[0]}"


with serving():
    exercise()
