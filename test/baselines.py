#!/usr/bin/env python3
"""Takes baselines of 2,000 requirements, with 10,000 conditions of 3 tests each, while four rigs
report results and an engineer keeps splitting requirements and merging the parts again.

The routes would take minutes to store that much, so psql does it.
"""
import random
import time

from harness import call, engineer, listed, meanwhile, psql, serving, slowest

REQUIREMENTS, CONDITIONS, TESTS = 2_000, 10_000, ["HIL-1", "HIL-2", "HIL-3"]

# Condition n has wording n. Each test has passed.
SEED = f"""
    insert into wording (text, unit)
      select 'Condition ' || n || repeat(' holds', 20), '' from generate_series(1, {CONDITIONS}) n;
    insert into requirement (title) select 'Title ' || n from generate_series(1, {REQUIREMENTS}) n;
    insert into condition (requirement, wording_id, status)
      select (id - 1) * {REQUIREMENTS} / {CONDITIONS} + 1, id, 'passing' from wording order by id;
    insert into result (test, condition_id, wording_id, outcome, reported_by)
      select test, id, wording_id, 'passed', 1 from condition, unnest(array{TESTS}) test;
    insert into link select condition_id, test, id, false from result
"""


def rig():
    """Knows conditions by their first ids. Half of its results are for those that keep moving."""
    condition = random.randint(1, random.choice([50, CONDITIONS]))
    result = {"wording_id": condition, "outcome": random.choice(["passed"] * 9 + ["failed"])}
    call(201, "POST", f"/conditions/{condition}/tests/{random.choice(TESTS)}/results", result)


def check(baseline):
    path = f"/baselines/{baseline['name']}"
    assert call(200, "GET", path) == baseline
    requirements, conditions, gaps = (
        listed(f"{path}/{part}") for part in ("requirements", "conditions", "gaps")
    )
    assert sorted(it["wording"]["id"] for it in conditions) == list(range(1, CONDITIONS + 1))
    assert all([link["test"] for link in it["tests"]] == TESTS for it in conditions)
    assert gaps == [it for it in conditions if it["status"] != "passing"]

    numbers = {it["number"] for it in requirements}
    verified = {it["number"] for it in requirements if it["is_verified"]}
    assert numbers == {it["requirement"] for it in conditions}
    assert verified == numbers - {it["requirement"] for it in gaps}
    assert [baseline[count] for count in ("requirements", "verified", "conditions", "gaps")] == [
        len(it) for it in (requirements, verified, conditions, gaps)
    ]
    return conditions


def check_changes(before, after, items):
    """No wording or link changes here, so a condition is known by its wording."""
    sources = {it["wording"]["id"]: it for it in before}
    expected = []
    for now in after:
        was = sources[now["wording"]["id"]]
        fits = {
            "moved": was["requirement"] != now["requirement"],
            "status_changed": was["status"] != now["status"],
            "regressed": was["status"] == "passing" != now["status"],
        }
        if changes := [change for change in fits if fits[change]]:
            expected.append({"condition": now, "was": [was], "changes": changes})
    assert items == expected and expected


def exercise():
    psql(SEED)
    taken = []
    with meanwhile(rig, rig, rig, rig, engineer(range(1, 11))):
        for number in range(1, 6):
            time.sleep(0.5)
            taken.append(call(201, "POST", "/baselines", {"name": f"R{number}"}))
            call(200, "GET", "/baselines/R1/changes")

    held = [check(baseline) for baseline in taken]
    check_changes(held[0], held[-1], listed("/baselines/R1/changes", "to=R5"))
    assert listed("/baselines/R1/changes", "change=reworded") == []
    assert listed("/baselines") == taken[::-1]

    assert slowest["POST baselines"] < 10
    assert all(seconds < 2 for route, seconds in slowest.items() if route.startswith("GET"))


with serving():
    exercise()
