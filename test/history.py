#!/usr/bin/env python3
"""Splits a requirement of 200 conditions in half and merges the halves, 400 times, and then calls
each route that follows a condition through its history. It does so before and after the database has
analyzed its tables, since that changes how it plans a statement.

The routes take minutes to do that much, so psql does it. slow/history.sh uses the routes.
"""
import os
import random

from harness import call, clock, psql, serving, split_and_merge

CONDITIONS, ROUNDS = 200, 400
LIVE = 3 * ROUNDS + 1

# Condition n became n + CONDITIONS. The even generations are whole, and the odd ones are in halves.
# The rules are turned off, since they check one split or merge in each transaction.
RESTRUCTURE = f"""
    alter table requirement disable trigger user;
    alter table condition disable trigger user;
    insert into requirement (title) select 'Part' from generate_series(2, {LIVE});
    update requirement set retired_at = now(),
      retired_by = case when number % 3 = 1 then 'split' else 'merge' end
    where number < {LIVE};
    insert into condition (requirement, wording_id, status, became)
      select generation / 2 * 3 + 1 + generation % 2 * (1 + (n - 1) * 2 / {CONDITIONS}),
        {CONDITIONS} + n, 'unlinked',
        case when generation < {2 * ROUNDS} then (generation + 1) * {CONDITIONS} + n end
      from generate_series(1, {2 * ROUNDS}) generation, generate_series(1, {CONDITIONS}) n
      order by generation, n;
    update condition set became = id + {CONDITIONS} where requirement = 1
"""

RESTORE_RULES = "alter table requirement enable trigger user; alter table condition enable trigger user"


def follow_numbers():
    for number in [1, 1126] + random.sample(range(1, LIVE), 6):
        shown = call(200, "GET", f"/requirements/{number}", within=2)
        successors = {1: [number + 1, number + 2], 2: [number + 2], 0: [number + 1]}[number % 3]
        assert shown["successors"] == successors and shown["leads_to"] == [LIVE]


def follow_conditions(live, began):
    """Each condition was reworded after `began`, before its first split."""
    for id in [1] + random.sample(range(1, live[0]["id"]), 3):
        heir = live[(id - 1) % CONDITIONS]
        result = {"wording_id": heir["wording"]["id"], "outcome": "passed", "ran_at": began}
        added = call(201, "POST", f"/conditions/{id}/tests/HIL-204/results", result, within=2)
        assert added["condition_id"] == heir["id"]

    report = {"outcome": "passed", "ran_at": began}
    items = call(201, "POST", "/tests/HIL-204/results", report, within=10)["items"]
    assert [it["wording_id"] for it in items] == list(range(1, CONDITIONS + 1))

    changes = call(200, "GET", "/baselines/R1/changes", within=10)["items"]
    assert [it["was"][0]["id"] for it in changes] == list(range(1, 101))


def exercise():
    stated = [{"text": f"Condition {n}"} for n in range(CONDITIONS)]
    whole = call(201, "POST", "/requirements", {"title": "Whole", "conditions": stated})
    call(201, "POST", "/baselines", {"name": "R1"})
    began = clock()
    for n in range(CONDITIONS):
        call(200, "PUT", f"/conditions/{n + 1}/wording", {"text": f"Condition {n}."})

    if os.environ.get("BY_ROUTES"):
        for _ in range(ROUNDS):
            whole = split_and_merge(whole)
    else:
        psql(RESTRUCTURE)
        psql(RESTORE_RULES)

    live = call(200, "GET", f"/requirements/{LIVE}")["conditions"]
    for condition in live:
        call(200, "PUT", f"/conditions/{condition['id']}/tests/HIL-204")

    follow_numbers()
    follow_conditions(live, began)
    psql("analyze requirement, condition, link, rewording")
    follow_numbers()
    follow_conditions(live, began)


with serving():
    exercise()
