#!/usr/bin/env python3
"""Reports ten runs of a test that covers 1,000 conditions in 50 requirements, while an engineer
keeps splitting those and merging the parts again. Then it sends the largest report, for 1,000
conditions that each have 50 tests and were reworded after the run began.

The routes would take minutes to link that much, so psql does it.
"""
import time

from harness import call, clock, engineer, ids_of, listed, meanwhile, psql, serving

REQUIREMENTS, CONDITIONS, MAX_TESTS = 50, 1_000, 50
WORDINGS = list(range(1, CONDITIONS + 1))

# Condition n has wording n.
SEED = f"""
    insert into wording (text, unit)
      select 'Condition ' || n, '' from generate_series(1, {CONDITIONS * 2}) n;
    insert into requirement (title) select 'Title ' || n from generate_series(1, {REQUIREMENTS}) n;
    insert into condition (requirement, wording_id, status)
      select (n - 1) * {REQUIREMENTS} / {CONDITIONS} + 1, n, 'not_run'
      from generate_series(1, {CONDITIONS}) n;
    insert into link select id, 'HIL-204', null, false from condition
"""

LINK_THE_REST = f"""
    insert into link select id, lpad(n::text, 100, 'T'), null, false
    from condition, generate_series(2, {MAX_TESTS}) n where became is null
"""

REWORD_ALL = f"""
    update link set is_stale = true from condition
    where id = condition_id and became is null and result_id is not null;
    update condition set wording_id = wording_id + {CONDITIONS}, status = 'stale' where became is null
"""


def report(outcome, ran_at, **rest):
    body = {"outcome": outcome, "ran_at": ran_at, **rest}
    items = call(201, "POST", "/tests/HIL-204/results", body, within=10)["items"]
    ids = [it["condition_id"] for it in items]
    assert ids == sorted(set(ids)) and sorted(it["wording_id"] for it in items) == WORDINGS
    assert not any("overtaken_by" in it for it in items)
    return items


def exercise():
    psql(SEED)
    with meanwhile(engineer(range(1, REQUIREMENTS + 1))):
        time.sleep(0.5)
        reports = [report(outcome, clock()) for outcome in ["failed", "passed"] * 5]

    history = listed("/tests/HIL-204/results")
    assert history[::-1] == [it for items in reports for it in items] and len(history) == 10_000
    covered = listed("/tests/HIL-204/conditions")
    assert {it["tests"][0]["result_id"] for it in covered} == set(ids_of(reports[-1]))
    assert len(covered) == CONDITIONS and listed("/gaps") == []

    psql(LINK_THE_REST)
    began = clock()
    psql(REWORD_ALL)
    report("failed", began, reference="r" * 2000)
    assert len(listed("/gaps", "status=stale_failure")) == CONDITIONS


with serving():
    exercise()
