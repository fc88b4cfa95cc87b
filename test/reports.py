#!/usr/bin/env python3
"""Reports ten runs of a test that covers 1,000 conditions in 50 requirements, while an engineer
keeps splitting those and merging the parts again. Then it sends the largest report, for 1,000
conditions that each have 50 tests and were reworded after the run began.

The routes would take minutes to link that much, so psql does it.
"""
import http.client
import json
import os
import secrets
import subprocess
import threading
import time
from concurrent.futures import ThreadPoolExecutor
from datetime import datetime, timezone

REQUIREMENTS, CONDITIONS, MAX_TESTS = 50, 1_000, 50
WORDINGS = list(range(1, CONDITIONS + 1))
TOKEN = secrets.token_hex(16)
finished = threading.Event()

# Condition n has wording n.
SEED = f"""
    insert into wording (text, unit)
      select 'Condition ' || n, '' from generate_series(1, {CONDITIONS * 2}) n;
    insert into requirement (title) select 'Title ' || n from generate_series(1, {REQUIREMENTS}) n;
    insert into condition (requirement, wording_id, status)
      select (n - 1) * {REQUIREMENTS} / {CONDITIONS} + 1, n, 'not_run'
      from generate_series(1, {CONDITIONS}) n;
    insert into link select id, 'HIL-204', null, false from condition
"""

LINK_THE_REST = f"""
    insert into link select id, lpad(n::text, 100, 'T'), null, false
    from condition, generate_series(2, {MAX_TESTS}) n where became is null
"""

REWORD_ALL = f"""
    update link set is_stale = true from condition
    where id = condition_id and became is null and result_id is not null;
    update condition set wording_id = wording_id + {CONDITIONS}, status = 'stale' where became is null
"""


def psql(statements):
    subprocess.run(["psql", "-q", os.environ["DATABASE_URL"], "-c", statements], check=True)


def call(expected, method, path, body=None):
    connection = http.client.HTTPConnection("127.0.0.1", int(os.environ["PORT"]), timeout=60)
    headers = {"Authorization": f"Bearer {TOKEN}", "Content-Type": "application/json"}
    connection.request(method, path, None if body is None else json.dumps(body), headers)
    reply = connection.getresponse()
    status, text = reply.status, reply.read()
    connection.close()
    assert status == expected, (method, path, status, text[:300])
    return json.loads(text) if path != "/healthz" else None


def listed(path, query=""):
    items, after = [], ""
    while after is not None:
        page = call(200, "GET", f"{path}?{query}&after={after}")
        items += page["items"]
        after = page.get("next")
    return items


def wait_for_server():
    for _ in range(600):
        try:
            return call(200, "GET", "/healthz")
        except OSError:
            time.sleep(0.1)
    raise TimeoutError("the server didn't start")


def engineer():
    held = [call(200, "GET", f"/requirements/{number + 1}") for number in range(REQUIREMENTS)]
    rounds = 0
    while not finished.is_set():
        ids = [it["id"] for it in held[0]["conditions"]]
        into = [{"title": "Part", "conditions": part} for part in (ids[:10], ids[10:])]
        parts = call(201, "POST", f"/requirements/{held[0]['number']}/split", {"into": into})
        numbers = [part["number"] for part in parts["successors"]]
        whole = call(201, "POST", "/requirements/merge", {"requirements": numbers, "title": "Whole"})
        held, rounds = held[1:] + [whole], rounds + 1
    return rounds


def clock():
    return datetime.now(timezone.utc).isoformat()


def report(outcome, ran_at, **rest):
    began = time.monotonic()
    body = {"outcome": outcome, "ran_at": ran_at, **rest}
    items = call(201, "POST", "/tests/HIL-204/results", body)["items"]
    seconds = time.monotonic() - began
    print(f"{seconds:6.2f} s  a report of {len(items)} results")
    assert seconds < 10

    ids = [it["condition_id"] for it in items]
    assert ids == sorted(set(ids)) and sorted(it["wording_id"] for it in items) == WORDINGS
    assert not any("overtaken_by" in it for it in items)
    return items


def exercise():
    psql(SEED)
    with ThreadPoolExecutor(1) as pool:
        restructuring = pool.submit(engineer)
        try:
            time.sleep(0.5)
            reports = [report(outcome, clock()) for outcome in ["failed", "passed"] * 5]
        finally:
            finished.set()
        print(restructuring.result(), "splits and merges")

    history = listed("/tests/HIL-204/results")
    assert history[::-1] == [it for items in reports for it in items] and len(history) == 10_000
    covered = listed("/tests/HIL-204/conditions")
    assert {it["tests"][0]["result_id"] for it in covered} == {it["id"] for it in reports[-1]}
    assert len(covered) == CONDITIONS and listed("/gaps") == []

    psql(LINK_THE_REST)
    began = clock()
    psql(REWORD_ALL)
    report("failed", began, reference="r" * 2000)
    assert len(listed("/gaps", "status=stale_failure")) == CONDITIONS


server = subprocess.Popen([os.environ["PROGRAM"]], env={**os.environ, "ADMIN_TOKEN": TOKEN})
try:
    wait_for_server()
    exercise()
finally:
    server.terminate()
    server.wait()
