#!/usr/bin/env python3
"""Splits a requirement of 200 conditions in half and merges the halves, 400 times, and then follows
its old numbers. It does so before and after the database has analyzed its tables, since that changes
how it plans a statement.

The routes take minutes to do that much, so psql does it. slow/history.sh uses the routes.
"""
import http.client
import json
import os
import secrets
import subprocess
import time

CONDITIONS, ROUNDS = 200, 400
LIVE = 3 * ROUNDS + 1
TOKEN = secrets.token_hex(16)

# Condition n became n + CONDITIONS. The even generations are whole, and the odd ones are in halves.
# The rules are turned off, since they check one split or merge in each transaction.
RESTRUCTURE = f"""
    alter table requirement disable trigger user;
    alter table condition disable trigger user;
    insert into requirement (title) select 'Part' from generate_series(2, {LIVE});
    update requirement set retired_at = now(),
      retired_by = case when number % 3 = 1 then 'split' else 'merge' end
    where number < {LIVE};
    insert into condition (requirement, wording_id, status, became)
      select generation / 2 * 3 + 1 + generation % 2 * (1 + (n - 1) * 2 / {CONDITIONS}), n, 'unlinked',
        case when generation < {2 * ROUNDS} then (generation + 1) * {CONDITIONS} + n end
      from generate_series(1, {2 * ROUNDS}) generation, generate_series(1, {CONDITIONS}) n
      order by generation, n;
    update condition set became = id + {CONDITIONS} where requirement = 1
"""

RESTORE_RULES = "alter table requirement enable trigger user; alter table condition enable trigger user"


def psql(statements):
    subprocess.run(["psql", "-q", os.environ["DATABASE_URL"], "-c", statements], check=True)


def call(expected, method, path, body=None):
    connection = http.client.HTTPConnection("127.0.0.1", int(os.environ["PORT"]), timeout=60)
    headers = {"Authorization": f"Bearer {TOKEN}", "Content-Type": "application/json"}
    connection.request(method, path, None if body is None else json.dumps(body), headers)
    reply = connection.getresponse()
    status, text = reply.status, reply.read()
    connection.close()
    assert status == expected, (method, path, status, text[:300])
    return json.loads(text) if path != "/healthz" else None


def within(limit, expected, method, path, body=None):
    began = time.monotonic()
    reply = call(expected, method, path, body)
    seconds = time.monotonic() - began
    print(f"{seconds:6.2f} s  {method} {path}")
    assert seconds < limit
    return reply


def wait_for_server():
    for _ in range(600):
        try:
            return call(200, "GET", "/healthz")
        except OSError:
            time.sleep(0.1)
    raise TimeoutError("the server didn't start")


def split_and_merge(whole):
    ids = [it["id"] for it in whole["conditions"]]
    halves = ids[: len(ids) // 2], ids[len(ids) // 2 :]
    into = [{"title": "Part", "conditions": half} for half in halves]
    parts = call(201, "POST", f"/requirements/{whole['number']}/split", {"into": into})
    numbers = [part["number"] for part in parts["successors"]]
    return call(201, "POST", "/requirements/merge", {"requirements": numbers, "title": "Whole"})


def follow_numbers():
    for number in [1, 1126]:
        assert within(2, 200, "GET", f"/requirements/{number}")["leads_to"] == [LIVE]


def exercise():
    stated = [{"text": f"Condition {n}"} for n in range(CONDITIONS)]
    whole = call(201, "POST", "/requirements", {"title": "Whole", "conditions": stated})
    if os.environ.get("BY_ROUTES"):
        for _ in range(ROUNDS):
            whole = split_and_merge(whole)
    else:
        psql(RESTRUCTURE)
        psql(RESTORE_RULES)

    follow_numbers()
    psql("analyze requirement, condition")
    follow_numbers()


server = subprocess.Popen([os.environ["PROGRAM"]], env={**os.environ, "ADMIN_TOKEN": TOKEN})
try:
    wait_for_server()
    exercise()
finally:
    server.terminate()
    server.wait()
