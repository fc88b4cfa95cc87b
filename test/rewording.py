#!/usr/bin/env python3
"""Begins a run at the last moment when the service still shows the old limit, and another just after
the rewording has returned, 100 times. Only a real database takes time to commit.
"""
import http.client
import json
import os
import secrets
import subprocess
import time
from concurrent.futures import ThreadPoolExecutor
from datetime import datetime, timezone

TOKEN = secrets.token_hex(16)


def call(expected, method, path, body=None):
    connection = http.client.HTTPConnection("127.0.0.1", int(os.environ["PORT"]), timeout=60)
    headers = {"Authorization": f"Bearer {TOKEN}", "Content-Type": "application/json"}
    connection.request(method, path, None if body is None else json.dumps(body), headers)
    reply = connection.getresponse()
    status, text = reply.status, reply.read()
    connection.close()
    assert status == expected, (method, path, status, text[:300])
    return json.loads(text) if path != "/healthz" else None


def wait_for_server():
    for _ in range(600):
        try:
            return call(200, "GET", "/healthz")
        except OSError:
            time.sleep(0.1)
    raise TimeoutError("the server didn't start")


def clock():
    return datetime.now(timezone.utc).isoformat()


def fuel(most_ms):
    return {"text": "Fuel is cut off", "limit": {"max": most_ms, "unit": "ms"}}


def statuses_after_race(pool, test):
    added = call(201, "POST", "/requirements", {"title": "Overspeed", "conditions": [fuel(20)]})
    path = f"/conditions/{added['conditions'][0]['id']}"
    call(200, "PUT", f"{path}/tests/{test}")

    during = clock()
    rewording = pool.submit(lambda: call(200, "PUT", f"{path}/wording", fuel(15)) and clock())
    while not rewording.done():
        now = clock()
        if call(200, "GET", path)["wording"]["limit"]["max"] == 20:
            during = now

    statuses = []
    for ran_at in [during, rewording.result()]:
        call(201, "POST", f"/tests/{test}/results", {"outcome": "passed", "ran_at": ran_at})
        statuses.append(call(200, "GET", path)["status"])
    return statuses


def exercise():
    with ThreadPoolExecutor(1) as pool:
        tries = [statuses_after_race(pool, f"HIL-{n}") for n in range(100)]
    wrong = [it for it in tries if it != ["stale", "passing"]]
    assert not wrong, f"{len(wrong)} of 100 tries went wrong, as in {wrong[0]}"


server = subprocess.Popen([os.environ["PROGRAM"]], env={**os.environ, "ADMIN_TOKEN": TOKEN})
try:
    wait_for_server()
    exercise()
finally:
    server.terminate()
    server.wait()
