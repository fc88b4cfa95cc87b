"""What the scripts beside this one share. It has no #! line, so it isn't run as one of them.

A script needs the built program in PROGRAM, a free port in PORT, and an empty database in
DATABASE_URL. Every request is the first lead's.
"""
import http.client
import json
import os
import secrets
import subprocess
import threading
import time
from concurrent.futures import ThreadPoolExecutor
from contextlib import contextmanager
from datetime import datetime, timezone

PORT = int(os.environ["PORT"])
TOKEN = secrets.token_hex(16)

# The most seconds that a request has taken, by routes such as "GET requirements/_".
slowest = {}
slowest_lock = threading.Lock()


@contextmanager
def serving(ports=(PORT,)):
    """Runs a copy of the server on each port, and ends by printing each route's slowest time."""
    settings = {**os.environ, "ADMIN_TOKEN": TOKEN}
    servers = [
        subprocess.Popen([os.environ["PROGRAM"]], env={**settings, "PORT": str(port)})
        for port in ports
    ]
    try:
        for port in ports:
            wait_until_healthy(port)
        yield
    finally:
        for server in servers:
            server.terminate()
            server.wait()
        for route, seconds in slowest.items():
            print(f"{seconds:6.2f} s  {route}")


def wait_until_healthy(port):
    for _ in range(600):
        try:
            status, _ = send("GET", "/healthz", port=port)
        except OSError:
            time.sleep(0.1)
        else:
            assert status == 200, status
            return
    raise TimeoutError("the server didn't start")


def send(method, path, body=None, port=PORT):
    """Returns the reply's status and its bytes."""
    connection = http.client.HTTPConnection("127.0.0.1", port, timeout=60)
    headers = {"Authorization": f"Bearer {TOKEN}", "Content-Type": "application/json"}
    # Escapes would make a text take more of the body than its own bytes do.
    encoded = None if body is None else json.dumps(body, ensure_ascii=False).encode()
    began = time.monotonic()
    connection.request(method, path, encoded, headers)
    reply = connection.getresponse()
    status, text = reply.status, reply.read()
    connection.close()
    note_time(method, path, time.monotonic() - began)
    return status, text


def note_time(method, path, seconds):
    parts = path[1:].partition("?")[0].split("/")
    route = f"{method} " + "/".join(part if part.isalpha() else "_" for part in parts)
    with slowest_lock:
        slowest[route] = max(slowest.get(route, 0), seconds)


def call(expected, method, path, body=None, port=PORT, within=None):
    """Returns the reply's JSON. It has to have that status, and to come `within` so many seconds."""
    began = time.monotonic()
    status, text = send(method, path, body, port)
    assert status == expected, (method, path, status, text[:300])
    reply = json.loads(text)
    seconds = time.monotonic() - began
    assert within is None or seconds < within, f"{method} {path} took {seconds:.2f} s"
    return reply


def listed(path, query=""):
    """Returns the items on all of a list's pages."""
    items, after = [], ""
    while after is not None:
        page = call(200, "GET", f"{path}?{query}&after={after}")
        items += page["items"]
        after = page.get("next")
    return items


def ids_of(items):
    return [it["id"] for it in items]


def psql(statements):
    subprocess.run(["psql", "-q", os.environ["DATABASE_URL"], "-c", statements], check=True)


def clock():
    return datetime.now(timezone.utc).isoformat()


def merge(expected, *requirements):
    numbers = [requirement["number"] for requirement in requirements]
    return call(expected, "POST", "/requirements/merge", {"requirements": numbers, "title": "Whole"})


def split_and_merge(requirement):
    """Splits a requirement in half, merges the halves, and returns the requirement that that gives."""
    ids = ids_of(requirement["conditions"])
    half = len(ids) // 2
    into = [{"title": "Part", "conditions": part} for part in (ids[:half], ids[half:])]
    parts = call(201, "POST", f"/requirements/{requirement['number']}/split", {"into": into})
    return merge(201, *parts["successors"])


def engineer(numbers):
    """Returns work for `meanwhile`, which splits and merges each of these requirements in turn."""
    held = [call(200, "GET", f"/requirements/{number}") for number in numbers]
    return lambda: held.append(split_and_merge(held.pop(0)))


@contextmanager
def meanwhile(*jobs):
    """Repeats each job on a thread of its own until the block ends, and fails if one of them did."""
    finished = threading.Event()

    def repeat(job):
        while not finished.is_set():
            job()

    with ThreadPoolExecutor(len(jobs)) as pool:
        workers = [pool.submit(repeat, job) for job in jobs]
        try:
            yield
        finally:
            finished.set()
        for worker in workers:
            worker.result()
