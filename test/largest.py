#!/usr/bin/env python3
"""Takes the largest requirement through each route of the built program, on two copies of it that
share a database, and races the two for one split.

Linking every test to every condition takes minutes, so by default only a few conditions get them
all. slow/largest.sh fills the rest.
"""
import json
import os
import random
import string
from concurrent.futures import ThreadPoolExecutor

from harness import PORT, call, ids_of, listed, merge, send, serving

MAX_CONDITIONS, MAX_TESTS, MAX_TEXT = 200, 50, 2000
FULL_CONDITIONS = int(os.environ.get("FULL_CONDITIONS", 4))
PORTS = [PORT, PORT + 1]
TESTS = [f"HIL-{n:096}" for n in range(MAX_TESTS)]


def long_text():
    # It's random so that Postgres can't compress it to fit an index.
    return "".join(random.choices(string.ascii_letters + string.digits, k=MAX_TEXT))


def long_wording():
    return {"text": long_text(), "limit": {"min": -9e12, "max": 9e12, "unit": "u" * 40}}


def pass_tests(at, condition):
    for test in TESTS if at < FULL_CONDITIONS else TESTS[:1]:
        path = f"/conditions/{condition['id']}/tests/{test}"
        result = {"wording_id": condition["wording"]["id"], "outcome": "passed"}
        call(200, "PUT", path, port=PORTS[at % 2])
        call(201, "POST", f"{path}/results", result, PORTS[at % 2])


def marks(size):
    """A text of about this many bytes that's slow to normalize, since its marks have to be sorted."""
    return "a" + "\u0301\u0316" * (size // 4)


def with_unit(unit):
    return {"text": "a", "limit": {"max": 1, "unit": unit}}


# Only the built program has a limit on a request's CPU time.
def refuse_oversized():
    huge = marks(1_980_000)
    for title, wording in [("a", {"text": huge}), (huge, {"text": "a"}), ("a", with_unit(huge))]:
        call(400, "POST", "/requirements", {"title": title, "conditions": [wording]})

    # Each route's body is filled with one text, or with many that are each too long.
    for count in [1, 10, 99, 100, 200, 400]:
        text = marks(1_980_000 // count - 50)
        for wording in [{"text": text}, with_unit(text)]:
            call(400, "POST", "/requirements", {"title": "a", "conditions": [wording] * count})
        parts = [{"title": text, "conditions": [1]}] * count
        call(400, "POST", "/requirements/1/split", {"into": parts})

    text = marks(65_000)
    call(400, "PUT", "/requirements/1/title", {"title": text})
    call(400, "POST", "/requirements/merge", {"requirements": [1, 2], "title": text})
    for wording in [{"text": text}, with_unit(text)]:
        call(400, "POST", "/requirements/1/conditions", wording)
        call(400, "PUT", "/conditions/1/wording", wording)
    assert call(200, "GET", "/requirements")["items"] == []


def exercise():
    stated = {"title": long_text(), "conditions": [long_wording() for _ in range(MAX_CONDITIONS)]}
    first = call(201, "POST", "/requirements", stated)
    twin = call(201, "POST", "/requirements", stated)
    extra = call(201, "POST", "/requirements", {"title": "Extra", "conditions": [long_wording()]})
    conditions, path = first["conditions"], f"/requirements/{first['number']}"
    assert len(call(200, "GET", "/gaps")["items"]) == 100
    assert ids_of(listed("/gaps")) == ids_of(conditions + twin["conditions"] + extra["conditions"])

    with ThreadPoolExecutor(4) as pool:
        list(pool.map(pass_tests, range(MAX_CONDITIONS), conditions))
    seen = [{"id": it["id"], "wording_id": it["wording"]["id"]} for it in conditions]
    review = {"verdict": "approved", "note": long_text(), "conditions": seen}
    for _ in range(100):
        call(201, "POST", f"{path}/reviews", review)
    assert call(200, "GET", path)["is_verified"]
    assert len(call(200, "GET", f"/tests/{TESTS[0]}/conditions")["items"]) == 100

    # One more of anything is refused, and isn't dropped to make room.
    stated["conditions"].append(long_wording())
    call(400, "POST", "/requirements", stated)
    assert call(409, "POST", f"{path}/conditions", long_wording())["code"] == "too_many_conditions"
    assert merge(409, first, extra)["code"] == "too_many_conditions"
    assert call(409, "PUT", f"/conditions/{conditions[0]['id']}/tests/X")["code"] == "too_many_tests"
    twins_link = f"/conditions/{twin['conditions'][0]['id']}/tests/X"
    call(200, "PUT", twins_link)
    assert merge(409, first, twin)["code"] == "too_many_tests"
    call(200, "DELETE", twins_link)

    assert call(201, "POST", "/baselines", {"name": TESTS[0]})["conditions"] == MAX_CONDITIONS * 2 + 1
    merged = merge(201, first, twin)
    assert merged["is_verified"] and len(merged["conditions"]) == MAX_CONDITIONS
    merged_path = f"/requirements/{merged['number']}"
    reviews = call(200, "GET", f"{merged_path}/reviews")["items"]
    assert [len(it["current"]) for it in reviews] == [MAX_CONDITIONS] * 100

    parts = {"into": [{"title": long_text(), "conditions": [it["id"]]} for it in merged["conditions"]]}
    with ThreadPoolExecutor(2) as pool:
        replies = sorted(pool.map(lambda at: send("POST", f"{merged_path}/split", parts, at), PORTS))
    assert [status for status, _ in replies] == [201, 409], [(s, t[:300]) for s, t in replies]
    successors = json.loads(replies[0][1])["successors"]
    assert all(it["is_verified"] for it in successors)
    assert [it["conditions"][0]["tests"] for it in successors] == [
        it["tests"] for it in merged["conditions"]
    ]
    assert call(200, "GET", path)["leads_to"] == [it["number"] for it in successors]

    heir = successors[0]["conditions"][0]["id"]
    reworded = call(200, "PUT", f"/conditions/{heir}/wording", long_wording())
    assert [it["status"] for it in reworded["tests"]] == ["stale"] * MAX_TESTS
    gaps = call(200, "GET", "/gaps")["items"]
    assert ids_of(gaps) == [extra["conditions"][0]["id"], heir]

    baseline = f"/baselines/{TESTS[0]}"
    assert len(listed(f"{baseline}/conditions")) == MAX_CONDITIONS * 2 + 1
    changes = call(200, "GET", f"{baseline}/changes", port=PORTS[1])["items"]
    assert [len(it["was"]) for it in changes] == [2] * 100
    assert changes[0]["condition"] == reworded
    assert changes[0]["changes"] == ["moved", "folded", "reworded", "status_changed", "regressed"]


with serving(PORTS):
    refuse_oversized()
    exercise()
