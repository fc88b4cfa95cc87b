import json
import keys
import tasks
import server/scenarios { Reply, checkpoint, set_peer, wait }
import ./helpers {
  add_engineer, add_fuel, add_requirement, fuel, heir_of, ints_in, is_verified, lead, link, listed,
  logged, merge_pair, numbered_texts, post_requirement, read_clock, reword, run_test, send_report,
  send_result, shown, split_into, status_of, statuses_of, take_baseline, test_keys, with_fuel,
  with_rigs, with_server, wording_json, wording_of,
}

with scenarios
with Keys, keys.KeyChecks = test_keys()

test "a requirement is verified while every condition passes" {
  with_server(() => {
    (number, ids) = add_requirement([fuel, "A fault is logged"])
    run_test(ids[0], "HIL-1", "passed")

    // A pass only counts for the condition that it was reported for.
    expect link(ids[1], "HIL-1").text_at("status") == "not_run" and not is_verified(number)
    run_test(ids[1], "HIL-1", "passed")
    expect is_verified(number)
    expect link(ids[1], "HIL-1").text_at("tests.0.status") == "passing"

    run_test(ids[0], "HIL-1", "failed")
    expect status_of(ids[0]) == "failing" and not is_verified(number)

    history = lead().get("/tests/HIL-1/results")
    expect history.int_at("items.size") == 3 and history.text_at("items.0.outcome") == "failed"
    expect lead().get("/results/3").body == history.json_at("items.0")
  })
}

test "a result has to be from a linked test, and against the condition's wording" {
  with_server(() => {
    (_, ids) = add_requirement([fuel, "A fault is logged"])
    expect send_result(ids[0], "HIL-1", wording_of(ids[0]), "passed").text_at("code")
      == "not_linked"
    _ = link(ids[0], "HIL-1")
    for wording in [wording_of(ids[1]), 999] {
      expect send_result(ids[0], "HIL-1", wording, "passed").text_at("code") == "wording_changed"
    }

    expect send_result(999, "HIL-1", 1, "passed").status() == 404
    expect link(ids[0], "HIL%201").status() == 404
    expect lead().get("/tests/HIL-1/results").int_at("items.size") == 0
  })
}

test "a refused result uses up an id, and gets 400 first if its reference can't be stored" {
  with_fuel(() => {
    expect send_result(1, "HIL-9", 999, "passed").text_at("code") == "not_linked"
    expect send_result(1, "HIL-204", 999, "passed").text_at("code") == "wording_changed"
    unstorable = `{"wording_id":999,"outcome":"passed","reference":"a\u0000"}`
    expect lead().post("/conditions/1/tests/HIL-204/results", unstorable).status() == 400
    expect send_result(1, "HIL-204", 1, "passed").int_at("id") == 3
  })
}

test "only a lead can unlink a test that failed" {
  with_server(() => {
    (ann, (number, ids)) = (add_engineer("ann"), add_requirement([fuel]))
    run_test(ids[0], "HIL-1", "failed")
    run_test(ids[0], "HIL-2", "passed")
    expect ann.delete("/conditions/{ids[0]}/tests/HIL-1").status() == 403
    expect not is_verified(number)
    expect lead().delete("/conditions/{ids[0]}/tests/HIL-1").text_at("status") == "passing"
    expect ann.delete("/conditions/{ids[0]}/tests/HIL-2").text_at("status") == "unlinked"
    expect link(ids[0], "HIL-2").text_at("status") == "not_run"
  })
}

test "an engineer's unlink that races a failure never drops it" {
  with_server(() => {
    (ann, (_, ids)) = (add_engineer("ann"), add_requirement([fuel]))
    wording = link(ids[0], "HIL-1").int_at("wording.id")
    statuses = simulate(only: [], () => tasks.map_index(2, at => {
      if at == 0 {
        return ann.delete("/conditions/{ids[0]}/tests/HIL-1").status()
      }

      send_result(ids[0], "HIL-1", wording, "failed").status()
    }))

    expect (statuses, status_of(ids[0])) is ([403, 201], "failing") | ([200, 409], "unlinked")
  })
}

test "results that arrive together are all kept" {
  with_server(() => {
    (_, ids) = add_requirement([fuel])
    _ = tasks.map_index(
      3,
      at => run_test(ids[0], "T{at}", if at == 1 { "failed" } else { "passed" }),
    )
    shown = lead().get("/conditions/{ids[0]}")
    expect [0, 1, 2].map(at => shown.text_at("tests.{at}.status"))
      == ["passing", "failing", "passing"]
  })
}

// ## Results that arrive late

// Requirement 1 has condition 1, which has wording 1 and is covered by HIL-204, and condition 2.
fn with_overspeed(scene: fn()) {
  with_server(() => {
    expect post_requirement([wording_json(fuel, 20), wording_json(logged)]).status() == 201
    expect link(1, "HIL-204").status() == 200
    scene()
  })
}

// Requirement 2 gets condition 3, and requirement 3 gets condition 4.
fn split_overspeed() { expect split_into(1, [[1], [2]]).status() == 201 }

fn history() -> List<Int> { listed("/tests/HIL-204/results") }

test "a failure that arrives after a split reaches the successor" {
  with_overspeed(() => {
    expect send_result(1, "HIL-204", 1, "passed").status() == 201
    split_overspeed()
    before = (lead().get("/conditions/1").body, shown(1).body)

    failure = send_result(1, "HIL-204", 1, "failed")
    expect failure.status() == 201 and failure.int_at("condition_id") == 3
    expect not is_verified(2) and listed("/gaps?status=failing") == [3]
    expect (lead().get("/conditions/1").body, shown(1).body) == before

    refused = link(1, "HIL-9")
    expect refused.status() == 409 and refused.text_at("code") == "retired"
  })
}

test "a result for a retired condition is taken or refused as it would be by the live one" {
  with_overspeed(() => {
    split_overspeed()
    live = merge_pair(2, 3).int_at("conditions.0.id")
    expect send_result(1, "HIL-204", 1, "passed").status() == 201
    expect shown(4).text_at("conditions.0.status") == "passing"

    unlinked = send_result(2, "HIL-204", 1, "passed")
    expect unlinked.status() == 409 and unlinked.text_at("code") == "not_linked"

    _ = reword(live, fuel, 15)
    outdated = send_result(1, "HIL-204", 1, "failed")
    expect outdated.status() == 409 and outdated.text_at("code") == "wording_changed"
    expect history().size == 1
  })
}

test "a result is shown with the time that it ran, in UTC" {
  with_overspeed(() => {
    for (sent, in_utc) in [
      ("2024-01-09T11:00:00+01:00", "2024-01-09T10:00:00.000Z"),
      ("2024-01-08T23:30:00.25-10:30", "2024-01-09T10:00:00.250Z"),
      ("2024-01-09t10:00:00.123456789z", "2024-01-09T10:00:00.123456Z"),
      ("0000-01-01T00:00:00Z", "0000-01-01T00:00:00.000Z"),
    ] {
      added = send_result(1, "HIL-204", 1, "passed", ran_at: sent)
      expect added.text_at("ran_at") == in_utc
      expect lead().get("/results/{added.int_at("id")}").text_at("ran_at") == in_utc
      expect lead().get("/tests/HIL-204/results").text_at("items.0.ran_at") == in_utc
    }

    undated = send_result(1, "HIL-204", 1, "passed")
    expect undated.text_at("ran_at") == undated.text_at("reported_at")
  })
}

test "a time that's malformed or in the future is refused" {
  with_overspeed(() => {
    now = Moment.from_ms(checkpoint().at)
    for sent in [
      "yesterday",
      "",
      "2024-01-09",
      "2024-01-09T10:00:00",
      "2024-01-09T10:00:00+01",
      "2024-01-09T10:00:00+0100",
      "2024-02-30T10:00:00Z",
      "-000001-01-01T00:00:00Z",
      "9999-12-31T23:59:59Z",
      "{now + 1h}",
      "{now + 1s}",
    ] {
      refused = send_result(1, "HIL-204", 1, "passed", ran_at: sent)
      expect refused.status() == 400 and refused.text_at("field") == "ran_at"
    }

    expect history().is_empty() and status_of(1) == "not_run"
    expect send_result(1, "HIL-204", 1, "passed", ran_at: "{now}").status() == 201
  })
}

// Sends HIL-204's single result for wording 1, which ran at this time on a day in the past.
fn send_dated(condition: Int, outcome: Str, time_of_day: Str, offset: Str = "Z") -> Reply {
  reply = send_result(condition, "HIL-204", 1, outcome, ran_at: "2024-01-09T{time_of_day}{offset}")
  expect reply.status() == 201
  reply
}

fn overtaken_by(reply: Reply) -> Int? { json.parse(reply.body).at("overtaken_by").opt_int() }

test "an old pass that's uploaded late doesn't clear a newer failure" {
  with_overspeed(() => {
    failure = send_dated(1, "failed", "10:00:00").int_at("id")
    pass = send_dated(1, "passed", "09:00:00")
    expect status_of(1) == "failing" and overtaken_by(pass) == failure
    expect add_engineer("ann").delete("/conditions/1/tests/HIL-204").status() == 403
    expect history() == [pass.int_at("id"), failure]
    for path in ["/tests/HIL-204/results", "/results/{pass.int_at("id")}"] {
      expect not lead().get(path).contains("overtaken_by")
    }

    split_overspeed()
    expect status_of(3) == "failing"
    undated = send_result(1, "HIL-204", 1, "passed")
    expect status_of(3) == "passing" and not undated.contains("overtaken_by")
  })
}

test "the later run counts, and at the same instant a failure beats a pass" {
  with_overspeed(() => {
    _ = (send_dated(1, "passed", "10:00:00"), send_dated(1, "failed", "09:00:00"))
    expect status_of(1) == "passing"

    failure = send_dated(1, "failed", "11:00:00", offset: "+01:00")
    expect failure.text_at("ran_at") == "2024-01-09T10:00:00.000Z" and status_of(1) == "failing"
    expect overtaken_by(send_dated(1, "passed", "10:00:00")) == failure.int_at("id")
    _ = send_dated(1, "passed", "10:00:01")
    expect status_of(1) == "passing"
  })
}

test "a stale pass keeps out an older pass, and never a failure" {
  with_overspeed(() => {
    held = send_dated(1, "passed", "10:00:00").int_at("id")
    _ = (reword(1, fuel, 15), reword(1, fuel, 20))
    expect status_of(1) == "stale"
    expect overtaken_by(send_dated(1, "passed", "09:30:00")) == held and status_of(1) == "stale"
    _ = send_dated(1, "failed", "09:00:00")
    expect status_of(1) == "stale_failure"
  })
}

test "a merge keeps the pass that ran later, and not the one that was reported later" {
  with_overspeed(() => {
    later = send_dated(1, "passed", "11:00:00").int_at("id")
    expect add_fuel(20) == 3
    _ = (link(3, "HIL-204"), send_dated(3, "passed", "09:00:00"))
    expect merge_pair(1, 2).int_at("conditions.0.tests.0.result_id") == later
    expect overtaken_by(send_dated(1, "failed", "10:00:00")) == later
  })
}

test "a pass that races a failure never clears it, unless it ran later" {
  (passed_at, expected) =
    each(("09:00:00", "failing"), ("10:00:00", "failing"), ("11:00:00", "passing"))
  with_overspeed(() => {
    _ = simulate(only: [], () => tasks.map_index(3, at => match at {
      0 => send_dated(1, "failed", "10:00:00")
      1 => send_dated(1, "passed", passed_at)
      else => split_into(1, [[1], [2]])
    }))

    expect status_of(heir_of(1)) == expected and history().size == 2
  })
}

test "a result that was kept out never counts, even once the held one has gone" {
  with_overspeed(() => {
    _ = (send_dated(1, "passed", "10:00:00"), send_dated(1, "failed", "09:00:00"))
    expect reword(1, fuel, 15).text_at("status") == "stale"
    _ = (reword(1, fuel, 20), lead().delete("/conditions/1/tests/HIL-204"))
    expect link(1, "HIL-204").text_at("status") == "not_run"
  })
}

test "an overtaken result that's sent again with its key gets the first reply" {
  with_overspeed(() => {
    failure = send_dated(1, "failed", "10:00:00").int_at("id")
    rig = lead().with_header("idempotency-key", "k")
    first = send_result(1, "HIL-204", 1, "passed", rig, "2024-01-09T09:00:00Z")
    split_overspeed()
    again = send_result(1, "HIL-204", 1, "passed", rig, "2024-01-09T09:00:00Z")
    expect again.body == first.body and overtaken_by(again) == failure and history().size == 2
  })
}

test "a failure that's late for a merge loses to its twin's later pass, though an early one wins" {
  (is_late, expected) = each((false, "failing"), (true, "passing"))
  with_overspeed(() => {
    expect add_fuel(20) == 3
    _ = (link(3, "HIL-204"), send_dated(3, "passed", "11:00:00"))
    if not is_late { _ = send_dated(1, "failed", "10:00:00") }
    _ = merge_pair(1, 2)
    if is_late { _ = send_dated(1, "failed", "10:00:00") }
    expect status_of(heir_of(1)) == expected
  })
}

test "after a merge, a pass only has to be later than the failure that was kept" {
  with_overspeed(() => {
    _ = (send_dated(1, "failed", "10:00:00"), reword(1, fuel, 15), reword(1, fuel, 20))
    expect add_fuel(20) == 3
    _ = link(3, "HIL-204")
    current = send_dated(3, "failed", "09:00:00").int_at("id")
    expect merge_pair(1, 2).int_at("conditions.0.tests.0.result_id") == current
    _ = send_dated(1, "passed", "09:30:00")
    expect status_of(heir_of(1)) == "passing"
  })
}

// ## Reports of a whole run

fn overtakers(reply: Reply) -> List<Int?> {
  json.parse(reply.body).at("items").items().map(item => item.at("overtaken_by").opt_int())
}

test "a report gives a result to each condition that its test covers" {
  with_rigs(() => {
    (ann, ran_at) = (add_engineer("ann"), read_clock())
    body = json.object().put("outcome", "passed").put("ran_at", ran_at).put("reference", "build 77")
    reply = ann.post("/tests/HIL-204/results", body.finish())
    expect reply.status() == 201 and not reply.contains("overtaken_by")
    expect ints_in(reply, "items", "condition_id") == [1, 2, 4]
    expect ints_in(reply, "items", "wording_id") == [1, 2, 2]
    expect ints_in(reply, "items", "reported_by") == [2, 2, 2]
    expect ints_in(reply, "items") == [1, 2, 3] and history() == [3, 2, 1]
    for at in 0..3 {
      expect reply.text_at("items.{at}.ran_at") == ran_at
      expect reply.text_at("items.{at}.reference") == "build 77"
      expect reply.json_at("items.{at}") == lead().get("/results/{at + 1}").body
    }

    expect is_verified(2) and listed("/gaps") == [3] and status_of(3) == "not_run"
  })
}

test "a failure that's reported after a baseline is a regression of each condition" {
  with_rigs(() => {
    _ = (send_report("HIL-204", "passed"), take_baseline("R1"), send_report("HIL-204", "failed"))
    expect listed("/gaps?status=failing") == [1, 2, 4] and history().size == 6
    expect listed("/baselines/R1/conditions?status=passing") == [1, 2, 4]

    changes = lead().get("/baselines/R1/changes")
    expect ints_in(changes, "items", "condition.id") == [1, 2, 4]
    for at in 0..3 {
      expect changes.json_at("items.{at}.changes") == `["status_changed","regressed"]`
    }
  })
}

test "each of a report's results is held or overtaken on its own" {
  with_rigs(() => {
    earlier = read_clock()
    wait(1s)
    failure = send_result(2, "HIL-204", 2, "failed", ran_at: read_clock()).int_at("id")
    expect overtakers(send_report("HIL-204", "passed", earlier)) == [none, failure, none]
    expect statuses_of([1, 2, 4]) == ["passing", "failing", "passing"]

    // This one changes no condition at all.
    expect overtakers(send_report("HIL-204", "failed", "2024-01-09T09:00:00Z")) == [2, failure, 4]
    expect statuses_of([1, 2, 4]) == ["passing", "failing", "passing"] and history().size == 7
  })
}

test "a report after a merge reaches only the live conditions" {
  with_rigs(() => {
    expect ints_in(merge_pair(1, 2), "conditions") == [5, 6, 7]
    expect ints_in(send_report("HIL-204", "passed"), "items", "condition_id") == [5, 6]
    expect statuses_of([1, 2, 4, 7]).all(status => status == "not_run")

    // Only retired conditions are left with this test.
    _ = lead().delete("/conditions/7/tests/HIL-9")
    expect send_report("HIL-9", "passed").text_at("code") == "not_linked"
  })
}

test "a new run follows a rewording and an unlinking" {
  with_rigs(() => {
    _ = send_report("HIL-204", "passed")
    expect reword(1, fuel, 15).text_at("status") == "stale"
    _ = lead().delete("/conditions/4/tests/HIL-204")

    reply = send_report("HIL-204", "passed")
    expect ints_in(reply, "items", "condition_id") == [1, 2]
    expect ints_in(reply, "items", "wording_id") == [4, 2]
    expect statuses_of([1, 4]) == ["passing", "unlinked"]
  })
}

test "a failing run is lost if its test is unlinked before the upload" {
  with_fuel(() => {
    run_test(1, "HIL-9", "passed")
    began = read_clock()
    expect add_engineer("ann").delete("/conditions/1/tests/HIL-204").status() == 200
    refused = send_report("HIL-204", "failed", began)
    expect refused.status() == 409 and refused.text_at("code") == "not_linked"

    linked = link(1, "HIL-204")
    expect [0, 1].map(at => linked.text_at("tests.{at}.test")) == ["HIL-204", "HIL-9"]
    expect [0, 1].map(at => linked.text_at("tests.{at}.status")) == ["not_run", "passing"]
    expect is_verified(1)
  })
}

test "once a test is linked again, a pass from before its failure counts" {
  with_fuel(() => {
    began = read_clock()
    expect send_result(1, "HIL-204", 1, "failed").status() == 201
    expect lead().delete("/conditions/1/tests/HIL-204").status() == 200
    _ = link(1, "HIL-204")
    expect overtakers(send_report("HIL-204", "passed", began)) == [none]
    expect status_of(1) == "passing"
  })
}

test "a bad report is refused, and one that's sent again with its key is saved once" {
  with_rigs(() => {
    for body in [
      `{"outcome":"passed"}`,
      `{"outcome":"passed","ran_at":null}`,
      `{"ran_at":"2024-01-09T09:00:00Z"}`,
      `{"outcome":"passed","ran_at":"2024-01-09T09:00:00Z","reference":""}`,
    ] {
      expect lead().post("/tests/HIL-204/results", body).status() == 400
    }

    for ran_at in ["{Moment.from_ms(checkpoint().at) + 24h}", "2024-01-09T10:00:00+01"] {
      expect send_report("HIL-204", "passed", ran_at).status() == 400
    }

    expect send_report("HIL-204", "skipped").status() == 400
    unlinked = send_report("HIL-1", "passed")
    expect unlinked.status() == 409 and unlinked.text_at("code") == "not_linked"
    expect history().is_empty() and listed("/tests/HIL-1/results").is_empty()

    (rig, ran_at) = (lead().with_header("idempotency-key", "k"), read_clock())
    first = send_report("HIL-204", "passed", ran_at, rig)
    again = send_report("HIL-204", "passed", ran_at, rig)
    expect first.status() == 201 and again.status() == 201
    expect again.body == first.body and history().size == 3
  })
}

test "whatever fails, a report is saved whole or not at all, and once if it's sent again" {
  set_time_limit(5m)
  with_rigs(() => {
    (rig, ran_at) = (lead().with_header("idempotency-key", "k"), read_clock())
    _ = simulate(() => send_report("HIL-204", "passed", ran_at, rig))
    expect (history().size, listed("/gaps")) is (0, [1, 2, 3, 4]) | (3, [3])

    again = send_report("HIL-204", "passed", ran_at, rig)
    expect ints_in(again, "items").reversed() == history() and history().size == 3
    expect listed("/gaps") == [3]
  })
}

test "a report that races a split or a merge gives each condition one result" {
  is_merge = each(false, true)
  with_rigs(() => {
    ran_at = read_clock()
    replies = simulate(only: [], () => tasks.map_index(2, at => {
      if at == 0 { return send_report("HIL-204", "failed", ran_at) }
      if is_merge { merge_pair(1, 2) } else { split_into(1, [[1], [2, 3]]) }
    }))

    expect replies.all(reply => reply.status() == 201)
    reached = ints_in(replies[0], "items", "condition_id")
    live = listed("/tests/HIL-204/conditions")
    expect (reached == [1, 2, 4] or reached == live) and history().size == reached.size
    expect listed("/gaps?status=failing") == live and status_of(heir_of(3)) == "not_run"
  })
}

test "a report that races an unlinking either holds the condition back or leaves it alone" {
  with_rigs(() => {
    (ann, ran_at) = (add_engineer("ann"), read_clock())
    replies = simulate(only: [], () => tasks.map_index(2, at => {
      if at == 0 { return send_report("HIL-204", "failed", ran_at) }
      ann.delete("/conditions/2/tests/HIL-204")
    }))

    reached = ints_in(replies[0], "items", "condition_id")
    expect (reached, replies[1].status(), status_of(2)) is ([1, 2, 4], 403, "failing")
      | ([1, 4], 200, "unlinked")
  })
}

test "reports that race each other and a baseline are each seen whole, and the failure stays" {
  with_rigs(() => {
    ran_at = read_clock()
    statuses = simulate(only: [], () => tasks.map_index(3, at => match at {
      0 => send_report("HIL-204", "failed", ran_at).status()
      1 => send_report("HIL-204", "passed", ran_at).status()
      else => take_baseline("R1").status()
    }))

    expect statuses == [201, 201, 201] and history().size == 6
    expect listed("/gaps?status=failing") == [1, 2, 4]
    recorded = lead().get("/baselines/R1/conditions")
    expect Set.of([0, 1, 3].map(at => recorded.text_at("items.{at}.status"))).size == 1
  })
}

test "a report doesn't go to the database once for each condition" {
  with_server(() => {
    (_, ids) = add_requirement(numbered_texts(100))
    for id in ids { _ = link(id, "HIL-204") }
    set_peer("sql", :slow(10ms))
    began_ms = checkpoint().at
    expect send_report("HIL-204", "passed").int_at("items.size") == 100
    round_trips = (checkpoint().at - began_ms) / 10
    expect round_trips < 40
  })
}
