import keys
import tasks
import server/scenarios { Reply, now, set_peer, wait }
import ./helpers {
  add_requirement, heir_of, ints_in, is_verified, lead, link, listed, merge_pair, numbered_texts,
  post_requirement, review, reword, run_test, send_result, shown, split_into, status_of, test_keys,
  with_server, wording_json, wording_of,
}

with scenarios
with Keys, keys.KeyChecks = test_keys()

test "a split deals out tests by the conditions that they cover" {
  with_server(() => {
    (number, ids) = add_requirement(["a", "b", "c"])
    for id in ids[..2] { run_test(id, "BOTH", "passed") }
    run_test(ids[2], "ONLY-C", "passed")
    _ = reword(ids[2], "c", 15)

    reply = split_into(number, [[ids[0]], [ids[1], ids[2]]])
    expect reply.status() == 201 and ints_in(reply, "successors", "number") == [2, 3]
    expect reply.json_at("successors.0.conditions.0.tests")
      == `[{"test":"BOTH","status":"passing","result_id":1}]`
    expect reply.json_at("successors.1.conditions.1.tests")
      == `[{"test":"ONLY-C","status":"stale","result_id":3}]`
    expect is_verified(2) and not is_verified(3)
    expect listed("/tests/BOTH/conditions") == [heir_of(ids[0]), heir_of(ids[1])]
    expect listed("/gaps") == [heir_of(ids[2])]
  })
}

test "each successor has its own part's title, conditions and lineage" {
  with_server(() => {
    _ = add_requirement(["a", "b"])
    parts = `{"into":[{"title":"Z","conditions":[2]},{"title":"A","conditions":[1]}]}`
    reply = lead().post("/requirements/1/split", parts)
    for at, (number, title, text) in [(2, "Z", "b"), (3, "A", "a")] {
      expect reply.json_at("successors.{at}") == shown(number).body
      expect shown(number).text_at("title") == title
      expect shown(number).text_at("conditions.0.wording.text") == text
    }
  })
}

test "a successor lists its conditions in their old order, whatever order its part named them in" {
  with_server(() => {
    texts: List<Str> = ["Fuel is cut off", "An overspeed is logged", "The crew is alerted"]
    _ = (add_requirement(texts[..2]), link(1, "HIL-204"), reword(1, texts[0], 20))
    _ = lead().post("/requirements/1/conditions", wording_json(texts[2]))
    expect split_into(1, [[3, 1], [2]]).status() == 201
    expect [0, 1].map(at => shown(2).text_at("conditions.{at}.wording.text"))
      == [texts[0], texts[2]]
  })
}

test "a split that's refused changes nothing" {
  with_server(() => {
    ((number, ids), (_, others)) = (add_requirement(["a", "b", "c"]), add_requirement(["d"]))
    before = shown(number).body
    expect split_into(number, [[ids[0]], [ids[1]]]).text_at("error") == "Condition 3 is in no part."
    expect split_into(number, [ids, [ids[1]]]).text_at("code") == "repeated"
    expect split_into(number, [ids, others]).text_at("code") == "unknown"
    expect split_into(number, [ids, []]).text_at("code") == "empty_part"
    expect split_into(number, [ids]).text_at("code") == "too_few_parts"
    expect split_into(99, [ids, others]).status() == 404
    expect shown(number).body == before
  })
}

test "a retired number leads to its successors, and can't be changed or used again" {
  with_server(() => {
    (number, ids) = add_requirement(["a", "b", "c"])
    for id in ids { run_test(id, "HIL-1", "passed") }
    _ = split_into(number, [[ids[0]], [ids[1], ids[2]]])
    _ = split_into(3, [[heir_of(ids[1])], [heir_of(ids[2])]])

    retired = shown(number)
    expect retired.text_at("retired_by") == "split" and not is_verified(number)
    expect retired.json_at("successors") == "[2,3]" and retired.json_at("leads_to") == "[2,4,5]"
    expect shown(5).json_at("predecessors") == "[3]" and shown(5).json_at("leads_to") == "[5]"
    expect ints_in(lead().get("/requirements"), "items", "number") == [2, 4, 5]
    expect ints_in(lead().get("/requirements?retired=true"), "items", "number") == [1, 3]

    for refused in [
      split_into(number, [[ids[0]], [ids[1], ids[2]]]),
      reword(ids[0], "z"),
      link(ids[0], "HIL-2"),
      lead().delete("/conditions/{ids[0]}/tests/HIL-1"),
      lead().put("/requirements/{number}/title", `{"title":"z"}`),
      lead().post("/requirements/{number}/conditions", `{"text":"z"}`),
      lead().get("/gaps?requirement={number}"),
    ] {
      expect refused.status() == 409 and refused.text_at("code") == "retired"
    }

    _ = reword(heir_of(ids[0]), "z")
    expect shown(number).body == retired.body
    expect add_requirement(["a"]).0 == 6
  })
}

test "a failure that races a split or a merge always reaches the successor" {
  is_split = each(true, false)
  with_server(() => {
    (number, ids) = add_requirement(["a", "b"])
    (other, _) = add_requirement(["a"])
    run_test(ids[0], "HIL-1", "passed")
    wording = wording_of(ids[0])
    statuses = simulate(only: [], () => tasks.map_index(2, at => {
      if at == 1 {
        return send_result(ids[0], "HIL-1", wording, "failed").status()
      }

      if is_split { return split_into(number, [[ids[0]], [ids[1]]]).status() }
      merge_pair(number, other).status()
    }))

    expect statuses == [201, 201] and status_of(heir_of(ids[0])) == "failing"
  })
}

test "a condition that's added during a split is never left behind" {
  with_server(() => {
    (number, ids) = add_requirement(["a", "b"])
    statuses = simulate(only: [], () => tasks.map_index(2, at => {
      if at == 0 { return split_into(number, [[ids[0]], [ids[1]]]).status() }
      lead().post("/requirements/{number}/conditions", `{"text":"c"}`).status()
    }))

    expect (statuses, shown(number).int_at("conditions.size"), listed("/gaps").size) is (
      [201, 409],
      2,
      2,
    ) | ([400, 201], 3, 3)
  })
}

test "whatever fails, a split that's sent again happens once and in full" {
  set_time_limit(5m)
  with_server(() => {
    (number, ids) = add_requirement(["a", "b"])
    run_test(ids[0], "HIL-1", "passed")
    client = lead().with_header("idempotency-key", "k")
    _ = simulate(() => split_into(number, [[ids[0]], [ids[1]]], client))

    successors = ints_in(split_into(number, [[ids[0]], [ids[1]]], client), "successors", "number")
    expect successors.size == 2 and is_verified(successors[0])
    expect ints_in(lead().get("/requirements"), "items", "number") == successors
  })
}

test "a merge folds identical conditions, and either one's pass counts" {
  with_server(() => {
    ((first, ours), (second, theirs)) = (add_requirement(["a", "b"]), add_requirement(["b", "c"]))
    for id in [ours[0], theirs[0], theirs[1]] { run_test(id, "HIL-1", "passed") }
    _ = link(ours[1], "HIL-2")

    merged = merge_pair(first, second)
    expect merged.status() == 201 and merged.int_at("number") == 3 and is_verified(3)
    expect merged.json_at("predecessors") == "[1,2]"
    expect ints_in(merged, "conditions") == [ours[0], ours[1], theirs[1]].map(id => heir_of(id))
    expect heir_of(ours[1]) == heir_of(theirs[0])
    expect merged.int_at("conditions.1.tests.size") == 2
    expect shown(second).text_at("retired_by") == "merge"

    // A number leads to where its own conditions went, and not to all that they once sat beside.
    _ = split_into(3, [[heir_of(ours[0]), heir_of(ours[1])], [heir_of(theirs[1])]])
    expect shown(first).json_at("leads_to") == "[4]"
      and shown(second).json_at("leads_to") == "[4,5]"
  })
}

test "a pass at one limit never counts for another" {
  with_server(() => {
    ((first, ours), (second, theirs)) = (add_requirement(["a"]), add_requirement(["a"]))
    (third, others) = add_requirement(["a"])
    for (id, most_ms) in [(ours[0], 20), (theirs[0], 15), (others[0], 30)] {
      _ = reword(id, "a", most_ms)
    }

    for id in [ours[0], others[0]] { run_test(id, "HIL-1", "passed") }
    merged = merge_pair(first, second)
    expect [0, 1].map(at => merged.text_at("conditions.{at}.status")) == ["passing", "unlinked"]

    // Once its limit is tightened to match, it folds in, but its evidence stays stale.
    _ = reword(others[0], "a", 15)
    again = merge_pair(merged.int_at("number"), third)
    expect again.int_at("conditions.size") == 2 and again.text_at("conditions.1.status") == "stale"
  })
}

test "a merge takes two different live requirements" {
  with_server(() => {
    for text in ["a", "b", "c"] { _ = add_requirement([text]) }
    expect merge_pair(1, 1).status() == 400 and merge_pair(1, 99).status() == 404
    expect lead().post("/requirements/merge", `{"requirements":[],"title":"a"}`).status() == 400
    expect merge_pair(1, 2).status() == 201
    expect merge_pair(3, 2).text_at("code") == "retired"
    expect shown(3).json_at("leads_to") == "[3]"
  })
}

test "when a split and two merges race for a requirement, only one gets it" {
  with_server(() => {
    (number, ids) = add_requirement(["a", "b"])
    for text in ["b", "c"] { _ = add_requirement([text]) }
    statuses = simulate(only: [], () => tasks.map_index(3, at => {
      if at == 0 { return split_into(number, [[ids[0]], [ids[1]]]).status() }
      merge_pair(number, number + at).status()
    }))

    expect statuses.sorted() == [201, 409, 409]
    expect listed("/gaps").size == if statuses[1] == 201 { 3 } else { 4 }
  })
}

test "a new limit that races a merge either reaches the successor or is refused" {
  with_server(() => {
    ((first, ours), (second, _)) = (add_requirement(["a"]), add_requirement(["a"]))
    run_test(ours[0], "HIL-1", "passed")
    statuses = simulate(only: [], () => tasks.map_index(2, at => {
      if at == 0 { merge_pair(first, second).status() } else { reword(ours[0], "a", 15).status() }
    }))

    heir = heir_of(ours[0])
    expect wording_of(heir) == wording_of(ours[0])
    expect (statuses, status_of(heir)) is ([201, 200], "stale") | ([201, 409], "passing")
  })
}

// Sends a request while a rig sends a result for this condition twice a second, for longer than a
// request may take. Every result has to be accepted.
fn while_sending_results(condition: Int, send: fn() -> Reply) -> Reply {
  wording = link(condition, "RIG").int_at("wording.id")
  (reply, _) = tasks.all(send, () => {
    for _ in 0..64 {
      expect send_result(condition, "RIG", wording, "passed").status() == 201
      wait(500ms)
    }
  })

  reply
}

test "a large split gets through while results arrive for another requirement" {
  with_server(() => {
    (number, ids) = add_requirement(numbered_texts(200))
    (_, others) = add_requirement(["other"])
    set_peer("sql", :slow(5ms))
    reply = while_sending_results(others[0], () => split_into(number, ids.map(id => [id])))
    expect reply.status() == 201
  })
}

test "a rig loses no result while its own requirement is split" {
  with_server(() => {
    (number, ids) = add_requirement(numbered_texts(200))
    set_peer("sql", :slow(5ms))
    reply = while_sending_results(ids[0], () => split_into(number, ids.map(id => [id])))
    expect reply.status() == 201 and status_of(heir_of(ids[0])) == "passing"
  })
}

// The requests that write a row for each condition.
type Bulk = add | review | split_in_two | split_apart | merge

// A requirement with a test on each condition, and another that has the same conditions.
data Twins { number: Int, twin: Int, seen: List<(Int, Int)> }

fn add_twins(size: Int) -> Twins {
  texts = numbered_texts(size)
  ((number, ids), (twin, _)) = (add_requirement(texts), add_requirement(texts))
  Twins { number, twin, seen: ids.map(id => (id, link(id, "HIL-1").int_at("wording.id"))) }
}

fn Twins.send(self, bulk: Bulk) -> Reply {
  ids = @seen.map(((id, _)) => id)
  match bulk {
    :add => post_requirement(numbered_texts(ids.size).map(text => wording_json(text)))
    :review => review(@number, @seen)
    :split_in_two => split_into(@number, [ids[..1], ids[1..]])
    :split_apart => split_into(@number, ids.map(id => [id]))
    :merge => merge_pair(@number, @twin)
  }
}

// The longer a transaction is open, the likelier it is to lose to another write.
test "no request goes to the database once for each condition or part" {
  bulk = each(Bulk.all)
  with_server(() => {
    twins = add_twins(200)
    set_peer("sql", :slow(10ms))
    began_ms = now()
    expect twins.send(bulk).status() == 201
    round_trips = (now() - began_ms) / 10
    expect round_trips < 60
  })
}

test "a write that takes seconds still gets through while results arrive" {
  bulk = each(Bulk.all)
  with_server(() => {
    (twins, (_, others)) = (add_twins(3), add_requirement(["other"]))
    set_peer("sql", :slow(150ms))
    expect while_sending_results(others[0], () => twins.send(bulk)).status() == 201
  })
}
