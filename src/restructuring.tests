import keys
import tasks
import server/scenarios
import ./helpers {
  add_requirement, heir_of, ints_in, is_verified, lead, link, listed, report, reword, run_test,
  shown, split_into, status_of, test_keys, with_server, wording_of,
}

with scenarios
with Keys, keys.KeyChecks = test_keys()

test "a split deals out tests by the conditions that they cover" {
  with_server(() => {
    (number, ids) = add_requirement(["a", "b", "c"])
    for id in ids[..2] { run_test(id, "BOTH", "passed") }
    run_test(ids[2], "ONLY-C", "passed")
    _ = reword(ids[2], "c", 15)

    reply = split_into(number, [[ids[0]], [ids[1], ids[2]]])
    expect reply.status() == 201 and ints_in(reply, "successors", "number") == [2, 3]
    expect reply.json_at("successors.0.conditions.0.tests")
      == `[{"test":"BOTH","status":"passing","result_id":1}]`
    expect reply.json_at("successors.1.conditions.1.tests")
      == `[{"test":"ONLY-C","status":"stale","result_id":3}]`
    expect is_verified(2) and not is_verified(3)
    expect listed("/tests/BOTH/conditions") == [heir_of(ids[0]), heir_of(ids[1])]
    expect listed("/gaps") == [heir_of(ids[2])]
  })
}

test "a split that's refused changes nothing" {
  with_server(() => {
    ((number, ids), (_, others)) = (add_requirement(["a", "b", "c"]), add_requirement(["d"]))
    before = shown(number).body
    expect split_into(number, [[ids[0]], [ids[1]]]).text_at("error") == "Condition 3 is in no part."
    expect split_into(number, [ids, [ids[1]]]).text_at("code") == "repeated"
    expect split_into(number, [ids, others]).text_at("code") == "unknown"
    expect split_into(number, [ids, []]).text_at("code") == "empty_part"
    expect split_into(number, [ids]).text_at("code") == "too_few_parts"
    expect split_into(99, [ids, others]).status() == 404
    expect shown(number).body == before
  })
}

test "a retired number leads to its successors, and can't be changed or used again" {
  with_server(() => {
    (number, ids) = add_requirement(["a", "b", "c"])
    for id in ids { run_test(id, "HIL-1", "passed") }
    _ = split_into(number, [[ids[0]], [ids[1], ids[2]]])
    _ = split_into(3, [[heir_of(ids[1])], [heir_of(ids[2])]])

    retired = shown(number)
    expect retired.text_at("retired_by") == "split" and not is_verified(number)
    expect retired.json_at("successors") == "[2,3]" and retired.json_at("leads_to") == "[2,4,5]"
    expect shown(5).json_at("predecessors") == "[3]" and shown(5).json_at("leads_to") == "[5]"
    expect ints_in(lead().get("/requirements"), "items", "number") == [2, 4, 5]
    expect ints_in(lead().get("/requirements?retired=true"), "items", "number") == [1, 3]

    for refused in [
      split_into(number, [[ids[0]], [ids[1], ids[2]]]),
      reword(ids[0], "z"),
      link(ids[0], "HIL-2"),
      report(ids[0], "HIL-1", wording_of(ids[0]), "failed"),
      lead().delete("/conditions/{ids[0]}/tests/HIL-1"),
      lead().put("/requirements/{number}/title", `{"title":"z"}`),
      lead().post("/requirements/{number}/conditions", `{"text":"z"}`),
      lead().get("/gaps?requirement={number}"),
    ] {
      expect refused.status() == 409 and refused.text_at("code") == "retired"
    }

    _ = reword(heir_of(ids[0]), "z")
    expect shown(number).body == retired.body
    expect add_requirement(["a"]).0 == 6
  })
}

test "a failure that races a split either reaches the successor or is refused" {
  with_server(() => {
    (number, ids) = add_requirement(["a", "b"])
    run_test(ids[0], "HIL-1", "passed")
    wording = wording_of(ids[0])
    statuses = simulate(only: [], () => tasks.map_index(2, at => {
      if at == 0 { return split_into(number, [[ids[0]], [ids[1]]]).status() }
      report(ids[0], "HIL-1", wording, "failed").status()
    }))

    expect (statuses, status_of(heir_of(ids[0]))) is ([201, 201], "failing")
      | ([201, 409], "passing")
  })
}

test "whatever fails, a split that's sent again happens once and in full" {
  set_time_limit(5m)
  with_server(() => {
    (number, ids) = add_requirement(["a", "b"])
    run_test(ids[0], "HIL-1", "passed")
    client = lead().with_header("idempotency-key", "k")
    _ = simulate(() => split_into(number, [[ids[0]], [ids[1]]], client))

    successors = ints_in(split_into(number, [[ids[0]], [ids[1]]], client), "successors", "number")
    expect successors.size == 2 and is_verified(successors[0])
    expect ints_in(lead().get("/requirements"), "items", "number") == successors
  })
}
