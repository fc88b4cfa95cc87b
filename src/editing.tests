import keys
import tasks
import server/scenarios
import ./helpers {
  add_requirement, fuel, is_verified, lead, link, reword, run_test, send_result, status_of,
  test_keys, with_server, wording_of,
}

with scenarios
with Keys, keys.KeyChecks = test_keys()

test "a new limit makes that condition's evidence stale, until its test passes again" {
  with_server(() => {
    (number, ids) = add_requirement([fuel, "A fault is logged"])
    before = reword(ids[0], fuel, 20).int_at("wording.id")
    for id in ids { run_test(id, "HIL-1", "passed") }
    expect reword(ids[0], " Fuel is  cut off", 20).text_at("status") == "passing"

    expect reword(ids[0], fuel, 15).text_at("tests.0.status") == "stale"
    expect status_of(ids[1]) == "passing" and not is_verified(number)
    expect send_result(ids[0], "HIL-1", before, "passed").text_at("code") == "wording_changed"

    run_test(ids[0], "HIL-1", "passed")
    expect is_verified(number)
  })
}

test "changing a wording back doesn't revive a pass, or bury a failure" {
  with_server(() => {
    (_, ids) = add_requirement([fuel])
    run_test(ids[0], "HIL-1", "passed")
    _ = reword(ids[0], fuel, 15)
    expect reword(ids[0], fuel).text_at("status") == "stale"

    run_test(ids[0], "HIL-1", "failed")
    _ = reword(ids[0], fuel, 15)
    run_test(ids[0], "HIL-2", "passed")
    expect status_of(ids[0]) == "stale_failure"
    run_test(ids[0], "HIL-1", "passed")
    expect status_of(ids[0]) == "passing"
  })
}

test "a pass that races a new limit never counts for it" {
  with_server(() => {
    (number, ids) = add_requirement([fuel])
    before = link(ids[0], "HIL-1").int_at("wording.id")
    statuses = simulate(only: [], () => tasks.map_index(2, at => {
      if at == 0 {
        send_result(ids[0], "HIL-1", before, "passed").status()
      } else {
        reword(ids[0], fuel, 15).status()
      }
    }))

    expect (statuses, status_of(ids[0])) is ([201, 200], "stale") | ([409, 200], "not_run")
    expect not is_verified(number)
  })
}

test "a new title keeps the evidence, and a new condition needs its own" {
  with_server(() => {
    (number, ids) = add_requirement([fuel])
    run_test(ids[0], "HIL-1", "passed")
    expect lead().put("/requirements/{number}/title", `{"title":"Trip"}`).text_at("title") == "Trip"
    expect is_verified(number)

    path = "/requirements/{number}/conditions"
    added = lead().post(path, `{"text":"A fault is logged"}`).int_at("id")
    expect not is_verified(number)
    expect lead().post(path, `{"text":"Fuel is cut off"}`).text_at("code") == "duplicate_condition"
    expect reword(added, fuel).text_at("code") == "duplicate_condition"
    expect lead().post("/requirements/99/conditions", `{"text":"a"}`).status() == 404
  })
}
