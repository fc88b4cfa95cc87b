import keys
import server/scenarios
import ./helpers { add_requirement, lead, link, listed, reword, run_test, test_keys, with_server }

with scenarios
with Keys, keys.KeyChecks = test_keys()

test "the lead's list has each condition that isn't passing, and says why" {
  with_server(() => {
    (_, ids) = add_requirement(["passes", "unlinked", "not run", "stale", "fails"])
    (other, more) = add_requirement(["passes"])
    run_test(ids[0], "HIL-1", "passed")
    _ = link(ids[2], "HIL-1")
    run_test(ids[3], "HIL-2", "passed")
    _ = reword(ids[3], "stale", 15)
    run_test(ids[4], "HIL-2", "failed")

    gaps = lead().get("/gaps")
    expect listed("/gaps") == ids[1..] + more
    expect [0, 1, 2, 3].map(at => gaps.text_at("items.{at}.status"))
      == ["unlinked", "not_run", "stale", "failing"]
    expect listed("/gaps?status=stale") == [ids[3]]
    expect listed("/gaps?requirement={other}") == more
    expect lead().get("/gaps?requirement=99").status() == 404
    expect listed("/gaps?after={lead().get("/gaps?limit=4").text_at("next")}") == more
  })
}

test "a test can ask which conditions it covers" {
  with_server(() => {
    (_, ids) = add_requirement(["a", "b", "c"])
    for (at, name) in [(0, "HIL-1"), (1, "HIL-2"), (2, "HIL-1")] { _ = link(ids[at], name) }
    expect listed("/tests/HIL-1/conditions") == [ids[0], ids[2]]
    expect listed("/tests/HIL-3/conditions").is_empty()
  })
}
