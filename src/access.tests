import keys
import server/access_test { Customer }
import server/request_search
import server/scenarios
import ./helpers {
  add_engineer, add_requirement, lead, merge_pair, review, reword, run_test, send_report,
  split_into, take_baseline, test_keys, with_distinct_ids, with_server, wording_of,
}

with scenarios
with Keys, keys.KeyChecks = test_keys()

// Passes through each kind of state, so that the generated requests have something to copy.
fn set_up(name: Str) -> Customer {
  engineer = add_engineer(name)
  (first, ids) = add_requirement(["{name} a", "{name} b"])
  (second, _) = add_requirement(["{name} b"])
  for id in ids { run_test(id, "HIL-1", "passed") }
  _ = review(first, [(ids[0], wording_of(ids[0]))])
  _ = take_baseline(name)
  _ = lead().delete("/conditions/{ids[1]}/tests/HIL-1")
  run_test(ids[1], "HIL-1", "passed")
  _ = send_report("HIL-1", "passed")
  _ = reword(ids[0], "{name} a", 15)
  parts = split_into(first, ids.map(id => [id]))
  _ = merge_pair(parts.int_at("successors.1.number"), second)
  Customer {
    people: [lead(), engineer],
    refused: [(engineer, "POST /accounts/*"), (engineer, "POST /baselines")],
  }
}

test "every route needs a real token, and an engineer can't manage accounts or take a baseline" {
  set_time_limit(5m)
  access_test.run(with_server, set_up, [:shared("/*")])
}

test "no request breaks one of the database's rules, panics or gets a 500" (
  seed: request_search.Seed,
) {
  set_time_limit(5m)
  request_search.run(with_distinct_ids, seed, set_up, requests: 100)
}
