import keys
import tasks
import server/scenarios
import ./helpers {
  add_requirement, heir_of, is_verified, lead, listed, merge_pair, review, reword, run_test,
  split_into, test_keys, with_server, wording_of,
}

with scenarios
with Keys, keys.KeyChecks = test_keys()

fn as_worded(ids: [Int]) -> List<(Int, Int)> { ids.map(id => (id, wording_of(id))) }

fn latest_covers(number: Int) -> Text {
  reply = lead().get("/requirements/{number}/reviews")
  "current {reply.json_at("items.0.current")}, stale {reply.json_at("items.0.stale")}"
}

test "a review follows the conditions that it covers, and goes stale for one that's reworded" {
  with_server(() => {
    (number, ids) = add_requirement(["a", "b", "c"])
    expect review(number, as_worded(ids[..2])).json_at("current") == "[1,2]"
    _ = reword(ids[1], "b")
    expect latest_covers(number) == "current [1,2], stale []"
    _ = reword(ids[1], "a", 15)
    expect latest_covers(number) == "current [1], stale [2]"

    _ = split_into(number, ids.map(id => [id]))
    expect latest_covers(2) == "current [4], stale []"
    expect latest_covers(3) == "current [], stale [5]"
    expect listed("/requirements/4/reviews").is_empty()

    // The two fold together, and the review did see that wording in one of them.
    _ = reword(heir_of(ids[1]), "a")
    _ = merge_pair(2, 3)
    expect latest_covers(5) == "current [7], stale []"
    expect latest_covers(number) == "current [1], stale [2]"
  })
}

test "a review has to be of a live requirement's conditions, as they're now worded" {
  with_server(() => {
    ((number, ids), (other, others)) = (add_requirement(["a"]), add_requirement(["b"]))
    seen = as_worded(ids)
    expect review(number, []).status() == 400
    expect review(number, as_worded(others)).text_at("code") == "unknown"
    _ = reword(ids[0], "a", 15)
    expect review(number, seen).text_at("code") == "wording_changed"
    _ = merge_pair(number, other)
    expect review(number, as_worded(ids)).text_at("code") == "retired"
    expect lead().get("/requirements/99/reviews").status() == 404
  })
}

test "a review that races a new limit is never current for it" {
  with_server(() => {
    (number, ids) = add_requirement(["a"])
    seen = as_worded(ids)
    statuses = simulate(only: [], () => tasks.map_index(2, at => {
      if at == 0 { review(number, seen).status() } else { reword(ids[0], "a", 15).status() }
    }))

    reviews = listed("/requirements/{number}/reviews")
    expect (statuses, reviews.size) is ([201, 200], 1) | ([409, 200], 0)
    if not reviews.is_empty() { expect latest_covers(number) == "current [], stale [1]" }
  })
}

test "a review neither verifies a requirement nor blocks it" {
  with_server(() => {
    (number, ids) = add_requirement(["a"])
    expect review(number, as_worded(ids)).status() == 201 and not is_verified(number)
    run_test(ids[0], "HIL-1", "passed")
    expect review(number, as_worded(ids), "rejected").status() == 201 and is_verified(number)
  })
}

test "a note is kept as it was written, and its spaces count toward its size" {
  with_server(() => {
    _ = add_requirement(["a"])
    before = `{"verdict":"rejected","conditions":[{"id":1,"wording_id":1}],"note":"Too`
    path = "/requirements/1/reviews"
    expect lead().post(path, before + `\n  vague"}`).text_at("note") == "Too\n  vague"
    expect lead().post(path, before + " ".repeat(2000) + `vague"}`).status() == 400
  })
}
