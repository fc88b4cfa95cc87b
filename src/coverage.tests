import keys
import server/scenarios
import ./evidence { Status }
import ./helpers {
  add_requirement, heir_of, ints_in, lead, link, listed, merge_pair, pages, reword, run_test,
  split_into, take_baseline, test_keys, with_server,
}

with scenarios
with Keys, keys.KeyChecks = test_keys()

test "the lead's list has each condition that isn't passing, and says why" {
  with_server(() => {
    (_, ids) = add_requirement(["passes", "unlinked", "not run", "stale", "fails"])
    (other, more) = add_requirement(["passes"])
    run_test(ids[0], "HIL-1", "passed")
    _ = link(ids[2], "HIL-1")
    run_test(ids[3], "HIL-2", "passed")
    _ = reword(ids[3], "stale", 15)
    run_test(ids[4], "HIL-2", "failed")

    gaps = lead().get("/gaps")
    expect listed("/gaps") == ids[1..] + more
    expect [0, 1, 2, 3].map(at => gaps.text_at("items.{at}.status"))
      == ["unlinked", "not_run", "stale", "failing"]
    expect listed("/gaps?status=stale") == [ids[3]]
    expect listed("/gaps?requirement={other}") == more
    expect lead().get("/gaps?requirement=99").status() == 404
    expect listed("/gaps?after={lead().get("/gaps?limit=4").text_at("next")}") == more
  })
}

// Adds a requirement with two conditions in each status, and returns its number and their ids.
fn add_every_status() -> (Int, List<(Int, Status)>) {
  statuses = Status.all[..] + Status.all
  (number, ids) = add_requirement("a b c d e f g h i j k l".words().list())
  for at, id in ids {
    match statuses[at] {
      :unlinked => {}
      :not_run => _ = link(id, "HIL-1")
      :passing | :stale => run_test(id, "HIL-1", "passed")
      :failing | :stale_failure => run_test(id, "HIL-1", "failed")
    }

    if statuses[at] is :stale | :stale_failure { _ = reword(id, "reworded {id}") }
  }

  (number, List.filled_by(ids.size, at => (ids[at], statuses[at])))
}

test "the lead's list and a baseline's are complete under every filter, on pages of any size" {
  (list, only_gaps) =
    each(("/gaps", true), ("/baselines/R1/gaps", true), ("/baselines/R1/conditions", false))
  with_server(() => {
    // One requirement stays as it was added. The other's conditions retire, and have heirs.
    ((kept, ours), (retired, theirs)) = (add_every_status(), add_every_status())
    ids = theirs.map(((id, _)) => id)
    successors = ints_in(split_into(retired, [ids[..8], ids[8..]]), "successors", "number")
    var live = ours.map(((id, status)) => (kept, id, status))
    for at, (id, status) in theirs { live.push((successors[at / 8], heir_of(id), status)) }
    _ = take_baseline("R1")

    for number in [none, some(kept), some(successors[0]), some(successors[1])] {
      for status in [none] + Status.all.map(it => some(it)) {
        expected = live
          .filter(((holder, _, actual)) => {
            (actual is not :passing or not only_gaps)
              and (number else holder) == holder
              and (status else actual) == actual
          })
          .map(((_, id, _)) => id)

        query = "requirement={number.map(it => "{it}") else ""}&status={status?.name else ""}"
        for limit in [1, 2, 7, 100] {
          expect pages("{list}?{query}&limit={limit}").flat_map(page => page) == expected
        }
      }
    }
  })
}

test "a gap is still listed if it's split or merged while the lead is between pages" {
  with_server(() => {
    ((first, ours), (second, theirs)) = (add_requirement(["a", "b"]), add_requirement(["c"]))
    (third, others) = add_requirement(["d"])
    page = lead().get("/gaps?limit=1")
    _ = (split_into(first, [[ours[0]], [ours[1]]]), merge_pair(second, third))

    expect pages("/gaps?limit=1", page.text_at("next")).flat_map(ids => ids)
      == (ours + theirs + others).map(id => heir_of(id))
  })
}

test "a test can ask which conditions it covers" {
  with_server(() => {
    (_, ids) = add_requirement(["a", "b", "c"])
    for (at, name) in [(0, "HIL-1"), (1, "HIL-2"), (2, "HIL-1")] { _ = link(ids[at], name) }
    expect listed("/tests/HIL-1/conditions") == [ids[0], ids[2]]
    expect listed("/tests/HIL-3/conditions").is_empty()
  })
}
