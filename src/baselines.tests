import json
import keys
import tasks
import time
import server/scenarios { Reply, kill, set_peer, start, wait }
import ./helpers {
  add_engineer, fuel, ints_in, lead, link, listed, merge_pair, reword, send_result, split_into,
  take_baseline, test_keys, with_baseline, with_server, with_token, wording_of,
}

with scenarios
with Keys, keys.KeyChecks = test_keys()

fn counts(baseline: Reply) -> List<Int> {
  ["requirements", "verified", "conditions", "gaps"].map(field => baseline.int_at(field))
}

fn names(page: Reply) -> List<Text> {
  List.filled_by(page.int_at("items.size"), at => page.text_at("items.{at}.name"))
}

test "a baseline records every live requirement, gaps or not, and anyone may read it" {
  with_baseline(() => {
    ann = add_engineer("ann")
    expect counts(ann.get("/baselines/R1")) == [2, 1, 3, 1]
    expect ann.get("/baselines/R1/requirements").json_at("items")
      == `[{"number":1,"title":"Overspeed","is_verified":true},`
        + `{"number":2,"title":"Overspeed","is_verified":false}]`

    _ = split_into(1, [[1], [2]])
    expect counts(take_baseline("R2")) == [3, 2, 3, 1]
    page = ann.get("/baselines/R2/requirements?limit=2")
    rest = ann.get("/baselines/R2/requirements?after={page.text_at("next")}")
    expect ints_in(page, "items", "number") == [2, 3] and ints_in(rest, "items", "number") == [4]
    for list in ["", "/requirements"] { expect ann.get("/baselines/R9{list}").status() == 404 }
  })
}

test "a baseline says who took it and when, and they're listed newest first" {
  with_server(() => {
    id = lead().post("/accounts", `{"name":"lee","role":"lead"}`).int_at("id")
    lee = with_token("lee", lead().post("/accounts/{id}/token", "").text_at("token"))
    taken = take_baseline("B", lee)
    expect taken.status() == 201 and taken.body == lead().get("/baselines/B").body
    expect taken.body
      == json.object()
        .put("name", "B")
        .put("taken_at", taken.text_at("taken_at"))
        .put("taken_by", id)
        .put("requirements", 0)
        .put("verified", 0)
        .put("conditions", 0)
        .put("gaps", 0)
        .finish()

    _ = (take_baseline("C"), take_baseline("A"))
    page = lead().get("/baselines?limit=2")
    expect names(page) == ["A", "C"]
    expect lead().get("/baselines?after={page.text_at("next")}").json_at("items")
      == "[{taken.body}]"
  })
}

test "only a lead takes a baseline, under a name that's valid and free" {
  with_baseline(() => {
    expect take_baseline("R2", add_engineer("ann")).status() == 403
    again = take_baseline("R1")
    expect again.status() == 409 and again.text_at("code") == "name_taken"
    for name in ["R 2", "", "a/b", "é", ".", "..", "x".repeat(101)] {
      expect take_baseline(name).status() == 400
    }

    for name in ["r1", "v1.2_rc-3:a", "...", "x".repeat(100)] {
      expect take_baseline(name).status() == 201
      expect lead().get("/baselines/{name}").text_at("name") == name
    }

    expect lead().delete("/baselines/R1").status() == 405
    expect lead().put("/baselines/R1", `{"name":"R2"}`).status() == 405
  })
}

test "a baseline that's asked for again under the same key gets the first reply" {
  with_baseline(() => {
    client = lead().with_header("idempotency-key", "release-2")
    (first, repeat) = (take_baseline("R2", client), take_baseline("R2", client))
    expect repeat.status() == 201 and repeat.body == first.body
  })
}

test "a baseline lists its conditions and its gaps as they were shown" {
  with_baseline(() => {
    gaps = add_engineer("ann").get("/baselines/R1/gaps")
    expect ints_in(gaps, "items") == [3] and gaps.text_at("items.0.status") == "unlinked"
    expect listed("/baselines/R1/conditions?requirement=1") == [1, 2]
    shown = [1, 2, 3].map(id => lead().get("/conditions/{id}").body)
    expect lead().get("/baselines/R1/conditions").json_at("items") == "[{shown.join(",")}]"

    for list in ["conditions", "gaps"] {
      expect lead().get("/baselines/R9/{list}").status() == 404
      expect lead().get("/baselines/R1/{list}?requirement=7").status() == 404
      expect lead().get("/baselines/R1/{list}?status=fine").status() == 400
    }
  })
}

fn all_of(name: Str) -> List<Text> {
  ["", "/requirements", "/conditions", "/gaps"].map(
    list => lead().get("/baselines/{name}{list}").body
  )
}

test "nothing that's done later changes what a baseline shows" {
  with_baseline(() => {
    as_taken = all_of("R1")

    // This ran before the baseline was taken, but wasn't uploaded until afterward.
    failure = send_result(1, "HIL-204", wording_of(1), "failed", ran_at: "2024-01-09T10:00:00Z")
    replies = [
      failure,
      lead().put("/requirements/1/title", `{"title":"Trip"}`),
      reword(1, fuel, 25),
      lead().delete("/conditions/2/tests/HIL-9"),
      link(3, "HIL-7"),
      split_into(1, [[1], [2]]),
      merge_pair(2, 4),
      take_baseline("R2"),
    ]

    expect replies.all(reply => reply.status() is 200 | 201)
    kill()
    start([])

    expect all_of("R1") == as_taken
    expect as_taken[1].contains(`{"number":1,"title":"Overspeed","is_verified":true}`)
    expect not as_taken[2].contains("became")
    expect listed("/baselines/R1/conditions?requirement=1") == [1, 2]
    expect lead().get("/baselines/R1/conditions?requirement=3").status() == 404
    expect lead().get("/baselines/R2/conditions?requirement=1").status() == 404
  })
}

// The counts, each requirement, and each condition with its tests.
fn contents(name: Str) -> (List<Int>, List<Text>) {
  (counts(lead().get("/baselines/{name}")), all_of(name)[1..])
}

type Write = failure | split | merge

fn Write.send(self) -> Reply {
  match self {
    :failure => send_result(1, "HIL-204", 1, "failed")
    :split => split_into(1, [[1], [2]])
    :merge => merge_pair(1, 2)
  }
}

test "a baseline has all of a write that lands between its statements, or none of it" {
  write = each(Write.all)
  var met = Set<Bool>()
  for lag in 0..8 {
    with_baseline(() => {
      set_peer("sql", :slow(10ms))
      (raced, written) = tasks.all(
        () => {
          wait(30ms * lag)
          take_baseline("raced")
        },
        () => write.send(),
      )

      expect [raced, written, take_baseline("after")].all(reply => reply.status() == 201)
      has_write = contents("raced") != contents("R1")
      expect not has_write or contents("raced") == contents("after")
      met.add(has_write)
    })
  }

  expect met.size == 2
}

test "baselines that race each other, a split and a result are in the order of what they show" {
  with_baseline(() => {
    statuses = simulate(only: [], () => tasks.map_index(4, at => match at {
      0 => Write.split.send().status()
      1 => Write.failure.send().status()
      else => take_baseline("R{at}").status()
    }))

    expect statuses == [201, 201, 201, 201]
    all = lead().get("/baselines")
    for count in ["requirements", "gaps"] {
      expect ints_in(all, "items", count).reversed().is_sorted()
    }

    expect time.parse(all.text_at("items.0.taken_at")) is some(newer)
      and time.parse(all.text_at("items.1.taken_at")) is some(older)
      and older <= newer

    [newest, previous, _] = names(all) else panic("there are three")
    expect lead().get("/baselines/{previous}/changes?to={newest}").status() == 200
  })
}

test "when two leads race for a name, only one gets it" {
  with_baseline(() => {
    statuses = simulate(only: [], () => tasks.map_index(2, _ => take_baseline("R2").status()))
    expect statuses.sorted() == [201, 409] and names(lead().get("/baselines")) == ["R2", "R1"]
  })
}

test "a baseline that takes seconds gets through while four rigs report, and so do they" {
  with_baseline(() => {
    set_peer("sql", :slow(150ms))
    _ = tasks.map_index(5, at => {
      if at == 4 {
        wait(1s)
        expect take_baseline("R2").status() == 201
        return
      }

      (id, test) = if at < 2 { (1, "HIL-204") } else { (2, "HIL-9") }
      for _ in 0..3 { expect send_result(id, test, id, "passed").status() == 201 }
    })
  })
}
