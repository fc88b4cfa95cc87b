import keys
import sql
import tasks
import server/scenarios { Reply, checkpoint, kill, set_peer, start, wait }
import server/test_db
import ./helpers {
  add_fuel, add_requirement, fuel, heir_of, ints_in, is_verified, lead, link, listed, logged,
  merge_pair, migrations_before, post_requirement, read_clock, reword, run_test, send_report,
  send_result, split_into, status_of, statuses_of, test_keys, with_fuel, with_rigs, with_server,
  wording_json, wording_of,
}
import ./main

with scenarios
with Keys, keys.KeyChecks = test_keys()

test "a run from before a limit changed is stale for that condition, and counts for the others" {
  (outcome, expected) =
    each(("passed", "stale passing passing"), ("failed", "stale_failure failing failing"))

  with_rigs(() => {
    run_test(3, "HIL-9", "passed")
    began = read_clock()
    _ = (reword(1, fuel, 15), reword(2, "An overspeed  is logged"))

    reply = send_report("HIL-204", outcome, began)
    expect reply.status() == 201 and not reply.contains("overtaken_by")
    expect ints_in(reply, "items", "wording_id") == [1, 2, 2]
    expect statuses_of([1, 2, 4]).join(" ") == expected and not is_verified(1)

    _ = send_report("HIL-204", "passed")
    expect is_verified(1)
  })
}

test "a late result names the wording of its time, and stays stale though that's changed back" {
  with_rigs(() => {
    runs = [15, 10, 20].map(most_ms => {
      began = read_clock()
      _ = reword(1, fuel, most_ms)
      began
    })

    for at, wording in [1, 4, 5] {
      expect send_report("HIL-204", "passed", runs[at]).int_at("items.0.wording_id") == wording
      expect status_of(1) == "stale"
    }
  })
}

test "a pass from before a rewording doesn't clear a failure" {
  with_rigs(() => {
    failure = send_report("HIL-204", "failed").int_at("items.0.id")
    began = read_clock()
    _ = reword(1, fuel, 15)
    run_test(1, "HIL-9", "passed")
    expect send_report("HIL-204", "passed", began).int_at("items.0.overtaken_by") == failure
    expect statuses_of([1, 2]) == ["stale_failure", "passing"]
  })
}

test "a rewording is found through splits and merges, and for a test that's linked afterward" {
  with_rigs(() => {
    began = read_clock()
    _ = (reword(1, fuel, 15), split_into(1, [[1], [2, 3]]))
    _ = merge_pair(3, 2)
    live = heir_of(heir_of(1))
    _ = (reword(live, fuel, 10), link(live, "HIL-1"))

    for test in ["HIL-204", "HIL-1"] { _ = send_report(test, "passed", began) }
    expect lead().get("/tests/HIL-1/results").int_at("items.0.wording_id") == 1
    expect statuses_of([live, heir_of(2), heir_of(4)]) == ["stale", "passing", "passing"]
  })
}

test "after twins fold, a run counts only if its test covered the one that wasn't reworded" {
  (reworded, steady) = each((1, 2), (2, 1))
  with_server(() => {
    for id in 1..=2 {
      _ = add_requirement([if id == steady { "new" } else { "old" }])
    }

    _ = (link(reworded, "REWORDED"), link(steady, "STEADY"), link(1, "BOTH"), link(2, "BOTH"))
    began = read_clock()
    _ = (reword(reworded, "new"), merge_pair(1, 2), link(3, "NEITHER"))

    for test in ["BOTH", "NEITHER", "REWORDED", "STEADY"] { _ = send_report(test, "passed", began) }
    shown = lead().get("/conditions/3")
    expect [0, 1, 2, 3].map(at => shown.text_at("tests.{at}.status"))
      == ["passing", "stale", "stale", "passing"]
  })
}

test "a report that races a rewording never verifies the new limit" {
  with_rigs(() => {
    began = read_clock()
    statuses = simulate(only: [], () => tasks.map_index(2, at => {
      if at == 0 { return reword(1, fuel, 15).status() }
      send_report("HIL-204", "passed", began).status()
    }))

    expect statuses == [200, 201] and statuses_of([1, 2]) == ["stale", "passing"]
    expect ints_in(lead().get("/tests/HIL-204/results"), "items", "wording_id") == [2, 2, 1]
  })
}

test "a rewording that was refused, or a new title, doesn't make a run stale" {
  with_fuel(() => {
    expect lead().post("/requirements/1/conditions", wording_json(fuel, 15)).status() == 201
    began = read_clock()
    refused = reword(1, fuel, 15)
    expect refused.status() == 409 and refused.text_at("code") == "duplicate_condition"
    expect lead().put("/requirements/1/title", `{"title":"Trip"}`).status() == 200

    expect ints_in(send_report("HIL-204", "passed", began), "items", "wording_id") == [1]
    expect status_of(1) == "passing"
  })
}

test "a rewording that's sent again with its key doesn't make a run stale" {
  with_fuel(() => {
    keyed = lead().with_header("idempotency-key", "k")
    first = reword(1, fuel, 15, keyed)
    _ = reword(1, fuel, 10)
    began = read_clock()
    again = reword(1, fuel, 15, keyed)
    expect again.status() == 200 and again.body == first.body and wording_of(1) == 3

    expect ints_in(send_report("HIL-204", "passed", began), "items", "wording_id") == [3]
    expect status_of(1) == "passing"
  })
}

test "in an older database, a run only counts from when the wording is known to have stood" {
  // An hour ago, condition 1 got a pass that's still current. Condition 2's is stale, and 3 has
  // none.
  stored: Sql = """
    with w as (insert into wording (text, unit) values ('a', ''), ('b', ''), ('c', ''), ('d', '')),
      q as (insert into requirement (title) values ('Old')),
      c as (
        insert into condition (requirement, wording_id, status)
        values (1, 1, 'passing'), (1, 2, 'passing'), (1, 3, 'not_run')),
      r as (
        insert into result (test, condition_id, wording_id, outcome, reported_by)
        values ('HIL-1', 1, 1, 'passed', 1), ('HIL-1', 2, 2, 'passed', 1))
    insert into link
    values (1, 'HIL-1', 1, false), (2, 'HIL-1', 2, false), (3, 'HIL-1', null, false)
    """

  reworded: Sql = """
    with l as (update link set is_stale = true where condition_id = 2)
    update condition set wording_id = 4, status = 'stale' where id = 2
    """

  before_reports = migrations_before("alter table result add arrived_stale")
  test_db.run(main.main, before_reports, inserts: [stored, reworded], () => {
    now = Moment.from_ms(checkpoint().at)
    for id in 1..=3 { _ = link(id, "HIL-2") }
    for (began, expected) in [
      ("{now - 2h}", "stale stale stale"),
      ("{now - 30m}", "passing stale stale"),
      (read_clock(), "passing passing passing"),
    ] {
      _ = send_report("HIL-2", "passed", began)
      held = [1, 2, 3].map(id => lead().get("/conditions/{id}").text_at("tests.1.status"))
      expect held.join(" ") == expected
    }
  })
}

// ## Conditions that were added after a run began

fn add_logging() -> Reply {
  lead().post("/requirements/1/conditions", wording_json(logged))
}

test "a report is stale for a condition that was added after its run began, and a single result isn't" {
  with_fuel(() => {
    began = read_clock()
    _ = link(add_fuel(15), "HIL-204")
    expect ints_in(send_report("HIL-204", "passed", began), "items", "wording_id") == [1, 2]
    expect statuses_of([1, 2]) == ["passing", "stale"] and listed("/gaps") == [2]

    expect send_result(2, "HIL-204", 2, "passed", ran_at: began).status() == 201
    expect status_of(2) == "passing"
  })
}

test "a twin that was added after a run began doesn't let its pass clear a failure" {
  with_fuel(() => {
    failure = send_report("HIL-204", "failed").int_at("items.0.id")
    began = read_clock()
    _ = (reword(1, fuel, 15), link(add_fuel(15), "HIL-204"), merge_pair(1, 2))

    late = send_report("HIL-204", "passed", began)
    expect ints_in(late, "items", "overtaken_by") == [failure] and status_of(3) == "stale_failure"
    _ = send_report("HIL-204", "passed")
    expect status_of(3) == "passing"
  })
}

test "a split, a merge or a link doesn't add a condition" {
  with_fuel(() => {
    _ = add_logging()
    began = read_clock()
    _ = (link(2, "HIL-204"), split_into(1, [[1], [2]]))
    _ = (link(add_fuel(20), "HIL-204"), merge_pair(2, 4))
    expect ints_in(send_report("HIL-204", "passed", began), "items", "condition_id") == [4, 6]
    expect statuses_of([4, 6]) == ["passing", "passing"]
  })
}

test "a report names an added condition's first wording, unless a twin had an earlier one" {
  with_fuel(() => {
    _ = add_logging()
    began = read_clock()
    _ = (link(add_fuel(10), "HIL-204"), reword(3, fuel, 15), reword(1, fuel, 15))
    expect ints_in(send_report("HIL-204", "passed", began), "items", "wording_id") == [1, 3]

    // After the split, the twin that was added has the lower id.
    _ = (split_into(1, [[1], [2]]), merge_pair(2, 3))
    expect ints_in(send_report("HIL-204", "passed", began), "items", "wording_id") == [1]
  })
}

// ## Single results

test "a single pass from before a rewording is stale, though it names the new wording" {
  with_fuel(() => {
    began = read_clock()
    _ = reword(1, fuel, 15)
    late = send_result(1, "HIL-204", 2, "passed", ran_at: began)
    expect late.status() == 201 and late.int_at("wording_id") == 1 and status_of(1) == "stale"
    expect send_result(1, "HIL-204", 2, "passed").int_at("wording_id") == 2
      and status_of(1) == "passing"
  })
}

test "single results from before a wording was changed and changed back are stale" {
  with_fuel(() => {
    (first, second, third) = (read_clock(), read_clock(), read_clock())
    _ = (send_result(1, "HIL-204", 1, "failed", ran_at: third), reword(1, fuel, 25))
    _ = (send_result(1, "HIL-204", 2, "passed"), reword(1, fuel, 20))

    failure = send_result(1, "HIL-204", 1, "failed", ran_at: first).int_at("id")
    expect status_of(1) == "stale_failure"
    expect send_result(1, "HIL-204", 1, "passed", ran_at: second).int_at("overtaken_by") == failure
    expect status_of(1) == "stale_failure"
  })
}

test "after a merge, a single pass counts just if an unchanged twin would have taken it" {
  (twins_test, expected) = each(("HIL-204", "passing"), ("HIL-9", "stale"))
  with_fuel(() => {
    began = read_clock()
    _ = (reword(1, fuel, 15), link(add_fuel(15), twins_test), merge_pair(1, 2))
    expect send_result(1, "HIL-204", 2, "passed", ran_at: began).status() == 201
    expect status_of(3) == expected
  })
}

test "a twin that was added after a run began lets its single pass clear a failure" {
  with_fuel(() => {
    _ = send_result(1, "HIL-204", 1, "failed")
    began = read_clock()
    _ = (reword(1, fuel, 15), link(add_fuel(15), "HIL-204"), merge_pair(1, 2))
    expect status_of(3) == "stale_failure"

    late = send_result(1, "HIL-204", 2, "passed", ran_at: began)
    expect late.status() == 201 and not late.contains("overtaken_by")
    expect late.int_at("condition_id") == 3 and late.int_at("wording_id") == 2
    expect status_of(3) == "passing"
  })
}

test "in an older database, a single result is only held to the rewordings that were recorded" {
  stored: Sql = """
    with w as (insert into wording (text, unit) values ('a', ''), ('b', ''), ('c', ''), ('d', '')),
      q as (insert into requirement (title) values ('Old')),
      c as (
        insert into condition (requirement, wording_id, status)
        select 1, n, 'not_run' from generate_series(1, 3) n)
    insert into link select n, 'HIL-1', null, false from generate_series(1, 3) n
    """

  // The build that added reports assumed a rewording of each. Since then, it has recorded that 2
  // was reworded and changed back, and that 3 was reworded.
  history: List<Sql> = [
    """
      insert into rewording (condition_id, former_wording_id, reworded_at)
      select id, wording_id, now() - interval '1 hour' from condition
      """,
    "update condition set wording_id = 4 where id = 2",
    "update condition set wording_id = 2 where id = 2",
    "update condition set wording_id = 4 where id = 3",
  ]

  before_additions = migrations_before("alter table rewording add kind")
  test_db.run(main.main, before_additions, inserts: [stored] + history, () => {
    now = Moment.from_ms(checkpoint().at)
    for (began, named, expected) in [
      ("{now - 3h}", [1, 2, 3], "passing stale stale"),
      ("{now - 30m}", [1, 2, 4], "passing passing passing"),
    ] {
      added = [1, 2, 3].map(id => send_result(id, "HIL-1", wording_of(id), "passed", ran_at: began))
      expect added.map(it => it.int_at("wording_id")) == named
      expect statuses_of([1, 2, 3]).join(" ") == expected
    }
  })
}

// ## Single results that name an earlier wording

test "a late failure may name the wording that it saw, and holds the condition back" {
  with_fuel(() => {
    _ = (link(1, "HIL-9"), add_logging())
    began = read_clock()
    _ = (reword(1, "{fuel}.", 20), split_into(1, [[1], [2]]))
    expect send_result(1, "HIL-9", 3, "passed").status() == 201 and is_verified(2)

    for (wording, ran_at) in [(1, none), (1, some(read_clock())), (2, some(began))] {
      refused = send_result(1, "HIL-204", wording, "failed", ran_at: ran_at)
      expect refused.status() == 409 and refused.text_at("code") == "wording_changed"
    }

    late = send_result(1, "HIL-204", 1, "failed", ran_at: began)
    expect late.status() == 201
    expect late.int_at("condition_id") == 3 and late.int_at("wording_id") == 1
    expect status_of(3) == "stale_failure" and not is_verified(2)
  })
}

test "after twins fold, a single result may name what either said at its time, and nothing else" {
  with_fuel(() => {
    // When the run began, the three twins had wordings 1, 3 and 4. They fold at 4, and then get 6.
    _ = (link(add_fuel(30), "HIL-204"), reword(2, fuel, 25), link(add_fuel(15), "HIL-204"))
    began = read_clock()
    _ = (reword(1, fuel, 18), reword(1, fuel, 15), reword(2, fuel, 15))
    _ = (merge_pair(1, 2), merge_pair(3, 4))

    // The unchanged twin doesn't make a pass at another limit count.
    for wording in [1, 3] {
      expect send_result(1, "HIL-204", wording, "passed", ran_at: began).int_at("wording_id")
        == wording
      expect status_of(5) == "stale"
    }

    _ = reword(5, fuel, 10)
    expect [1, 2, 3, 4, 5, 6].map(
      it => send_result(5, "HIL-204", it, "failed", ran_at: began).status()
    ) == [201, 409, 201, 201, 409, 201]
  })
}

// ## Runs that begin while a change is being saved

fn has_wording(condition: Int, wording: Int) -> Bool {
  reply = lead().get("/conditions/{condition}")
  reply.status() == 200 and reply.int_at("wording.id") == wording
}

// Sends a change that gives the condition wording 2, through a slow database. Returns the last time
// after which the service still didn't show that.
fn last_time_before(condition: Int, change: concurrent fn() -> Reply) -> Text {
  set_peer("sql", :slow(10ms))
  times = tasks.map_index(30, at => {
    wait(10ms * at)
    now = read_clock()
    is_shown = if at == 0 { change().status() >= 300 } else { has_wording(condition, 2) }
    if is_shown { none } else { some(now) }
  })

  set_peer("sql", :ok)
  expect times.first() is some(some(_)) and times.last() is some(none)
  times.filter_map(it => it).last() else panic("the first is there")
}

test "a run that begins while a rewording is being saved is stale" {
  with_fuel(() => {
    began = last_time_before(1, () => reword(1, fuel, 15))
    expect send_report("HIL-204", "passed", began).status() == 201 and status_of(1) == "stale"
  })
}

// Each way for a condition to get wording 2.
table Change      | condition: Int {
  rewording       | 1
  new_condition   | 2
  new_requirement | 2
}

fn Change.send(self) -> Reply {
  (client, stated) = (lead().with_header("idempotency-key", "k"), wording_json(fuel, 15))
  match self {
    :rewording => client.put("/conditions/1/wording", stated)
    :new_condition => client.post("/requirements/1/conditions", stated)
    :new_requirement => post_requirement([stated], client)
  }
}

fn status_after_pass(condition: Int, began: Text) -> Text {
  _ = link(condition, "HIL-204")
  expect send_report("HIL-204", "passed", began).status() == 201
  status_of(condition)
}

test "whichever route brings a wording, a run only counts for it once the service shows it" {
  change = each(Change.all)
  with_fuel(() => {
    during = last_time_before(change.condition, () => change.send())
    after = read_clock()
    if change is :rewording {
      expect send_result(1, "HIL-204", 2, "passed", ran_at: during).int_at("wording_id") == 1
    }

    expect status_after_pass(change.condition, during) == "stale"
    expect status_after_pass(change.condition, after) == "passing"
  })
}

test "a run that begins while a rewording is being saved may name whichever wording it saw" {
  with_fuel(() => {
    set_peer("sql", :slow(10ms))
    seen = tasks.map_index(60, at => {
      wait(5ms * at)
      if at == 0 { _ = reword(1, fuel, 15) }
      before = read_clock()
      if wording_of(1) == 1 { (1, before) } else { (2, read_clock()) }
    })

    set_peer("sql", :ok)
    _ = reword(1, fuel, 10)
    for (wording, began) in seen {
      expect send_result(1, "HIL-204", wording, "failed", ran_at: began).int_at("wording_id")
        == wording
    }
  })
}

test "whatever fails during a change, an earlier run is stale, and one after its answer counts" {
  set_time_limit(5m)
  change = each(Change.rewording, Change.new_condition)
  with_fuel(() => {
    before = read_clock()

    // If the date went back, nothing could tell a later run from an earlier one.
    first = simulate(except: [:clock_jump], () => change.send())
    answer = if first.end is :status(200) | :status(201) { first } else { change.send() }

    // A try that was rolled back may have used up an id.
    (id, after) = (answer.int_at("id"), read_clock())
    expect status_after_pass(id, before) == "stale" and status_after_pass(id, after) == "passing"
  })
}

test "a rewording that was cut off only keeps runs stale until a restart, or for a minute" {
  set_time_limit(5m)
  restarts = each(false, true)
  with_fuel(() => {
    _ = simulate(only: [:lost_request, :lost_reply], () => reword(1, fuel, 15))
    if restarts {
      kill()
      start([])
    } else {
      wait(1m)
    }

    expect status_after_pass(1, read_clock()) == "passing"
  })
}
