// No route sends these statements. They check that the database would refuse a future one that did.
import keys
import sql
import server/db
import server/scenarios { wait }
import server/test_db
import ./evidence { Status }
import ./helpers {
  add_requirement, lead, link, migrations_before, review, reword, run_test, send_result, split_into,
  status_of, take_baseline, test_keys, with_baseline, with_server, wording_of,
}
import ./main

with scenarios
with Keys, keys.KeyChecks = test_keys()

// Sends the statements as one transaction, and returns the error's text, or "saved".
fn outcome_of(statements: [Sql]) -> Text {
  with db.Pool = db.new_pool(), db.Db = test_db.of_scene() {
    db.transaction(tx => {
      for statement in statements { tx.execute(db.unchecked(statement)) }
    }) catch refusal {
      return "{refusal}"
    }
  }

  "saved"
}

test "the database refuses a write that breaks a rule" {
  with_server(() => {
    // Conditions 1 and 2 are retired, and became 3, which passes, and 4.
    (number, ids) = add_requirement(["a", "b"])
    run_test(ids[0], "HIL-1", "passed")
    _ = split_into(number, [[ids[0]], [ids[1]]])
    _ = add_requirement(["c"])
    expect outcome_of(["update requirement set title = 'Trip' where number = 2"]) == "saved"

    writes: List<(Sql, Text)> = [
      ("update wording set high = 5", "wording_is_final"),
      ("update result set reference = 'x'", "result_is_final"),
      ("update condition set status = 'passing' where id = 4", "status_matches_the_evidence"),
      ("update condition set status = 'stale' where id = 3", "status_matches_the_evidence"),
      ("update condition set wording_id = 2 where id = 3", "status_matches_the_evidence"),
      ("delete from link where condition_id = 3", "status_matches_the_evidence"),
      ("with r as (delete from rewording) delete from condition where id = 2", "condition_is_kept"),
      ("insert into requirement (title) values ('Empty')", "requirement_has_a_condition"),
      ("update requirement set title = 'Reused' where number = 1", "retirement_is_final"),
      ("update condition set became = 3 where id = 2", "heir_is_final_later_and_identical"),
      ("update condition set requirement = 2 where id = 4", "condition_never_moves"),
      ("insert into condition values (9, 1, 3, 'unlinked', 9)", "condition_starts_live"),
      (
        "update requirement set retired_by = 'split', retired_at = now() where number = 2",
        "retired_conditions_lead_on",
      ),
    ]

    for (statement, rule) in writes { expect outcome_of([statement]).contains(rule) }
  })
}

// Requirement 1 has conditions 1 and 2, and requirement 2 has 3, which is 1's twin. The results are
// numbered in this order. Every condition has a failure, so none of the slips below changes a
// status.
fn add_overlapping_pair() {
  _ = (add_requirement(["a", "b"]), add_requirement(["a"]))
  run_test(1, "PASSED", "passed")
  run_test(1, "DISPUTED", "failed")
  run_test(2, "STALE", "passed")
  run_test(3, "DISPUTED", "passed")
  _ = (link(1, "NOT-RUN"), review(1, [(1, wording_of(1)), (2, wording_of(2))]), reword(2, "b", 15))
  for id in 1..=3 { run_test(id, "FAILED", "failed") }
}

fn copy_reviews(source: Int, heir: Int) -> Sql {
  """
    insert into review_link
    select {heir}, review_id, is_stale from review_link where condition_id = {source}
    """
}

// Copies a condition and its links, as `heir` in requirement `successor`.
fn copy_by_hand(source: Int, heir: Int, successor: Int) -> List<Sql> {
  [
    """
      insert into requirement (number, title) overriding system value values ({successor}, 'New')
      on conflict do nothing
      """,
    """
      insert into condition (id, requirement, wording_id, status)
      select {heir}, {successor}, wording_id, status from condition where id = {source}
      """,
    "insert into link select {heir}, test, result_id, is_stale from link where condition_id = {source}",
    copy_reviews(source, heir),
    "update condition set became = {heir} where id = {source}",
  ]
}

fn retire_by_hand(numbers: List<Int>, by: Text) -> List<Sql> {
  ["update requirement set retired_by = {by}, retired_at = now() where number = any({numbers})"]
}

fn split_by_hand() -> List<Sql> {
  copy_by_hand(1, 11, 10) + copy_by_hand(2, 21, 20) + retire_by_hand([1], "split")
}

// Conditions 1 and 3 fold into 11, which gets the links of the one that's `kept`.
fn merge_by_hand(kept: Int, folded: Int) -> List<Sql> {
  fold: List<Sql> = [
    """
      insert into link select 11, test, result_id, is_stale from link where condition_id = {folded}
      on conflict do nothing
      """,
    copy_reviews(folded, 11),
    "update condition set became = 11 where id = {folded}",
  ]

  copy_by_hand(kept, 11, 10) + fold + copy_by_hand(2, 12, 10) + retire_by_hand([1, 2], "merge")
}

test "the database refuses a split that loses or makes up anything, and takes one that doesn't" {
  with_server(() => {
    add_overlapping_pair()
    slips: List<(Sql, Text)> = [
      (
        "insert into condition (requirement, wording_id, status) values (20, 1, 'unlinked')",
        "successors_hold_only_their_share",
      ),
      ("delete from link where condition_id = 11 and test = 'NOT-RUN'", "heir_keeps_links"),
      ("delete from link where condition_id = 11 and test = 'DISPUTED'", "heir_keeps_links"),
      (
        "update link set result_id = 4 where condition_id = 11 and result_id = 2",
        "heir_keeps_links",
      ),
      (
        "update link set is_stale = true where condition_id = 11 and result_id = 1",
        "heir_keeps_links",
      ),
      (
        "update link set result_id = null where condition_id = 21 and result_id = 3",
        "heir_keeps_links",
      ),
      ("update link set is_stale = false where condition_id = 21", "heir_has_no_other_evidence"),
      ("insert into link values (21, 'NOT-RUN', null, false)", "heir_has_no_other_evidence"),
    ]

    for (slip, rule) in slips { expect outcome_of(split_by_hand() + [slip]).contains(rule) }

    // The stale review is left behind, and then arrives as a current one.
    unreviewed = split_by_hand().filter(statement => statement != copy_reviews(2, 21))
    revived: Sql = "insert into review_link values (21, 1, false)"
    expect outcome_of(unreviewed).contains("heir_has_the_same_reviews")
    expect outcome_of(unreviewed + [revived]).contains("heir_has_the_same_reviews")
    expect outcome_of(split_by_hand()) == "saved"
  })
}

test "the database refuses a merge that hides a failure behind its twin's pass" {
  with_server(() => {
    add_overlapping_pair()
    expect outcome_of(merge_by_hand(kept: 3, folded: 1)).contains("heir_keeps_links_and_failures")
    expect outcome_of(merge_by_hand(kept: 1, folded: 3)) == "saved"
  })
}

test "the database only takes a split from one to several, and a merge from two to one" {
  with_server(() => {
    add_overlapping_pair()
    into_one = copy_by_hand(1, 11, 10) + copy_by_hand(2, 12, 10)
    into_two = copy_by_hand(1, 11, 10) + copy_by_hand(2, 21, 20) + copy_by_hand(3, 22, 20)
    for statements in [
      into_one + retire_by_hand([1], "split"),
      into_one + retire_by_hand([1], "merge"),
      into_two + retire_by_hand([1, 2], "split"),
      into_two + retire_by_hand([1, 2], "merge"),
    ] {
      expect outcome_of(statements).contains("successors_hold_only_their_share")
    }
  })
}

test "the database refuses a rewording that leaves evidence current" {
  with_server(() => {
    _ = (add_requirement(["a"]), add_requirement(["b"]))
    run_test(1, "HIL-1", "passed")
    _ = review(1, [(1, 1)])

    rewording: Sql = "update condition set wording_id = 2, status = 'stale' where id = 1"
    marks: List<Sql> = ["update link set is_stale = true", "update review_link set is_stale = true"]
    for mark in marks {
      expect outcome_of([rewording, mark]).contains("rewording_makes_evidence_stale")
    }

    expect outcome_of(marks + [rewording]) == "saved"
  })
}

fn result_by_hand(condition: Int, wording: Int, outcome: Text) -> Sql {
  """
    insert into result (id, test, condition_id, wording_id, outcome, reported_by)
    values (10, 'HIL-1', {condition}, {wording}, {outcome}, 1)
    """
}

test "the database lets nothing but a new result make evidence current" {
  with_server(() => {
    // Condition 1 passed, and became 3. That was reworded and changed back, so the pass is stale.
    _ = add_requirement(["a", "b"])
    run_test(1, "HIL-1", "passed")
    _ = (review(1, [(1, 1)]), split_into(1, [[1], [2]]), reword(3, "b"), reword(3, "a"))

    // Condition 5 has the same wording, and the same story without the split. 6 has never run.
    _ = (add_requirement(["a"]), add_requirement(["a"]), link(6, "HIL-1"))
    run_test(5, "HIL-1", "passed")
    _ = (reword(5, "b"), reword(5, "a"))
    wait(1s)

    for (id, result) in [(3, 1), (5, 2), (6, 2)] {
      passing: Sql = "update condition set status = 'passing' where id = {id}"
      revivals: List<List<Sql>> = [
        ["update link set result_id = {result}, is_stale = false where condition_id = {id}"],
        [
          "delete from link where condition_id = {id}",
          "insert into link values ({id}, 'HIL-1', {result}, false)",
        ],
      ]

      for revival in revivals {
        expect outcome_of(revival + [passing]).contains("only_a_new_result_is_current")
      }
    }

    expect outcome_of(["update review_link set is_stale = false"])
      .contains("review_only_goes_stale")
    expect outcome_of(["update review_link set condition_id = 6 where is_stale"])
      .contains("review_only_goes_stale")
    expect outcome_of(["delete from review_link"]).contains("review_link_is_kept")

    // A new result counts for the condition that it was reported for, and for no other.
    renewal: List<Sql> = [
      result_by_hand(3, 1, "passed"),
      "update link set result_id = 10, is_stale = false where condition_id = 3",
      "update condition set status = 'passing' where id = 3",
    ]

    borrowing: List<Sql> = [
      "update link set result_id = 10 where condition_id = 6",
      "update condition set status = 'passing' where id = 6",
    ]

    expect outcome_of(renewal + borrowing).contains("only_a_new_result_is_current")
    expect outcome_of(renewal) == "saved"
  })
}

fn failure_by_hand(condition: Int, wording: Int) -> List<Sql> {
  [
    result_by_hand(condition, wording, "failed"),
    "update link set result_id = 10 where condition_id = {condition} and test = 'HIL-1'",
  ]
}

test "the database refuses a result that wouldn't count" {
  with_server(() => {
    // Condition 1 is retired, and became 3. Both are failing, and stay so.
    _ = add_requirement(["a", "b"])
    run_test(1, "HIL-2", "failed")
    _ = (link(1, "HIL-1"), split_into(1, [[1], [2]]))

    (left_out, against_another, retired) =
      ([result_by_hand(3, 1, "failed")], failure_by_hand(3, 2), failure_by_hand(1, 1))

    expect outcome_of(left_out).contains("new_result_counts")
    expect outcome_of(against_another).contains("new_result_counts")
    expect outcome_of(retired).contains("new_result_counts")
    expect outcome_of(failure_by_hand(3, 1)) == "saved"
  })
}

fn run_by_hand(condition: Int, outcome: Text, ran_at: Text) -> Sql {
  """
    insert into result (id, test, condition_id, wording_id, outcome, reported_by, ran_at)
    values ({condition + 100}, 'HIL-1', {condition}, 1, {outcome}, 1, {ran_at}::text::timestamptz)
    """
}

test "the database keeps a new result out exactly when the one that's held should stay" {
  with_server(() => {
    // Each has the held result, which ran at 10:00, and then the new one.
    for at, (held, is_stale, outcome, hour, is_kept_out) in [
      ("failed", false, "passed", "09", true),
      ("failed", false, "passed", "10", true),
      ("failed", false, "passed", "11", false),
      ("failed", false, "failed", "10", false),
      ("failed", true, "passed", "10", true),
      ("failed", true, "failed", "09", true),
      ("passed", false, "failed", "09", true),
      ("passed", false, "failed", "10", false),
      ("passed", false, "passed", "10", false),
      ("passed", true, "passed", "09", true),
      ("passed", true, "failed", "09", false),
    ] {
      id = at + 1
      _ = (add_requirement(["a"]), link(id, "HIL-1"))
      expect send_result(id, "HIL-1", 1, held, ran_at: "2024-01-09T10:00:00Z").status() == 201
      if is_stale { _ = (reword(id, "b"), reword(id, "a")) }

      added = run_by_hand(id, outcome, "2024-01-09T{hour}:00:00Z")
      status = if outcome == "passed" { Status.passing } else { Status.failing }
      counted: List<Sql> = [added, "update condition set status = {status} where id = {id}"]
      updated: List<Sql> = [
        "update link set result_id = {id + 100}, is_stale = false where condition_id = {id}",
      ]
      reinserted: List<Sql> = [
        "delete from link where condition_id = {id}",
        "insert into link values ({id}, 'HIL-1', {id + 100}, false)",
      ]

      if is_kept_out {
        expect outcome_of(counted + updated).contains("later_run_is_kept")
        expect outcome_of(counted + reinserted).contains("later_run_is_kept")
        expect outcome_of([added]) == "saved"
      } else {
        expect outcome_of([added]).contains("new_result_counts")
        expect outcome_of(counted + reinserted) == "saved"
      }
    }
  })
}

test "the database refuses every status but the one that the results give" {
  with_server(() => {
    // Condition n has the nth status.
    _ = (add_requirement(Status.all.map(status => status.name)), link(2, "HIL-1"))
    for id in 3..=6 {
      run_test(id, "HIL-1", if id <= 4 { "passed" } else { "failed" })
    }

    for id in [3, 5] { _ = reword(id, "reworded {id}") }

    for at, actual in Status.all {
      for stored in Status.all {
        outcome = outcome_of(["update condition set status = {stored} where id = {at + 1}"])
        expect outcome
          == if stored == actual {
            "saved"
          } else {
            "it broke the rule status_matches_the_evidence"
          }
      }
    }
  })
}

// Gives condition 1 a pass that arrived stale, and ran after any other.
fn stale_pass_by_hand() -> Sql {
  """
    insert into result (id, test, condition_id, wording_id, outcome, reported_by, arrived_stale)
    values (100, 'HIL-1', 1, 1, 'passed', 1, true)
    """
}

fn hold_by_hand(status: Status) -> List<Sql> {
  [
    stale_pass_by_hand(),
    "update link set result_id = 100, is_stale = {status is :stale}",
    "update condition set status = {status}",
  ]
}

test "the database never lets a pass that arrived stale count, or displace a result that does" {
  with_server(() => {
    _ = (add_requirement(["a"]), link(1, "HIL-1"))
    expect outcome_of(hold_by_hand(:passing)).contains("new_result_counts")
    for outcome in ["passed", "failed"] {
      run_test(1, "HIL-1", outcome)
      expect outcome_of(hold_by_hand(:stale)).contains("later_run_is_kept")
    }

    _ = reword(1, "b")
    expect outcome_of(hold_by_hand(:stale)).contains("later_run_is_kept")
    _ = (lead().delete("/conditions/1/tests/HIL-1"), link(1, "HIL-1"))
    expect outcome_of([stale_pass_by_hand()]).contains("new_result_counts")
    expect outcome_of(hold_by_hand(:stale)) == "saved"
  })
}

test "a result from before there was a ran_at ran when it was reported" {
  stored: Sql = """
    with w as (insert into wording (text, unit) values ('a', '')),
      q as (insert into requirement (title) values ('Old')),
      c as (insert into condition (requirement, wording_id, status) values (1, 1, 'failing')),
      r as (
        insert into result (test, condition_id, wording_id, outcome, reported_by)
        values ('HIL-1', 1, 1, 'failed', 1))
    insert into link values (1, 'HIL-1', 1, false)
    """

  before_ran_at = migrations_before("alter table result add ran_at")
  test_db.run(main.main, before_ran_at, inserts: [stored], () => {
    held = lead().get("/results/1")
    reported_at = held.text_at("reported_at")
    expect held.text_at("ran_at") == reported_at and status_of(1) == "failing"
    expect send_result(1, "HIL-1", 1, "passed", ran_at: reported_at).int_at("overtaken_by") == 1
    expect send_result(1, "HIL-1", 1, "passed").status() == 201 and status_of(1) == "passing"
  })
}

test "the database refuses any change to a baseline" {
  with_baseline(() => {
    writes: List<Sql> = [
      "update baseline set name = 'R2'",
      "update baseline_requirement set title = 'Trip'",
      "update baseline_condition set wording_id = 1",
      "update baseline_link set is_stale = true",
      "delete from baseline",
      "delete from baseline_requirement",
      "delete from baseline_condition",
      "delete from baseline_link",
      "insert into baseline_requirement values (1, 3, 'Late', false)",
      "insert into baseline_condition values (1, 4, 1, 1, 'unlinked')",
      "insert into baseline_link values (1, 3, 'HIL-1', null, false)",
      "insert into baseline_link values (2, 3, 'HIL-1', null, false)",
    ]

    for statement in writes { expect outcome_of([statement]).contains("baseline_is_final") }
  })
}

test "the database refuses a baseline whose counts don't agree with its lists" {
  counts = each([1, 0, 2, 1], [2, 0, 2, 1], [1, 1, 2, 1], [1, 0, 1, 1], [1, 0, 2, 2])
  with_server(() => {
    outcome = outcome_of([
      """
        insert into baseline
        values (1, 'R1', now(), 1, {counts[0]}, {counts[1]}, {counts[2]}, {counts[3]})
        """,
      "insert into baseline_requirement values (1, 1, 'Trip', false)",
      "insert into baseline_condition values (1, 1, 1, 1, 'passing'), (1, 2, 1, 2, 'stale')",
    ])

    expect outcome
      == if counts == [1, 0, 2, 1] { "saved" } else { "it broke the rule baseline_counts_agree" }
  })
}

test "a database from before there were baselines can have one taken" {
  stored: Sql = """
    with w as (insert into wording (text, unit) values ('a', '')),
      q as (insert into requirement (title) values ('Old')),
      c as (insert into condition (requirement, wording_id, status) values (1, 1, 'not_run'))
    insert into link values (1, 'HIL-1', null, false)
    """

  before_baselines = migrations_before("create table baseline (")
  test_db.run(main.main, before_baselines, inserts: [stored], () => {
    expect take_baseline("R1").int_at("gaps") == 1
    expect lead().get("/baselines/R1/gaps").body == lead().get("/gaps").body
  })
}
