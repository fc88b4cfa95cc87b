// No route sends these statements. They check that the database would refuse a future one that did.
import keys
import sql
import server/scenarios
import server/test_db
import ./helpers {
  add_requirement, link, review, reword, run_test, split_into, test_keys, with_server, wording_of,
}

with scenarios
with Keys, keys.KeyChecks = test_keys()

// Sends the statements as one transaction, and returns the error's text, or "saved".
fn outcome_of(statements: [Sql]) -> Text {
  with db.Pool = db.new_pool(), db.Db = test_db.of_scene() {
    db.transaction(tx => {
      for statement in statements { tx.execute(db.unchecked(statement)) }
    }) catch refusal {
      return "{refusal}"
    }
  }

  "saved"
}

test "the database refuses a write that breaks a rule" {
  with_server(() => {
    // Conditions 1 and 2 are retired, and became 3, which passes, and 4.
    (number, ids) = add_requirement(["a", "b"])
    run_test(ids[0], "HIL-1", "passed")
    _ = split_into(number, [[ids[0]], [ids[1]]])
    expect outcome_of(["update requirement set title = 'Trip' where number = 2"]) == "saved"

    writes: List<(Sql, Text)> = [
      ("update wording set high = 5", "wording_is_final"),
      ("update result set reference = 'x'", "result_is_final"),
      ("update condition set status = 'passing' where id = 4", "passing_matches_the_evidence"),
      ("update condition set status = 'stale' where id = 3", "passing_matches_the_evidence"),
      ("update condition set wording_id = 2 where id = 3", "passing_matches_the_evidence"),
      ("delete from link where condition_id = 3", "passing_matches_the_evidence"),
      ("delete from condition where id = 2", "condition_is_kept"),
      ("insert into requirement (title) values ('Empty')", "requirement_has_a_condition"),
      ("update requirement set title = 'Reused' where number = 1", "retirement_is_final"),
      ("update condition set became = 3 where id = 2", "heir_is_final_later_and_identical"),
      (
        "update requirement set retired_by = 'split', retired_at = now() where number = 2",
        "retired_conditions_lead_on",
      ),
    ]

    for (statement, rule) in writes { expect outcome_of([statement]).contains(rule) }
  })
}

// Requirement 1 has conditions 1 and 2, and requirement 2 has 3, which is 1's twin. The results are
// numbered in this order. Every condition has a failure, so none of the slips below changes a
// status.
fn add_overlapping_pair() {
  _ = (add_requirement(["a", "b"]), add_requirement(["a"]))
  run_test(1, "PASSED", "passed")
  run_test(1, "DISPUTED", "failed")
  run_test(2, "STALE", "passed")
  run_test(3, "DISPUTED", "passed")
  _ = (link(1, "NOT-RUN"), review(1, [(1, wording_of(1)), (2, wording_of(2))]), reword(2, "b", 15))
  for id in 1..=3 { run_test(id, "FAILED", "failed") }
}

// Copies a condition and its links, as `heir` in requirement `successor`.
fn copy_by_hand(source: Int, heir: Int, successor: Int) -> List<Sql> {
  [
    """
      insert into requirement (number, title) overriding system value values ({successor}, 'New')
      on conflict do nothing
      """,
    """
      insert into condition (id, requirement, wording_id, status)
      select {heir}, {successor}, wording_id, status from condition where id = {source}
      """,
    "insert into link select {heir}, test, result_id, is_stale from link where condition_id = {source}",
    """
      insert into review_link
      select {heir}, review_id, is_stale from review_link where condition_id = {source}
      """,
    "update condition set became = {heir} where id = {source}",
  ]
}

fn retire_by_hand(numbers: List<Int>, by: Text) -> List<Sql> {
  ["update requirement set retired_by = {by}, retired_at = now() where number = any({numbers})"]
}

fn split_by_hand() -> List<Sql> {
  copy_by_hand(1, 11, 10) + copy_by_hand(2, 21, 20) + retire_by_hand([1], "split")
}

// Conditions 1 and 3 fold into 11, which gets the links of the one that's `kept`.
fn merge_by_hand(kept: Int, folded: Int) -> List<Sql> {
  fold: List<Sql> = [
    """
      insert into link select 11, test, result_id, is_stale from link where condition_id = {folded}
      on conflict do nothing
      """,
    """
      insert into review_link
      select 11, review_id, is_stale from review_link where condition_id = {folded}
      """,
    "update condition set became = 11 where id = {folded}",
  ]

  copy_by_hand(kept, 11, 10) + fold + copy_by_hand(2, 12, 10) + retire_by_hand([1, 2], "merge")
}

test "the database refuses a split that loses or makes up anything, and takes one that doesn't" {
  with_server(() => {
    add_overlapping_pair()
    slips: List<(Sql, Text)> = [
      (
        "insert into condition (requirement, wording_id, status) values (20, 1, 'unlinked')",
        "successors_hold_only_their_share",
      ),
      ("delete from link where condition_id = 11 and test = 'NOT-RUN'", "heir_keeps_links"),
      ("delete from link where condition_id = 11 and test = 'DISPUTED'", "heir_keeps_links"),
      (
        "update link set result_id = 4 where condition_id = 11 and result_id = 2",
        "heir_keeps_links",
      ),
      (
        "update link set is_stale = true where condition_id = 11 and result_id = 1",
        "heir_keeps_links",
      ),
      (
        "update link set result_id = null where condition_id = 21 and result_id = 3",
        "heir_keeps_links",
      ),
      ("update link set is_stale = false where condition_id = 21", "heir_has_no_other_evidence"),
      ("insert into link values (21, 'NOT-RUN', null, false)", "heir_has_no_other_evidence"),
      ("delete from review_link where condition_id = 11", "heir_has_the_same_reviews"),
      (
        "update review_link set is_stale = false where condition_id = 21",
        "heir_has_the_same_reviews",
      ),
    ]

    for (slip, rule) in slips { expect outcome_of(split_by_hand() + [slip]).contains(rule) }
    expect outcome_of(split_by_hand()) == "saved"
  })
}

test "the database refuses a merge that hides a failure behind its twin's pass" {
  with_server(() => {
    add_overlapping_pair()
    expect outcome_of(merge_by_hand(kept: 3, folded: 1)).contains("heir_keeps_links_and_failures")
    expect outcome_of(merge_by_hand(kept: 1, folded: 3)) == "saved"
  })
}

test "the database only takes a split from one to several, and a merge from two to one" {
  with_server(() => {
    add_overlapping_pair()
    into_one = copy_by_hand(1, 11, 10) + copy_by_hand(2, 12, 10)
    into_two = copy_by_hand(1, 11, 10) + copy_by_hand(2, 21, 20) + copy_by_hand(3, 22, 20)
    for statements in [
      into_one + retire_by_hand([1], "split"),
      into_one + retire_by_hand([1], "merge"),
      into_two + retire_by_hand([1, 2], "split"),
      into_two + retire_by_hand([1, 2], "merge"),
    ] {
      expect outcome_of(statements).contains("successors_hold_only_their_share")
    }
  })
}
