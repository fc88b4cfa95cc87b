// No route sends these statements. They check that the database would refuse a future one that did.
import keys
import sql
import server/scenarios
import server/test_db
import ./helpers { add_requirement, run_test, split_into, test_keys, with_server }

with scenarios
with Keys, keys.KeyChecks = test_keys()

// Returns the error's text, or "saved".
fn outcome_of(statement: Sql) -> Text {
  with db.Pool = db.new_pool(), db.Db = test_db.of_scene() {
    _ = db.execute(db.unchecked(statement)) catch refusal { return "{refusal}" }
  }

  "saved"
}

test "the database refuses a write that breaks a rule" {
  with_server(() => {
    // Conditions 1 and 2 are retired, and became 3, which passes, and 4.
    (number, ids) = add_requirement(["a", "b"])
    run_test(ids[0], "HIL-1", "passed")
    _ = split_into(number, [[ids[0]], [ids[1]]])
    expect outcome_of("update requirement set title = 'Trip' where number = 2") == "saved"

    writes: List<(Sql, Text)> = [
      ("update wording set high = 5", "wording_is_final"),
      ("update result set reference = 'x'", "result_is_final"),
      ("update condition set status = 'passing' where id = 4", "passing_matches_the_evidence"),
      ("update condition set status = 'stale' where id = 3", "passing_matches_the_evidence"),
      ("update condition set wording_id = 2 where id = 3", "passing_matches_the_evidence"),
      ("delete from link where condition_id = 3", "passing_matches_the_evidence"),
      ("delete from condition where id = 2", "condition_is_kept"),
      ("insert into requirement (title) values ('Empty')", "requirement_has_a_condition"),
      ("update requirement set title = 'Reused' where number = 1", "retirement_is_final"),
      ("update condition set became = 3 where id = 2", "heir_is_final_later_and_identical"),
      (
        "update requirement set retired_by = 'split', retired_at = now() where number = 2",
        "retired_conditions_lead_on",
      ),
    ]

    for (statement, rule) in writes { expect outcome_of(statement).contains(rule) }
  })
}
