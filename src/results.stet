// The routes that link tests to conditions, and record their results.
import error
import json { Json }
import sql { Row }
import server/db { Page, Tx }
import server/http { Created }
import server/owned
import server/row
import server/row_ids { Id }
import server/verbs { Verbs }
import ./access { Bearer, Member, Results }
import ./conditions { ConditionView }
import ./evidence { Condition, Evidence, Outcome }
import ./lineage
import ./wordings { Remark }

pub fn add_routes(edit router: http.Router<Bearer>) {
  router.change("PUT /conditions/:id/tests/:test", link_test)
  router.change("DELETE /conditions/:id/tests/:test", unlink_test)
  router.change("POST /conditions/:id/tests/:test/results", record_result)
  router.query("GET /results/:id", show_result)
  router.read("GET /tests/:test/results", list_results)
}

// Tests live in other tools, and are known here by their names there, such as HIL-204.
pub type TestName = Text where is_test_name(it)

fn is_test_name(name: Str) -> Bool {
  1 <= name.size <= 100
    and name.bytes.all(byte => byte.is_letter() or byte.is_digit() or byte is '-' | '_' | '.' | ':')
}

fn link_test(_: Member, edit tx: Tx, id: Int, test: TestName) -> ConditionView {
  stored = conditions.find(edit tx, id)
  conditions.change(edit tx, stored, condition => condition.link(test))
  conditions.view(edit tx, id)
}

fn unlink_test(caller: Member, edit tx: Tx, id: Int, test: TestName) -> ConditionView {
  claim before Condition.unlink(_, named, may_drop_failure) {
    named == test and may_drop_failure == caller.is_lead
  }

  stored = conditions.find(edit tx, id)
  conditions.change(edit tx, stored, condition => condition.unlink(test, caller.is_lead))
  conditions.view(edit tx, id)
}

// `reference` says where to find the run, as by a build number or the address of its log.
data NewResult is Json { wording_id: Int, outcome: Outcome, reference: Remark? = none }

data TestResult is Json, Row {
  id: Id<Results>,
  test: Text,
  condition_id: Int,
  wording_id: Int,
  outcome: Outcome,
  reference: Text?,
  reported_by: Int,
  reported_at: Moment,
}

fn record_result(
  caller: Member,
  edit tx: Tx,
  id: Int,
  test: TestName,
  new: NewResult,
) -> Created<TestResult> {
  // The database can't check this, since the row below always has the condition's own wording.
  claim before Condition.record(_, named, latest) {
    named == test and latest.wording == new.wording_id and latest.outcome == new.outcome
  }

  // A rig may not have heard of a split or a merge.
  addressed = conditions.find(edit tx, id)
  stored = lineage.live_heir(edit tx, addressed)

  // If the run was against another wording, `record` refuses it, and this is rolled back.
  added = row.required(tx.execute_one<TestResult>("""
    insert into {access.results()} (test, condition_id, wording_id, outcome, reference, reported_by)
    values (
      {test}, {stored.id}, {stored.wording_id}, {new.outcome}, {new.reference}, {caller.account})
    returning *
    """))

  latest = Evidence { result_id: added.id.value, wording: new.wording_id, outcome: new.outcome }
  conditions.change(edit tx, stored, condition => condition.record(test, latest))
  Created(added)
}

fn show_result(_: Member, edit tx: Tx, id: Int) -> TestResult {
  error.found(tx.find<TestResult>(access.results(), id))
}

fn list_results(_: Member, test: TestName, paging: owned.Wanted<100>) -> Page<TestResult> {
  db.page<TestResult>(access.results().where("test = {test}"), "id desc", paging.page())
}
