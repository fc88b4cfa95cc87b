// The routes that link tests to conditions, and record their results.
import error
import format { Flat }
import json { Json }
import sql { Row }
import time
import server/db { Page, Tx }
import server/http { Created }
import server/owned
import server/row
import server/row_ids { Id }
import server/verbs { Verbs }
import ./access { Bearer, Member, Results }
import ./condition_views { ConditionView }
import ./conditions { ConditionRow }
import ./evidence { Basis, Condition, Evidence, Outcome }
import ./late_results
import ./lineage
import ./names { TestName }
import ./refusals
import ./saving
import ./wordings { Remark }

pub fn add_routes(edit router: http.Router<Bearer>) {
  router.change("PUT /conditions/:id/tests/:test", link_test)
  router.change("DELETE /conditions/:id/tests/:test", unlink_test)
  router.change("POST /conditions/:id/tests/:test/results", record_result)
  router.change("POST /tests/:test/results", record_report)
  router.query("GET /results/:id", show_result)
  router.read("GET /tests/:test/results", list_results)
}

fn link_test(_: Member, edit tx: Tx, id: Int, test: TestName) -> ConditionView {
  stored = conditions.find(edit tx, id)
  saving.change(edit tx, stored, condition => condition.link(test))
  condition_views.view(edit tx, id)
}

fn unlink_test(caller: Member, edit tx: Tx, id: Int, test: TestName) -> ConditionView {
  claim before Condition.unlink(_, named, may_drop_failure) {
    named == test and may_drop_failure == caller.is_lead
  }

  stored = conditions.find(edit tx, id)
  saving.change(edit tx, stored, condition => condition.unlink(test, caller.is_lead))
  condition_views.view(edit tx, id)
}

// `reference` says where to find the run, as by a build number or the address of its log.
data NewResult is Json {
  wording_id: Int,
  outcome: Outcome,
  reference: Remark? = none,
  ran_at: Text? = none,
}

// `time.parse` also takes the offsets +hh and +hhmm, which RFC 3339 doesn't.
fn parse_rfc3339(text: Str) -> Moment? {
  parsed = try time.parse(text)
  offset = text.last_bytes(6).bytes
  if offset is ['+' | '-', _, _, ':', _, _] | [_, _, _, _, _, 'Z' | 'z'] { parsed } else { none }
}

// The future is judged by the database's clock, which also stamps each report. So a result with no
// time never ran before one that's already stored, whatever each server's own clock says.
fn time_of_run(edit tx: Tx, sent: Str) -> Moment {
  ran_at =
    error.check_field("ran_at", parse_rfc3339(sent), "must be an RFC 3339 time with an offset")
  now = row.required(tx.one<Moment>("select now()"))
  error.check_field("ran_at", if ran_at <= now { ran_at } else { none }, "can't be in the future")
}

data TestResult is Json, Row {
  id: Id<Results>,
  test: Text,
  condition_id: Int,
  wording_id: Int,
  outcome: Outcome,
  reference: Text?,
  reported_by: Int,
  reported_at: Moment,
  ran_at: Moment,
}

const shown_columns: Sql = """
  id, test, condition_id, wording_id, outcome, reference, reported_by, reported_at,
  coalesce(ran_at, reported_at) as ran_at
  """

fn all_results() -> sql.Rows<TestResult> { "select {shown_columns} from {access.results()}" }

// What its sender says of a run. One with no `ran_at` ran when it was reported.
data Run { test: Text, outcome: Outcome, reference: Text?, ran_at: Moment?, reported_by: Int }

// Saves a result for each condition, on the basis that's beside it. The rows have to be in order of
// id, since the results are returned in that order.
fn Run.save(self, edit tx: Tx, rows: [ConditionRow], bases: [Basis]) -> List<TestResult> {
  added = tx.execute_all<TestResult>("""
    insert into {access.results()}
      (test, condition_id, wording_id, arrived_stale, outcome, reference, reported_by, ran_at)
    select {@test}, id, wording_id, is_stale, {@outcome}, {@reference}, {@reported_by}, {@ran_at}
    from unnest(
      {rows.map(it => it.id)}::bigint[],
      {bases.map(it => it.wording)}::bigint[],
      {bases.map(it => it.is_stale)}::boolean[]
    ) as covered (id, wording_id, is_stale)
    returning {shown_columns}
    """)

  added.sorted_by(it => it.condition_id)
}

// One of those results, as its condition judges it.
fn Run.evidence(self, saved: TestResult, basis: Basis) -> Evidence {
  Evidence {
    result_id: saved.id.value,
    wording: basis.wording,
    outcome: @outcome,
    ran_at: @ran_at else saved.reported_at,
    is_stale: basis.is_stale,
  }
}

// Callers can see that a refused result uses up an id, and that one whose reference can't be stored
// gets 400 ahead of any 409. This keeps both, without saving anything.
fn Run.discard(self, edit tx: Tx) {
  tx.execute("select nextval('result_id_seq'), {@reference}::text")
}

// `overtaken_by` is the result that the condition holds instead, if this one was kept out.
data Recorded is Json { added: Flat<TestResult>, overtaken_by: Int? }

fn record_result(
  caller: Member,
  edit tx: Tx,
  id: Int,
  test: TestName,
  new: NewResult,
) -> Created<Recorded> {
  // It's judged by the sender's outcome and wording, or on the basis that was found for its time.
  claim before Condition.record(_, named, given) {
    named == test
      and given.outcome == new.outcome
      and if new.ran_at is none {
        given.wording == new.wording_id and not given.is_stale
      } else {
        last late_results.for_single(_, _, asked, seen, _) returned found
          and asked == test
          and seen == new.wording_id
          and given.wording == found.wording
          and given.is_stale == found.is_stale
      }
  }

  ran_at = if new.ran_at is some(sent) { time_of_run(edit tx, sent) } else { none }
  run = Run {
    test,
    outcome: new.outcome,
    reference: new.reference,
    ran_at,
    reported_by: caller.account,
  }

  // A rig may not have heard of a split or a merge.
  addressed = conditions.find(edit tx, id)
  live = lineage.live_heir(edit tx, addressed)
  basis = if ran_at is some(began) {
    late_results.for_single(edit tx, live, test, new.wording_id, began)
  } else {
    Basis { wording: new.wording_id, is_stale: false }
  }

  before = conditions.load(edit tx, [live])[0]
  if before.refusal(test, basis) is some(refusal) {
    run.discard(edit tx)
    fail refusals.error_for(refusal)
  }

  added = run.save(edit tx, [live], [basis])[0]
  var after = copy before
  overtaken_by = after.record(test, run.evidence(added, basis)) catch _ {
    panic("it wasn't refused")
  }

  saving.save(edit tx, before, after)
  Created(Recorded { added: Flat(added), overtaken_by })
}

// A whole run of a test, which gives a result to each live condition that the test covers.
data NewReport is Json { outcome: Outcome, ran_at: Text, reference: Remark? = none }
data Report is Json { items: List<Recorded> }

fn record_report(caller: Member, edit tx: Tx, test: TestName, new: NewReport) -> Created<Report> {
  // Each condition is judged by the sender's outcome, on the basis that was found for it.
  claim before saving.record_all(_, covered, named, given) {
    named == test
      and given.size == covered.size
      and last late_results.for_report(_, asked_of, asked, began) returned found
      and asked_of == covered
      and asked == test
      and every at in 0..given.size {
        given[at].outcome == new.outcome
          and given[at].ran_at == began
          and given[at].wording == found[at].wording
          and given[at].is_stale == found[at].is_stale
      }
  }

  ran_at = time_of_run(edit tx, new.ran_at)
  run = Run {
    test,
    outcome: new.outcome,
    reference: new.reference,
    ran_at,
    reported_by: caller.account,
  }

  rows = tx.all<ConditionRow>("select * from {conditions.covered_by(test)} order by id")
  if rows.is_empty() {
    fail error.conflict("That test doesn't cover any live condition.", code: "not_linked")
  }

  bases = late_results.for_report(edit tx, rows, test, ran_at)
  added = run.save(edit tx, rows, bases)
  judged = List.filled_by(rows.size, at => run.evidence(added[at], bases[at]))
  overtaken_by = saving.record_all(edit tx, rows, test, judged)
  Created(Report {
    items: List.filled_by(added.size, at => {
      Recorded { added: Flat(added[at]), overtaken_by: overtaken_by[at] }
    }),
  })
}

fn show_result(_: Member, edit tx: Tx, id: Int) -> TestResult {
  error.found(tx.find<TestResult>(all_results(), id))
}

fn list_results(_: Member, test: TestName, paging: owned.Wanted<100>) -> Page<TestResult> {
  db.page<TestResult>(all_results().where("test = {test}"), "id desc", paging.page())
}
