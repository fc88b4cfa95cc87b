// The routes that take and read baselines. A baseline is a copy of every live requirement as it
// stood at one instant.
import error
import json { Json }
import sql { Row }
import server/db { Page, Tx }
import server/http { Created }
import server/owned
import server/row_ids
import server/verbs { Verbs }
import ./access { Bearer, Lead, Member }
import ./comparison { State }
import ./condition_views { ConditionView }
import ./conditions
import ./evidence { Status }
import ./names { BaselineName }
import ./points { Point }

pub fn add_routes(edit router: http.Router<Bearer>) {
  router.change("POST /baselines", add_baseline)
  router.read("GET /baselines", list_baselines)
  router.query("GET /baselines/:name", show_baseline)
  router.query("GET /baselines/:name/requirements", list_requirements)
  router.query("GET /baselines/:name/conditions", list_conditions)
  router.query("GET /baselines/:name/gaps", list_gaps)
}

type Paging = owned.Wanted<100>

data Baseline {
  id: Int = 0,
  name: Text,
  taken_at: Moment,
  taken_by: Int,
  requirements: Int,
  verified: Int,
  conditions: Int,
  gaps: Int,
}

Baseline is Row
Baseline is Json { skip id }
Baseline is row_ids.Searchable { skip name }

fn find(edit tx: Tx, name: Str) -> Baseline {
  error.found(tx.one<Baseline>("select * from {access.baselines()} where name = {name}"))
}

// Ids are in the order that the baselines were taken.
pub fn id_of(edit tx: Tx, name: Str) -> Int { find(edit tx, name).id }

// ## Taking one

data NewBaseline is Json { name: BaselineName }

data Summary is Json, Row { number: Int, title: Text, is_verified: Bool }

// The database checks each stored status against the evidence, and that no requirement is empty.
fn live_requirements() -> sql.Rows<Summary> {
  """
    select number, title, not exists (
      select 1 from {access.conditions()}
      where condition.requirement = requirement.number and condition.status <> 'passing'
    ) as is_verified
    from {access.requirements()} where retired_by is null
    """
}

// Every statement here sees the transaction's one snapshot. The rows are copied inside the
// database, so that it's over quickly.
fn add_baseline(lead: Lead, edit tx: Tx, new: NewBaseline) -> Created<Baseline> {
  // The id isn't from a sequence. Two baselines that race want the same one, so the loser runs
  // again on a snapshot that has the winner, and a later id never shows an earlier state. The time
  // isn't now(), which may be before the snapshot, and so before a result that's in it.
  added = tx.execute_one<Baseline>("""
    insert into {access.baselines()}
      (id, name, taken_at, taken_by, requirements, verified, conditions, gaps)
    values (
      (select coalesce(max(id), 0) + 1 from {access.baselines()}),
      {new.name}, statement_timestamp(), {lead.account},
      (select count(*) from {live_requirements()}),
      (select count(*) from {live_requirements()} where is_verified),
      (select count(*) from {conditions.live()}),
      (select count(*) from {conditions.live()} where status <> 'passing'))
    on conflict do nothing returning *
    """)
    else fail error.conflict("A baseline already has that name.", code: "name_taken")

  tx.execute("""
    insert into {access.baseline_requirements()} (baseline_id, number, title, is_verified)
    select {added.id}, number, title, is_verified from {live_requirements()}
    """)
  tx.execute("""
    insert into {access.baseline_conditions()} (baseline_id, id, requirement, wording_id, status)
    select {added.id}, id, requirement, wording_id, status from {conditions.live()}
    """)
  tx.execute("""
    insert into {access.baseline_links()} (baseline_id, condition_id, test, result_id, is_stale)
    select {added.id}, condition_id, test, result_id, is_stale
    from {conditions.live()} join {access.links()} on link.condition_id = condition.id
    """)

  Created(added)
}

// ## Reading one

fn list_baselines(_: Member, paging: Paging) -> Page<Baseline> {
  db.page<Baseline>(access.baselines(), "id desc", paging.page())
}

fn show_baseline(_: Member, edit tx: Tx, name: Str) -> Baseline { find(edit tx, name) }

fn Baseline.summaries(self) -> sql.Rows<Summary> {
  "select number, title, is_verified from {access.baseline_requirements()} where baseline_id = {@id}"
}

fn list_requirements(_: Member, edit tx: Tx, name: Str, paging: Paging) -> Page<Summary> {
  baseline = find(edit tx, name)
  tx.page<Summary>(baseline.summaries(), "number", paging.page())
}

data Filter is http.Query { requirement: Int? = none, status: Status? = none }

fn list_conditions(
  _: Member,
  edit tx: Tx,
  name: Str,
  filter: Filter,
  paging: Paging,
) -> Page<ConditionView> {
  page_of(edit tx, name, filter, only_gaps: false, paging)
}

fn list_gaps(
  _: Member,
  edit tx: Tx,
  name: Str,
  filter: Filter,
  paging: Paging,
) -> Page<ConditionView> {
  page_of(edit tx, name, filter, only_gaps: true, paging)
}

fn page_of(
  edit tx: Tx,
  name: Str,
  filter: Filter,
  only_gaps: Bool,
  paging: Paging,
) -> Page<ConditionView> {
  baseline = find(edit tx, name)
  point = Point.baseline(baseline.id)
  var rows = point.conditions()
  if only_gaps { rows = rows.where("status <> 'passing'") }
  if filter.status is some(status) { rows = rows.where("status = {status}") }
  if filter.requirement is some(number) {
    _ = error.found(tx.one<Summary>("select * from {baseline.summaries()} where number = {number}"))
    rows = rows.where("requirement = {number}")
  }

  page = tx.page<State>(rows, "id", paging.page())
  Page { items: point.views(edit tx, page.items), next: page.next }
}
