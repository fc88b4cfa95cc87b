// Lists of conditions across requirements: those that aren't passing, and those that a test covers.
import sql
import server/db { Page, Tx }
import server/http
import server/owned
import server/verbs { Verbs }
import ./access { Bearer, Conditions, Member }
import ./condition_views { ConditionView }
import ./conditions { ConditionRow }
import ./evidence { Status }
import ./names { TestName }
import ./requirements

pub fn add_routes(edit router: http.Router<Bearer>) {
  router.query("GET /gaps", list_gaps)
  router.query("GET /tests/:test/conditions", list_covered)
}

type Paging = owned.Wanted<100>

fn page_of(edit tx: Tx, rows: sql.Rows<Conditions>, paging: Paging) -> Page<ConditionView> {
  page = tx.page<ConditionRow>(rows, "id", paging.page())
  loaded = conditions.load(edit tx, page.items)
  Page { items: condition_views.views(edit tx, page.items, loaded), next: page.next }
}

data GapFilter is http.Query { requirement: Int? = none, status: Status? = none }

fn list_gaps(_: Member, edit tx: Tx, filter: GapFilter, paging: Paging) -> Page<ConditionView> {
  var rows = conditions.live().where("status <> 'passing'")
  if filter.status is some(status) { rows = rows.where("status = {status}") }
  if filter.requirement is some(number) {
    // An empty list would tell the lead that all is well, so a wrong or retired number is refused.
    requirements.check_live(edit tx, number)
    rows = rows.where("requirement = {number}")
  }

  page_of(edit tx, rows, paging)
}

fn list_covered(_: Member, edit tx: Tx, test: TestName, paging: Paging) -> Page<ConditionView> {
  page_of(edit tx, conditions.covered_by(test), paging)
}
