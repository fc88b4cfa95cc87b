// Finds stored conditions, and loads them with their evidence.
import error
import sql { Row }
import server/db { Tx }
import ./access { Conditions }
import ./evidence { Condition, Evidence, Link, Outcome }
import ./names { TestName }
import ./refusals

pub data ConditionRow { id: Int, requirement: Int, wording_id: Int, became: Int? }
pub ConditionRow is Row

pub fn find(edit tx: Tx, id: Int) -> ConditionRow {
  error.found(tx.find<ConditionRow>(access.conditions(), id))
}

pub fn ConditionRow.check_live(self) {
  if @became is some(heir) { fail refusals.retired(heir) }
}

pub fn live() -> sql.Rows<Conditions> { access.conditions().read_only().where("became is null") }

pub fn covered_by(test: TestName) -> sql.Rows<Conditions> {
  live().where("id in (select link.condition_id from {access.links()} where link.test = {test})")
}

pub fn rows_of(edit tx: Tx, requirements: [Int]) -> List<ConditionRow> {
  tx.all<ConditionRow>(
    "select * from {access.conditions()} where requirement = any({requirements}) order by id"
  )
}

data LinkRow is Row {
  condition_id: Int,
  test: Text,
  is_stale: Bool,
  result_id: Int?,
  wording_id: Int?,
  outcome: Outcome?,
  ran_at: Moment?,
}

fn LinkRow.link(self) -> Link {
  result_id = @result_id else return :not_run
  :ran(Evidence {
    result_id,
    wording: @wording_id else panic("a foreign key keeps each result"),
    outcome: @outcome else panic("a foreign key keeps each result"),
    ran_at: @ran_at else panic("a foreign key keeps each result"),
    is_stale: @is_stale,
  })
}

pub fn current_links() -> sql.Rows<StoredLink> { "select * from {access.links()}" }

// Returns the condition for each row, with its evidence.
pub fn load(edit tx: Tx, rows: [ConditionRow]) -> List<Condition> {
  load_from(edit tx, rows, current_links())
}

// The same, where the links may be a baseline's.
pub fn load_from(
  edit tx: Tx,
  rows: [ConditionRow],
  source: sql.Rows<StoredLink>,
) -> List<Condition> {
  ids = rows.map(stored => stored.id)
  links = tx.all<LinkRow>("""
    select link.*, result.wording_id, result.outcome,
      coalesce(result.ran_at, result.reported_at) as ran_at
    from {source} link left join {access.results()} on result.id = link.result_id
    where link.condition_id = any({ids}) order by link.test
    """)

  var by_id = Map.of(rows, stored => {
    (stored.id, Condition { id: stored.id, wording: stored.wording_id })
  })

  for stored in links {
    edit condition = by_id.get(stored.condition_id) else panic("only these ids were asked for")
    condition.links[stored.test] = stored.link()
  }

  by_id.values()
}

pub data StoredLink { condition_id: Int, test: Text, result_id: Int?, is_stale: Bool }
pub StoredLink is Row

pub fn StoredLink.of(condition_id: Int, test: Text, link: Link) -> StoredLink {
  match link {
    :not_run => StoredLink { condition_id, test, result_id: none, is_stale: false }
    :ran(it) => StoredLink { condition_id, test, result_id: it.result_id, is_stale: it.is_stale }
  }
}

// A link that's saved, and joined to its result again, is the same link.
pub proof fn a_link_loads_as_it_was_saved(link: Link, test: Text, stored: LinkRow) {
  require stored.result_id == StoredLink.of(stored.condition_id, test, link).result_id
  require stored.is_stale == StoredLink.of(stored.condition_id, test, link).is_stale
  require if link is :ran(it) {
    stored.wording_id == it.wording and stored.outcome == it.outcome and stored.ran_at == it.ran_at
  }

  claim stored.link() == link
}
