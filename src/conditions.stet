// Loads and saves conditions.
import error
import sql { Row }
import server/db { Tx }
import ./access { Conditions }
import ./evidence { Condition, Evidence, Link, Outcome, Refusal, Status }
import ./names { TestName }
import ./quotas
import ./reviews
import ./rewordings

pub data ConditionRow { id: Int, requirement: Int, wording_id: Int, became: Int? }
pub ConditionRow is Row

pub fn live() -> sql.Rows<Conditions> { access.conditions().read_only().where("became is null") }

pub fn covered_by(test: TestName) -> sql.Rows<Conditions> {
  live().where("id in (select link.condition_id from {access.links()} where link.test = {test})")
}

pub fn rows_of(edit tx: Tx, requirements: [Int]) -> List<ConditionRow> {
  tx.all<ConditionRow>(
    "select * from {access.conditions()} where requirement = any({requirements}) order by id"
  )
}

data LinkRow is Row {
  condition_id: Int,
  test: Text,
  is_stale: Bool,
  result_id: Int?,
  wording_id: Int?,
  outcome: Outcome?,
  ran_at: Moment?,
}

fn LinkRow.link(self) -> Link {
  result_id = @result_id else return :not_run
  :ran(Evidence {
    result_id,
    wording: @wording_id else panic("a foreign key keeps each result"),
    outcome: @outcome else panic("a foreign key keeps each result"),
    ran_at: @ran_at else panic("a foreign key keeps each result"),
    is_stale: @is_stale,
  })
}

pub fn current_links() -> sql.Rows<StoredLink> { "select * from {access.links()}" }

// Returns the condition for each row, with its evidence.
pub fn load(edit tx: Tx, rows: [ConditionRow]) -> List<Condition> {
  load_from(edit tx, rows, current_links())
}

// The same, where the links may be a baseline's.
pub fn load_from(
  edit tx: Tx,
  rows: [ConditionRow],
  source: sql.Rows<StoredLink>,
) -> List<Condition> {
  ids = rows.map(stored => stored.id)
  links = tx.all<LinkRow>("""
    select link.*, result.wording_id, result.outcome,
      coalesce(result.ran_at, result.reported_at) as ran_at
    from {source} link left join {access.results()} on result.id = link.result_id
    where link.condition_id = any({ids}) order by link.test
    """)

  var by_id = Map.of(rows, stored => {
    (stored.id, Condition { id: stored.id, wording: stored.wording_id })
  })

  for stored in links {
    edit condition = by_id.get(stored.condition_id) else panic("only these ids were asked for")
    condition.links[stored.test] = stored.link()
  }

  by_id.values()
}

pub data StoredLink { condition_id: Int, test: Text, result_id: Int?, is_stale: Bool }
pub StoredLink is Row

fn StoredLink.of(condition_id: Int, test: Text, link: Link) -> StoredLink {
  match link {
    :not_run => StoredLink { condition_id, test, result_id: none, is_stale: false }
    :ran(it) => StoredLink { condition_id, test, result_id: it.result_id, is_stale: it.is_stale }
  }
}

// A link that's saved, and joined to its result again, is the same link.
pub proof fn a_link_loads_as_it_was_saved(link: Link, test: Text, stored: LinkRow) {
  require stored.result_id == StoredLink.of(stored.condition_id, test, link).result_id
  require stored.is_stale == StoredLink.of(stored.condition_id, test, link).is_stale
  require if link is :ran(it) {
    stored.wording_id == it.wording and stored.outcome == it.outcome and stored.ran_at == it.ran_at
  }

  claim stored.link() == link
}

// Returns the tests whose links have to be deleted, and then the links to insert.
fn difference(before: Map<Text, Link>, after: Map<Text, Link>) -> (List<Text>, Map<Text, Link>) {
  // Together they turn `before` into `after`.
  claim every test: Text {
    left = if result.0.has(test) { none } else { before.get(test) }
    after.get(test) == (result.1.get(test) else left) and (left is none or not result.1.has(test))
  }

  // A link that's the same isn't written, since the database checks its rules for each that is.
  claim every test: Text {
    if before.get(test) == after.get(test) { not result.0.has(test) and not result.1.has(test) }
  }

  (
    before.keys().filter(test => after.get(test) != before.get(test)),
    after.filter((test, link) => before.get(test) != some(link)),
  )
}

fn save_links(edit tx: Tx, condition_id: Int, before: Map<Text, Link>, after: Map<Text, Link>) {
  quotas.check_links(after.size)
  (outdated, added) = difference(before, after)
  if not outdated.is_empty() {
    tx.execute(
      "delete from {access.links()} where condition_id = {condition_id} and test = any({outdated})"
    )
  }

  _ = tx.insert_all(
    access.links(),
    added.map((test, link) => StoredLink.of(condition_id, test, link)),
  )
}

pub fn find(edit tx: Tx, id: Int) -> ConditionRow {
  error.found(tx.find<ConditionRow>(access.conditions(), id))
}

// Every change to a condition's tests or wording goes through here or `record_all`, so that its
// stored status keeps up.
pub fn change(edit tx: Tx, stored: ConditionRow, apply: fn(edit Condition) fails Refusal) {
  if stored.became is some(heir) {
    fail error.conflict("That condition was retired, and became {heir}.", code: "retired")
  }

  before = load(edit tx, [stored])[0]
  var condition = copy before
  apply(edit condition) catch refusal { fail error_for(refusal) }

  if condition.wording != stored.wording_id {
    siblings = rows_of(edit tx, [stored.requirement])
    if siblings.any(sibling => sibling.wording_id == condition.wording) { fail duplicate() }
    reviews.mark_stale(edit tx, stored.id)
  }

  save_links(edit tx, stored.id, before.links, condition.links)
  tx.must_change("""
    update {access.conditions()}
    set wording_id = {condition.wording}, status = {condition.status()} where id = {stored.id}
    """)

  if condition.wording != stored.wording_id { rewordings.note_reworded(edit tx, stored.id) }
}

// Gives each of these live conditions the test's result that's beside it, and returns the result
// that it holds instead, if any.
pub fn record_all(edit tx: Tx, rows: [ConditionRow], test: Text, runs: [Evidence]) -> List<Int?> {
  require rows.size == runs.size

  var loaded = load(edit tx, rows)
  var overtaken_by = List<Int?>(), links = List<StoredLink>(), statuses = List<Text>()
  for at, edit condition in loaded {
    held = condition.record(test, runs[at]) catch refusal { fail error_for(refusal) }
    overtaken_by.push(held)
    if held is none {
      links.push(StoredLink.of(condition.id, test, :ran(runs[at])))
      statuses.push(condition.status().name)
    }
  }

  ids = links.map(link => link.condition_id)
  tx.execute("delete from {access.links()} where test = {test} and condition_id = any({ids})")
  _ = tx.insert_all(access.links(), links)
  tx.execute("""
    update {access.conditions()}
    set status = ({statuses}::text[])[array_position({ids}::bigint[], id)] where id = any({ids})
    """)
  overtaken_by
}

fn error_for(refusal: Refusal) -> error.Error {
  match refusal {
    :not_linked => error.conflict("That test doesn't cover the condition.", code: "{refusal}")
    :wording_changed => error.conflict("That isn't the condition's wording.", code: "{refusal}")
    :has_failed => error.new(403, "Only a lead can unlink a test that failed.", code: "{refusal}")
  }
}

// Adds a condition with each wording, which no test covers yet, and returns their ids.
pub fn add(edit tx: Tx, requirement: Int, wording_ids: [Int]) -> List<Int> {
  ids = add_copies(edit tx, wording_ids.map(wording => (requirement, Condition { id: 0, wording })))
  rewordings.note_added(edit tx, ids, wording_ids)
  ids
}

data NewCondition is Row { requirement: Int, wording_id: Int, status: Status }

// Gives each requirement a condition with the same wording and links as the one beside it, and
// returns their ids.
pub fn add_copies(edit tx: Tx, copies: [(Int, Condition)]) -> List<Int> {
  new = copies.map(((requirement, condition)) => {
    NewCondition { requirement, wording_id: condition.wording, status: condition.status() }
  })

  added =
    tx.insert_all(access.conditions(), new, on_conflict: "(requirement, wording_id) do nothing")
  if added < new.size { fail duplicate() }

  rows = rows_of(edit tx, new.map(it => it.requirement))
  id_by_key = Map.of(rows, stored => ((stored.requirement, stored.wording_id), stored.id))
  ids = new.map(
    it => id_by_key.get((it.requirement, it.wording_id)) else panic("it was just added")
  )

  var links = List<StoredLink>()
  for at, (_, condition) in copies {
    quotas.check_links(condition.links.size)
    links.append(condition.links.map((test, link) => StoredLink.of(ids[at], test, link)))
  }

  _ = tx.insert_all(access.links(), links)
  ids
}

fn duplicate() -> error.Error {
  error.conflict("A requirement can't have the same condition twice.", code: "duplicate_condition")
}
