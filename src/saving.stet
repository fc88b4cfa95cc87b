// Saves conditions and their links. Every write that could change a condition's status goes through
// here, so that the stored status keeps up.
import sql { Row }
import server/db { Tx }
import ./access
import ./conditions { ConditionRow, StoredLink }
import ./evidence { Condition, Evidence, Link, Refusal, Status }
import ./quotas
import ./refusals
import ./wording_history

// ## Changing one condition

pub fn change(edit tx: Tx, stored: ConditionRow, apply: fn(edit Condition) fails Refusal) {
  stored.check_live()
  before = conditions.load(edit tx, [stored])[0]
  var after = copy before
  apply(edit after) catch refusal { fail refusals.error_for(refusal) }
  save(edit tx, before, after)
}

// `before` is a live condition as it was loaded.
pub fn save(edit tx: Tx, before: Condition, after: Condition) {
  save_links(edit tx, before.id, before.links, after.links)
  tx.must_change("""
    update {access.conditions()}
    set wording_id = {after.wording}, status = {after.status()} where id = {before.id}
    """)
}

// Returns the tests whose links have to be deleted, and then the links to insert.
fn difference(before: Map<Text, Link>, after: Map<Text, Link>) -> (List<Text>, Map<Text, Link>) {
  // Together they turn `before` into `after`.
  claim every test: Text {
    left = if result.0.has(test) { none } else { before.get(test) }
    after.get(test) == (result.1.get(test) else left) and (left is none or not result.1.has(test))
  }

  // A link that's the same isn't written, since the database checks its rules for each that is.
  claim every test: Text {
    if before.get(test) == after.get(test) { not result.0.has(test) and not result.1.has(test) }
  }

  (
    before.keys().filter(test => after.get(test) != before.get(test)),
    after.filter((test, link) => before.get(test) != some(link)),
  )
}

fn save_links(edit tx: Tx, condition_id: Int, before: Map<Text, Link>, after: Map<Text, Link>) {
  quotas.check_links(after.size)
  (outdated, added) = difference(before, after)
  if not outdated.is_empty() {
    tx.execute(
      "delete from {access.links()} where condition_id = {condition_id} and test = any({outdated})"
    )
  }

  _ = tx.insert_all(
    access.links(),
    added.map((test, link) => StoredLink.of(condition_id, test, link)),
  )
}

// ## Changing many

// Gives each of these live conditions the test's result that's beside it, and returns the result
// that it holds instead, if any.
pub fn record_all(edit tx: Tx, rows: [ConditionRow], test: Text, runs: [Evidence]) -> List<Int?> {
  require rows.size == runs.size

  var loaded = conditions.load(edit tx, rows)
  var overtaken_by = List<Int?>(), links = List<StoredLink>(), statuses = List<Text>()
  for at, edit condition in loaded {
    held = condition.record(test, runs[at]) catch refusal { fail refusals.error_for(refusal) }
    overtaken_by.push(held)
    if held is none {
      links.push(StoredLink.of(condition.id, test, :ran(runs[at])))
      statuses.push(condition.status().name)
    }
  }

  ids = links.map(link => link.condition_id)
  tx.execute("delete from {access.links()} where test = {test} and condition_id = any({ids})")
  _ = tx.insert_all(access.links(), links)
  tx.execute("""
    update {access.conditions()}
    set status = ({statuses}::text[])[array_position({ids}::bigint[], id)] where id = any({ids})
    """)
  overtaken_by
}

// ## Adding

data NewCondition is Row { requirement: Int, wording_id: Int, status: Status }

// Returns their ids, in the same order.
fn insert(edit tx: Tx, new: [NewCondition]) -> List<Int> {
  added =
    tx.insert_all(access.conditions(), new, on_conflict: "(requirement, wording_id) do nothing")
  if added < new.size { fail refusals.duplicate() }

  rows = conditions.rows_of(edit tx, new.map(it => it.requirement))
  id_by_key = Map.of(rows, stored => ((stored.requirement, stored.wording_id), stored.id))
  new.map(it => id_by_key.get((it.requirement, it.wording_id)) else panic("it was just added"))
}

// Adds a condition with each wording, which no test covers yet, and returns their ids.
pub fn add(edit tx: Tx, requirement: Int, wording_ids: [Int]) -> List<Int> {
  new = wording_ids.map(wording_id => NewCondition { requirement, wording_id, status: :unlinked })
  ids = insert(edit tx, new)
  wording_history.note_added(edit tx, ids, wording_ids)
  ids
}

// Gives each requirement a condition with the same wording and links as the one beside it, and
// returns their ids.
pub fn add_copies(edit tx: Tx, copies: [(Int, Condition)]) -> List<Int> {
  new = copies.map(((requirement, condition)) => {
    NewCondition { requirement, wording_id: condition.wording, status: condition.status() }
  })

  ids = insert(edit tx, new)
  var links = List<StoredLink>()
  for at, (_, condition) in copies {
    quotas.check_links(condition.links.size)
    links.append(condition.links.map((test, link) => StoredLink.of(ids[at], test, link)))
  }

  _ = tx.insert_all(access.links(), links)
  ids
}
