// Loads, saves and shows conditions.
import error
import json { Json }
import sql { Row }
import server/db { Tx }
import ./access
import ./evidence { Condition, Status }
import ./wordings { Wording }

pub const max_per_requirement = 200

pub data ConditionRow { id: Int, requirement: Int, wording_id: Int }
pub ConditionRow is Row

pub fn rows_of(edit tx: Tx, requirement: Int) -> List<ConditionRow> {
  tx.all<ConditionRow>(
    "select * from {access.conditions()} where requirement = {requirement} order by id"
  )
}

pub fn load(edit tx: Tx, rows: [ConditionRow]) -> List<Condition> {
  rows.map(stored => Condition { id: stored.id, wording: stored.wording_id })
}

// Adds a condition that no test covers yet, and returns its id.
pub fn add(edit tx: Tx, requirement: Int, wording: Int) -> Int {
  tx.execute_one<Int>("""
    insert into {access.conditions()} (requirement, wording_id, status)
    values ({requirement}, {wording}, {Status.unlinked})
    on conflict (requirement, wording_id) do nothing returning id
    """)
    else fail duplicate()
}

fn duplicate() -> error.Error {
  error.conflict("A requirement can't have the same condition twice.", code: "duplicate_condition")
}

pub data ConditionView { id: Int, requirement: Int, wording: Wording, status: Status }
pub ConditionView is Json

// `loaded` is what `load` returned for these rows.
pub fn views(edit tx: Tx, rows: [ConditionRow], loaded: [Condition]) -> List<ConditionView> {
  require rows.size == loaded.size

  texts = wordings.load(edit tx, rows.map(stored => stored.wording_id))
  List.filled_by(rows.size, at => ConditionView {
    id: rows[at].id,
    requirement: rows[at].requirement,
    wording: texts.get(rows[at].wording_id) else panic("a foreign key keeps each wording"),
    status: loaded[at].status(),
  })
}
