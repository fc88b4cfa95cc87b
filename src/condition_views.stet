// Conditions as replies show them.
import json { Json }
import server/db { Tx }
import server/row_ids
import ./conditions { ConditionRow }
import ./evidence { Condition, Status }
import ./wordings { Wording }

pub data LinkView { test: Text, status: Status, result_id: Int? }
pub LinkView is Json
pub LinkView is row_ids.Searchable { skip test }

pub data ConditionView {
  id: Int,
  requirement: Int,
  wording: Wording,
  status: Status,
  tests: List<LinkView>,
  became: Int?,
}

pub ConditionView is Json

pub fn view(edit tx: Tx, id: Int) -> ConditionView {
  rows = [conditions.find(edit tx, id)]
  loaded = conditions.load(edit tx, rows)
  views(edit tx, rows, loaded)[0]
}

// `loaded` is what `conditions.load` returned for these rows.
pub fn views(edit tx: Tx, rows: [ConditionRow], loaded: [Condition]) -> List<ConditionView> {
  require rows.size == loaded.size
  claim if succeeds {
    result.size == loaded.size
      and every at in 0..loaded.size { result[at].status == evidence.expected_status(loaded[at]) }
  }

  texts = wordings.load(edit tx, rows.map(stored => stored.wording_id))
  List.filled_by(rows.size, at => ConditionView {
    id: rows[at].id,
    requirement: rows[at].requirement,
    wording: texts.get(rows[at].wording_id) else panic("a foreign key keeps each wording"),
    became: rows[at].became,
    status: loaded[at].status(),
    tests: loaded[at].links.map((test, link) => LinkView {
      test,
      status: link.status(loaded[at].wording),
      result_id: if link is :ran(held) { held.result_id } else { none },
    }),
  })
}
