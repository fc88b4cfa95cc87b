// Where a requirement came from and where it leads. Both follow from its conditions, since each
// condition of a retired requirement names the one that it became.
import sql { Row }
import server/db { Tx }
import ./access
import ./conditions { ConditionRow }

// Where some conditions lead. A line may have more steps than would fit in memory, so the steps
// between each one's heir and the live end of its line are left out.
data Descent {
  rows: Map<Int, ConditionRow> = Map(),  // those heirs and ends, by id
  end_of: Map<Int, Int> = Map(),         // the id of the end, for each heir that has retired
}

// `sources` has the conditions that became those that it was loaded for.
pub type Lineage { sources: List<ConditionRow>, descent: Descent }

pub fn load(edit tx: Tx, rows: [ConditionRow]) -> Lineage {
  ids = rows.map(row => row.id)
  sources = tx.all<ConditionRow>("select * from {access.conditions()} where became = any({ids})")
  Lineage { sources, descent: descent_of(edit tx, rows) }
}

// Each of these takes one requirement's conditions, from among those that were loaded.

pub fn Lineage.predecessors(self, rows: [ConditionRow]) -> List<Int> {
  sources = @sources.filter(source => rows.any(row => source.became == row.id))
  Set.of(sources.map(source => source.requirement)).keys().sorted()
}

pub fn Lineage.successors(self, rows: [ConditionRow]) -> List<Int> {
  heirs = rows.filter_map(row => row.became)
  Set.of(heirs.map(id => @descent.rows.get(id)?.requirement else panic("each heir was loaded")))
    .keys()
    .sorted()
}

// The live requirements that have these conditions today, however many splits and merges away.
// For a live requirement's conditions, that's itself.
pub fn Lineage.leads_to(self, rows: [ConditionRow]) -> List<Int> { holders(rows, @descent) }

// The live condition that this one leads to, which is itself unless it's retired.
pub fn live_heir(edit tx: Tx, row: ConditionRow) -> ConditionRow {
  claim if succeeds {
    result.became is none and (row.became is not none or result == row)
  }

  live_end(row, descent_of(edit tx, [row])) else panic("each heir is later, and was loaded")
}

data Succession is Row { id: Int, became: Int }

// The heir of each of these conditions, and of those heirs in turn, up to the id `last`. The
// subquery makes each step one lookup, where a join may be planned to read the whole table at every
// step.
pub fn heirs_up_to(edit tx: Tx, ids: [Int], last: Int) -> Map<Int, Int> {
  found = tx.all<Succession>("""
    with recursive descent as (
      select id, became from {access.conditions()} where id = any({ids}) and became is not null
      union
      select became, (select became from {access.conditions()} where id = descent.became)
      from descent where became <= {last})
    select * from descent where became <= {last}
    """)

  Map.of(found, step => (step.id, step.became))
}

data LineEnd is Row { heir: Int, live: Int }

// Each step is one lookup, as above.
fn descent_of(edit tx: Tx, rows: [ConditionRow]) -> Descent {
  heirs = rows.filter_map(row => row.became)
  if heirs.is_empty() { return Descent {} }

  ends = tx.all<LineEnd>("""
    with recursive line as (
      select id as heir, id, became from {access.conditions()} where id = any({heirs})
      union all
      select heir, became, (select became from {access.conditions()} where id = line.became)
      from line where became is not null)
    select heir, id as live from line where became is null and id <> heir
    """)

  end_of = Map.of(ends, end => (end.heir, end.live))
  ids = heirs + end_of.values()
  found = tx.all<ConditionRow>("select * from {access.conditions()} where id = any({ids})")
  Descent { rows: Map.of(found, row => (row.id, row)), end_of }
}

// The condition at the end of a line of heirs, or none if the line is broken.
spec fn end_of_line(row: ConditionRow, descent: Descent) -> ConditionRow? {
  decreases Int.max_value() - row.requirement

  heir = row.became else return row
  later = descent.rows.get(descent.end_of.get(row.id) else heir) else return none
  if later.requirement > row.requirement { end_of_line(later, descent) } else { none }
}

fn live_end(row: ConditionRow, descent: Descent) -> ConditionRow? {
  claim result == end_of_line(row, descent)
  claim if result is some(end) { end.became is none }

  var latest = row
  while latest.became is some(heir) {
    later = try descent.rows.get(descent.end_of.get(latest.id) else heir)
    if later.requirement <= latest.requirement { return none }
    latest = later
  }

  latest
}

// No proof can see what the query returns. So each line is followed again here, where a row that it
// missed is a panic and not a shorter answer.
fn holders(rows: [ConditionRow], descent: Descent) -> List<Int> {
  claim every row in rows {
    end_of_line(row, descent) is some(end) and result.has(end.requirement)
  }

  claim every number in result {
    any row in rows {
      end_of_line(row, descent) is some(end) and end.requirement == number
    }
  }

  ends = rows.map(row => live_end(row, descent) else panic("each heir is later, and was loaded"))
  Set.of(ends.map(end => end.requirement)).keys().sorted()
}
