// Which conditions were reworded after a run began. A report names no wording, so only this keeps a
// late upload from counting for a limit that it never ran against.
import sql { Row }
import server/db { Tx }
import ./access

// A condition that retired into another. `former` is its wording when the run began, if it has been
// reworded since.
data Source { had_test: Bool, former: Int? }

// The same for a condition with these sources. `own` is what its own first rewording since then
// replaced.
fn former_wording(sources: [Source], own: Int?) -> Int? {
  spec is_tested = any source in sources { source.had_test }

  // No split or merge hides a rewording, unless the test also covered a twin that had none.
  claim if own is not none or any source in sources { source.former is not none } {
    result is not none
      or (own is none and any source in sources { source.had_test and source.former is none })
  }

  // And a twin's rewording never costs such a condition its result.
  claim if any source in sources { source.had_test and source.former is none } { result == own }
  claim result == own or any source in sources {
    source.former == result and (source.had_test or not is_tested)
  }

  tested = sources.filter(source => source.had_test)
  if tested.any(source => source.former is none) { return own }
  if tested.first() is some(source) { return source.former }
  sources.first_where(source => source.former is not none)?.former else own
}

data Affected is Row { id: Int, became: Int?, has_test: Bool, replaced: Int? }

// The wording that each condition had when this run began, by id, if it has been reworded since.
// That includes a rewording of a condition that it came from, and one that was changed back.
pub fn since(edit tx: Tx, test: Text, ran_at: Moment) -> Map<Int, Int> {
  // Those that were reworded, all that they became, and the twins that were folded in on the way.
  affected = tx.all<Affected>("""
    with recursive descent as (
      select condition_id as id from {access.rewordings()} where reworded_at > {ran_at}
      union
      select (select became from {access.conditions()} where id = descent.id)
      from descent where id is not null)
    select id, became,
      exists (
        select 1 from {access.links()} where link.condition_id = condition.id and link.test = {test}
      ) as has_test,
      (select former_wording_id from {access.rewordings()}
        where rewording.condition_id = condition.id and reworded_at > {ran_at}
        order by rewording.id limit 1) as replaced
    from {access.conditions()}
    where id = any(array(select id from descent)) or became = any(array(select id from descent))
    order by id
    """)

  // An heir has a higher id than its sources, so they've all been seen before it.
  var found = Map<Int, Int>(), sources = Map<Int, List<Source>>()
  for row in affected {
    former = former_wording(sources.swap_remove(row.id) else [], row.replaced)
    if row.became is some(heir) {
      sources.get_or_insert(heir, []).push(Source { had_test: row.has_test, former })
    } else if former is some(wording) {
      found[row.id] = wording
    }
  }

  found
}
