// What conditions said when a run began, which keeps a late upload from counting for a limit that
// it never ran against.
import sql { Row }
import server/db { Tx }
import server/row
import ./access
import ./conditions { ConditionRow }

// An upgrade `assumed` one for each condition, since earlier ones left no record. For a condition
// that was `added`, the former wording is its first.
type Kind = recorded | assumed | added
Kind is Row

data Rewording is Row { condition_id: Int, former_wording_id: Int, kind: Kind, is_after_run: Bool }

// ## Recording
// A new wording is only shown once its transaction has committed, and no statement in that can know
// when. So it's saved as shown by a time that's past the request's limit, and then `settle`d.

const longest_request = 1m

// Notes that these conditions are new. A split's or a merge's copies aren't.
pub fn note_added(edit tx: Tx, ids: [Int], wording_ids: [Int]) {
  tx.execute("""
    insert into {access.rewordings()} (condition_id, former_wording_id, kind, reworded_at, shown_by)
    select id, wording_id, {Kind.added}, statement_timestamp(),
      statement_timestamp() + {longest_request}
    from unnest({ids}::bigint[], {wording_ids}::bigint[]) as added (id, wording_id)
    """)
}

// The database has just recorded this condition's rewording, as if it were already shown.
pub fn note_reworded(edit tx: Tx, id: Int) {
  tx.must_change("""
    update {access.rewordings()} set shown_by = statement_timestamp() + {longest_request}
    where condition_id = {id}
      and id = (select max(own.id) from {access.rewordings()} own where own.condition_id = {id})
    """)
}

// Whatever this can see has committed, so it's shown by now. That includes what another request
// left when it was cut off. It isn't serializable, so that it never makes a report run again.
pub fn settle() {
  db.read_committed(tx => tx.execute("""
    update {access.rewordings()} set shown_by = least(shown_by, (select clock_timestamp()))
    where shown_by > now()
    """))
}

// ## Loading

// `since` has its rewordings since the run began, of the kinds that were asked for, in order.
data Ancestor { id: Int, became: Int?, had_test: Bool, since: List<Rewording> }
data AncestorRow is Row { id: Int, became: Int?, had_test: Bool }

// These live conditions and those that they came from, leaving out the sources of any whose id is
// below `first_heir`. An heir has a higher id than its sources, so it comes after them. The
// subqueries make each step one lookup, where a join or `exists` may be planned to read a whole
// table.
fn ancestry(
  edit tx: Tx,
  ids: [Int],
  first_heir: Int,
  test: Text,
  ran_at: Moment,
  kinds: [Kind],
) -> List<Ancestor> {
  rows = tx.all<AncestorRow>("""
    with recursive ancestry as (
      select unnest({ids}::bigint[]) as id, null::bigint as became
      union all
      select unnest(array(select id from {access.conditions()} where became = ancestry.id)), id
      from ancestry where id >= {first_heir})
    select id, became, became is not null and (
      select count(*) from {access.links()}
      where link.condition_id = ancestry.id and link.test = {test}) > 0 as had_test
    from ancestry order by id
    """)

  found = tx.all<Rewording>("""
    select own.* from unnest({rows.map(it => it.id)}::bigint[]) as wanted (id), lateral (
      select *, reworded_at > {ran_at} as is_after_run from {access.rewordings()}
      where rewording.condition_id = wanted.id and shown_by > {ran_at} and kind = any({kinds})
      order by rewording.id) own
    order by own.id
    """)

  by_id = found.group_by(it => it.condition_id)
  rows.map(it => {
    Ancestor {
      id: it.id,
      became: it.became,
      had_test: it.had_test,
      since: by_id.get(it.id) else [],
    }
  })
}

// ## Deciding

// A condition that retired into another. `former` is the rewording that ended what it said when the
// run began, if there has been one.
data Source { had_test: Bool, former: Rewording? }

// The same for a condition with these sources. `own` is its own first rewording since then.
fn former_wording(sources: [Source], own: Rewording?) -> Rewording? {
  spec is_tested = any source in sources { source.had_test }

  // No split or merge hides a rewording, unless the test also covered a twin that had none.
  claim if own is not none or any source in sources { source.former is not none } {
    result is not none
      or (own is none and any source in sources { source.had_test and source.former is none })
  }

  // And a twin's rewording never costs such a condition its result.
  claim if any source in sources { source.had_test and source.former is none } { result == own }
  claim result == own or any source in sources {
    source.former == result and (source.had_test or not is_tested)
  }

  tested = sources.filter(source => source.had_test)
  if tested.any(source => source.former is none) { return own }
  formers = if tested.is_empty() {
    sources.filter_map(it => it.former)
  } else {
    tested.filter_map(it => it.former)
  }

  // A twin that's been added since had no wording then, so the other's is better.
  formers.first_where(former => former.kind is not :added) else formers.first() else own
}

// The wording that each live one of these had when the run began, by id, if it has been reworded
// since. That includes a rewording of a condition that it came from, and one that was changed back.
fn former_wordings(ancestors: [Ancestor]) -> Map<Int, Int> {
  var found = Map<Int, Int>(), sources = Map<Int, List<Source>>()
  for it in ancestors {
    former = former_wording(sources.swap_remove(it.id) else [], it.since.first())
    if it.became is some(heir) {
      sources.get_or_insert(heir, []).push(Source { had_test: it.had_test, former })
    } else if former is some(rewording) {
      found[it.id] = rewording.former_wording_id
    }
  }

  found
}

// What a condition and each twin that was folded into it said when the run began, if that has been
// reworded since.
fn earlier_wordings(ancestors: [Ancestor]) -> Set<Int> {
  // An heir only starts with a wording of that time if one of its sources retired with one.
  var found = Set<Int>(), starts_with_one = Map<Int, Bool>()
  for it in ancestors {
    var has_one = starts_with_one.swap_remove(it.id) else true
    for rewording in it.since {
      if has_one { found.add(rewording.former_wording_id) }

      // A run that began while one was being saved may have seen the next wording.
      if rewording.is_after_run { has_one = false }
    }

    if it.became is some(heir) {
      starts_with_one[heir] = has_one or starts_with_one.get(heir) == true
    }
  }

  found
}

// ## For the routes

// The wording that a report names for each of these live conditions, by id, if it has been reworded
// or added since the run began.
pub fn for_report(edit tx: Tx, ids: [Int], test: Text, ran_at: Moment) -> Map<Int, Int> {
  // No earlier split or merge can have passed such a change on, so a long history costs nothing.
  first_heir = row.required(tx.one<Int?>("""
    select min((select became from {access.conditions()} where condition.id = rewording.condition_id))
    from {access.rewordings()} where shown_by > {ran_at}
    """))

  former_wordings(ancestry(edit tx, ids, first_heir else Int.max_value(), test, ran_at, Kind.all))
}

// The wording that a single result is stale for, if its live condition has been reworded since the
// run began. Only what was recorded counts, so that past results can be entered.
pub fn for_single(edit tx: Tx, live: ConditionRow, test: Text, named: Int, ran_at: Moment) -> Int? {
  // A result for an earlier wording is never put down to another.
  claim if succeeds and named != live.wording_id and result is some(wording) { wording == named }

  ancestors = ancestry(edit tx, [live.id], first_heir: 0, test, ran_at, [:recorded])
  if named == live.wording_id { return former_wordings(ancestors).get(live.id) }
  if earlier_wordings(ancestors).has(named) { named } else { none }
}
