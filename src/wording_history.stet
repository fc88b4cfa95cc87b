// When each condition got each of its wordings. late_results.stet works out from that what a late
// upload counts for.
import sql { Row }
import server/db { Tx }
import server/row
import ./access

pub type Kind =
  | reworded
  | added
  | assumed  // An upgrade's guess, since nothing had recorded the rewordings before it.

pub Kind is Row { reworded as "recorded" }

// A condition got a wording. The table `rewording` has these, of every kind.
pub data Event {
  condition_id: Int,
  kind: Kind,

  // What a run from before it is recorded for. That's the wording that a rewording replaced, an
  // added condition's first, or the one at the upgrade.
  stale_wording: Int,

  // It's false if the run that was asked about began while this was being saved.
  is_after_run: Bool,
}

pub Event is Row { stale_wording as "former_wording_id" }

// ## Recording
// A new wording is only shown once its transaction has committed, and no statement in that can know
// when. So it's saved as shown by a time that's past the request's limit, and then `settle`d.

const longest_request = 1m

// Notes that these conditions are new. A split's or a merge's copies aren't.
pub fn note_added(edit tx: Tx, ids: [Int], wording_ids: [Int]) {
  tx.execute("""
    insert into {access.rewordings()} (condition_id, former_wording_id, kind, reworded_at, shown_by)
    select id, wording_id, {Kind.added}, statement_timestamp(),
      statement_timestamp() + {longest_request}
    from unnest({ids}::bigint[], {wording_ids}::bigint[]) as added (id, wording_id)
    """)
}

// The database has just recorded this condition's rewording, as if it were already shown.
pub fn note_reworded(edit tx: Tx, id: Int) {
  tx.must_change("""
    update {access.rewordings()} set shown_by = statement_timestamp() + {longest_request}
    where condition_id = {id}
      and id = (select max(own.id) from {access.rewordings()} own where own.condition_id = {id})
    """)
}

// Whatever this can see has committed, so it's shown by now. That includes what another request
// left when it was cut off. It isn't serializable, so that it never makes a report run again.
pub fn settle() {
  db.read_committed(tx => tx.execute("""
    update {access.rewordings()} set shown_by = least(shown_by, (select clock_timestamp()))
    where shown_by > now()
    """))
}

// ## Loading

// `since_run` has its events since the run began, of the kinds that were asked for, in order.
pub data Ancestor { id: Int, became: Int?, had_test: Bool, since_run: List<Event> }
data AncestorRow is Row { id: Int, became: Int?, had_test: Bool }

// Whose sources to load, when going back through splits and merges.
pub type Depth = every_heir | heirs_from(id: Int) | no_heir

// The same as a bound on ids, so that one statement serves all three.
fn Depth.lowest_heir(self) -> Int {
  match self {
    :every_heir => 0  // Ids begin at 1.
    :heirs_from(id) => id
    :no_heir => Int.max_value()  // No id gets this high.
  }
}

// Far enough back to find every event since this time. No earlier split or merge can have passed
// one on, so a long history costs nothing.
pub fn depth_since(edit tx: Tx, time: Moment) -> Depth {
  first_heir = row.required(tx.one<Int?>("""
    select min((select became from {access.conditions()} where condition.id = rewording.condition_id))
    from {access.rewordings()} where shown_by > {time}
    """))

  if first_heir is some(id) { :heirs_from(id) } else { :no_heir }
}

// These live conditions and those that they came from. An heir has a higher id than its sources, so
// it comes after them. The subqueries make each step one lookup, where a join or `exists` may be
// planned to read a whole table.
pub fn ancestry(
  edit tx: Tx,
  ids: [Int],
  depth: Depth,
  test: Text,
  ran_at: Moment,
  kinds: [Kind],
) -> List<Ancestor> {
  rows = tx.all<AncestorRow>("""
    with recursive ancestry as (
      select unnest({ids}::bigint[]) as id, null::bigint as became
      union all
      select unnest(array(select id from {access.conditions()} where became = ancestry.id)), id
      from ancestry where id >= {depth.lowest_heir()})
    select id, became, became is not null and (
      select count(*) from {access.links()}
      where link.condition_id = ancestry.id and link.test = {test}) > 0 as had_test
    from ancestry order by id
    """)

  found = tx.all<Event>("""
    select own.* from unnest({rows.map(it => it.id)}::bigint[]) as wanted (id), lateral (
      select *, reworded_at > {ran_at} as is_after_run from {access.rewordings()}
      where rewording.condition_id = wanted.id and shown_by > {ran_at} and kind = any({kinds})
      order by rewording.id) own
    order by own.id
    """)

  by_id = found.group_by(it => it.condition_id)
  rows.map(it => {
    Ancestor {
      id: it.id,
      became: it.became,
      had_test: it.had_test,
      since_run: by_id.get(it.id) else [],
    }
  })
}
