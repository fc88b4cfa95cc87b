// Decides which wording a result is recorded for, which keeps a late upload from counting for a
// limit that it never ran against. README.md has the rules, under "Late results".
import server/db { Tx }
import ./conditions { ConditionRow }
import ./evidence { Basis }
import ./wording_history { Ancestor, Event, Kind }

// ## Is a run stale for a condition?

// A condition that retired into another, and the event that makes the run stale for it, if any.
data Source { had_test: Bool, cause: Event? }

// The event that makes the run stale for a condition with these sources. `own` is its own first
// event since the run began.
fn cause_of_staleness(sources: [Source], own: Event?) -> Event? {
  spec is_tested = any source in sources { source.had_test }

  // No split or merge hides an event, unless the test also covered a twin that had none.
  claim if own is not none or any source in sources { source.cause is not none } {
    result is not none
      or (own is none and any source in sources { source.had_test and source.cause is none })
  }

  // And a twin's event never costs such a condition its result.
  claim if any source in sources { source.had_test and source.cause is none } { result == own }
  claim result == own or any source in sources {
    source.cause == result and (source.had_test or not is_tested)
  }

  tested = sources.filter(source => source.had_test)
  if tested.any(source => source.cause is none) { return own }
  causes = if tested.is_empty() {
    sources.filter_map(it => it.cause)
  } else {
    tested.filter_map(it => it.cause)
  }

  // A twin that's been added since had no wording then, so the other's is better.
  causes.first_where(cause => cause.kind is not :added) else causes.first() else own
}

// The live conditions that the run is stale for, by id, each with its cause. That may be an event
// of a condition that it came from, or a rewording that was changed back.
fn stale_conditions(ancestors: [Ancestor]) -> Map<Int, Event> {
  var found = Map<Int, Event>(), sources = Map<Int, List<Source>>()
  for it in ancestors {
    cause = cause_of_staleness(sources.swap_remove(it.id) else [], it.since_run.first())
    if it.became is some(heir) {
      sources.get_or_insert(heir, []).push(Source { had_test: it.had_test, cause })
    } else if cause is some(event) {
      found[it.id] = event
    }
  }

  found
}

fn basis_for(live: ConditionRow, cause: Event?) -> Basis {
  claim result.is_stale == (cause is not none)
  claim result.wording == (cause?.stale_wording else live.wording_id)

  event = cause else return Basis { wording: live.wording_id, is_stale: false }
  Basis { wording: event.stale_wording, is_stale: true }
}

// ## Which other wordings may a single result name?

// What a condition and each twin that was folded into it said when the run began, if that has been
// reworded since.
fn nameable_wordings(ancestors: [Ancestor]) -> Set<Int> {
  // An heir only starts with a wording of that time if one of its sources retired with one.
  var found = Set<Int>(), starts_with_one = Map<Int, Bool>()
  for it in ancestors {
    var has_one = starts_with_one.swap_remove(it.id) else true
    for event in it.since_run {
      if has_one { found.add(event.stale_wording) }

      // A run that began while one was being saved may have seen the next wording.
      if event.is_after_run { has_one = false }
    }

    if it.became is some(heir) {
      starts_with_one[heir] = has_one or starts_with_one.get(heir) == true
    }
  }

  found
}

// ## For the routes

// The basis of a report's result for each of these live conditions. Events of every kind count.
pub fn for_report(edit tx: Tx, rows: [ConditionRow], test: Text, ran_at: Moment) -> List<Basis> {
  claim if succeeds { result.size == rows.size }
  claim if succeeds {
    last stale_conditions(_) returned found
      and every at in 0..rows.size { result[at].is_stale == found.has(rows[at].id) }
  }

  depth = wording_history.depth_since(edit tx, ran_at)
  ids = rows.map(it => it.id)
  stale = stale_conditions(wording_history.ancestry(edit tx, ids, depth, test, ran_at, Kind.all))
  rows.map(live => basis_for(live, stale.get(live.id)))
}

// The basis of a single result that names this wording. Only recorded rewordings count, so that
// past results can be entered.
pub fn for_single(
  edit tx: Tx,
  live: ConditionRow,
  test: Text,
  named: Int,
  ran_at: Moment,
) -> Basis {
  // Only a stale result that names the current wording is ever put down to another.
  claim if succeeds and (named != live.wording_id or not result.is_stale) {
    result.wording == named
  }

  ancestors = wording_history.ancestry(edit tx, [live.id], :every_heir, test, ran_at, [:reworded])
  if named == live.wording_id {
    return basis_for(live, stale_conditions(ancestors).get(live.id))
  }

  // Any other wording is only accepted as stale, so `Condition.refusal` refuses the rest.
  Basis { wording: named, is_stale: nameable_wordings(ancestors).has(named) }
}
