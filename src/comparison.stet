// What has changed between the conditions that were live at two points.
import json { Json }
import sql { Row }
import ./evidence { Status }

// All that's compared of a condition. Identical wordings share an id.
pub data State { id: Int, requirement: Int, wording_id: Int, status: Status, tests: List<Text> }
pub State is Row

// In the order that they're listed.
pub type Change =
  | added
  | moved
  | folded
  | reworded
  | test_added
  | test_dropped
  | status_changed
  | regressed

pub Change is Json

// ## One condition

// README.md's table of changes.
spec fn is_due(change: Change, now: State, was: [State]) -> Bool {
  if was.size == 0 { return change is :added }
  match change {
    :added => false
    :moved => any source in was { source.requirement != now.requirement }
    :folded => was.size >= 2
    :reworded => any source in was { source.wording_id != now.wording_id }
    :test_added => any test in now.tests {
      every source in was { not source.tests.has(test) }
    }
    :test_dropped => any source in was {
      any test in source.tests { not now.tests.has(test) }
    }
    :status_changed => any source in was { source.status != now.status }
    :regressed => now.status is not :passing and any source in was { source.status is :passing }
  }
}

fn Change.fits(self, now: State, was: [State]) -> Bool {
  claim result == is_due(self, now, was)

  match self {
    :added => was.is_empty()
    :moved => was.any(source => source.requirement != now.requirement)
    :folded => was.size >= 2
    :reworded => was.any(source => source.wording_id != now.wording_id)
    :test_added =>
      not was.is_empty() and now.tests.any(test => not was.any(source => source.tests.has(test)))
    :test_dropped => was.any(source => source.tests.any(test => not now.tests.has(test)))
    :status_changed => was.any(source => source.status != now.status)
    :regressed => now.status is not :passing and was.any(source => source.status is :passing)
  }
}

fn changes_of(now: State, was: [State]) -> List<Change> {
  claim every change: Change { result.has(change) == is_due(change, now, was) }

  Change.all.filter(change => change.fits(now, was))
}

// ## Following conditions

// The first of the `later` conditions on the line of heirs from `id`, or none if it reaches none.
// `became` has each retired condition's heir, which was added after it, and so has a higher id.
spec fn leads_to(id: Int, later: [Int], became: Map<Int, Int>) -> Int? {
  decreases Int.max_value() - id
  claim if result is some(end) { later.has(end) }

  if later.has(id) { return id }
  heir = became.get(id) else return none
  if heir > id { leads_to(heir, later, became) } else { none }
}

// For each later condition, the ids of the earlier ones that lead to it.
pub type Sources = Map<Int, List<Int>>

// No proof can see what a query returns. So a line that's broken is a panic, and not a condition
// that goes missing.
pub fn sources_by_heir(earlier: [Int], later: [Int], became: Map<Int, Int>) -> Sources {
  claim every id: Int {
    (result.get(id) else []) == earlier.filter(it => leads_to(it, later, became) == id)
  }

  // No earlier condition drops out of sight.
  claim every source in earlier {
    any id in later { (result.get(id) else []).has(source) }
  }

  live = Set.of(later)
  var sources = Map<Int, List<Int>>()
  for at, source in earlier {
    invariant every it in earlier[..at] { leads_to(it, later, became) is not none }
    invariant every id: Int {
      (sources.get(id) else []) == earlier[..at].filter(it => leads_to(it, later, became) == id)
    }

    var latest = source
    while not live.has(latest) {
      invariant leads_to(latest, later, became) == leads_to(source, later, became)

      heir = became.get(latest) else panic("each heir was loaded")
      if heir <= latest { panic("each heir has a higher id") }
      latest = heir
    }

    sources.get_or_insert(latest, []).push(source)
  }

  sources
}

// ## Many conditions

// A condition at the later point, and the earlier point's that lead to it.
pub data Difference { now: State, was: List<State>, changes: List<Change> }

spec fn reports(items: [Difference], source: State, now: State, change: Change) -> Bool {
  any item in items {
    item.now == now and item.was.has(source) and item.changes.has(change)
  }
}

// Returns those of the `later` conditions that have changed. `earlier` has their sources, by id.
pub fn compare(earlier: Map<Int, State>, later: [State], sources: Sources) -> List<Difference> {
  // Each item has exactly the conditions that lead to it, and the changes that are due.
  claim every item in result {
    later.has(item.now)
      and item.was == (sources.get(item.now.id) else []).filter_map(id => earlier.get(id))
      and item.changes.size > 0
      and every change: Change {
        item.changes.has(change) == is_due(change, item.now, item.was)
      }
  }

  // One is only left out if no change is due.
  claim every now in later {
    was = (sources.get(now.id) else []).filter_map(id => earlier.get(id))
    every change: Change {
      if is_due(change, now, was) {
        any item in result { item.now == now }
      }
    }
  }

  // None is reworded, loses a test or stops passing without a word.
  claim every now in later {
    every id in sources.get(now.id) else [] {
      earlier.get(id) is some(source)
        and (now.wording_id == source.wording_id or reports(result, source, now, :reworded))
        and (source.tests.all(test => now.tests.has(test))
          or reports(result, source, now, :test_dropped))
        and (source.status is not :passing
          or now.status is :passing
          or reports(result, source, now, :regressed))
    }
  }

  later
    .map(now => {
      ids = sources.get(now.id) else []
      was = ids.map(id => earlier.get(id) else panic("each source was loaded"))
      Difference { now, was, changes: changes_of(now, was) }
    })
    .filter(difference => not difference.changes.is_empty())
}
