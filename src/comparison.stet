// What has changed between the conditions that were live at two points.
import json { Json }
import sql { Row }
import ./evidence { Status }

// All that's compared of a condition. Identical wordings share an id.
pub data State { id: Int, requirement: Int, wording_id: Int, status: Status, tests: List<Text> }
pub State is Row

// In the order that they're listed.
pub type Change =
  | added
  | moved
  | folded
  | reworded
  | test_added
  | test_dropped
  | status_changed
  | regressed

pub Change is Json

// ## One condition

// README.md's table of changes.
spec fn is_due(change: Change, now: State, was: [State]) -> Bool {
  if was.size == 0 { return change is :added }
  match change {
    :added => false
    :moved => any source in was { source.requirement != now.requirement }
    :folded => was.size >= 2
    :reworded => any source in was { source.wording_id != now.wording_id }
    :test_added => any test in now.tests {
      every source in was { not source.tests.has(test) }
    }
    :test_dropped => any source in was {
      any test in source.tests { not now.tests.has(test) }
    }
    :status_changed => any source in was { source.status != now.status }
    :regressed => now.status is not :passing and any source in was { source.status is :passing }
  }
}

fn Change.fits(self, now: State, was: [State]) -> Bool {
  claim result == is_due(self, now, was)

  match self {
    :added => was.is_empty()
    :moved => was.any(source => source.requirement != now.requirement)
    :folded => was.size >= 2
    :reworded => was.any(source => source.wording_id != now.wording_id)
    :test_added =>
      not was.is_empty() and now.tests.any(test => not was.any(source => source.tests.has(test)))
    :test_dropped => was.any(source => source.tests.any(test => not now.tests.has(test)))
    :status_changed => was.any(source => source.status != now.status)
    :regressed => now.status is not :passing and was.any(source => source.status is :passing)
  }
}

fn changes_of(now: State, was: [State]) -> List<Change> {
  claim every change: Change { result.has(change) == is_due(change, now, was) }

  Change.all.filter(change => change.fits(now, was))
}

// ## Following conditions

// The id of the first `later` condition on the line of heirs from `id`, or none if it reaches none.
// `became` has each retired condition's heir, which was added after it, and so has a higher id.
spec fn leads_to(id: Int, later: [State], became: Map<Int, Int>) -> Int? {
  decreases Int.max_value() - id
  claim if result is some(end) {
    any now in later { now.id == end }
  }

  if any now in later { now.id == id } { return id }
  heir = became.get(id) else return none
  if heir > id { leads_to(heir, later, became) } else { none }
}

// Groups the earlier conditions by the later one that each leads to. No proof can see what a query
// returns, so a line that's broken is a panic, and not a condition that goes missing.
fn group_by_heir(earlier: [State], later: [State], became: Map<Int, Int>) -> Map<Int, List<State>> {
  claim every source in earlier { leads_to(source.id, later, became) is not none }
  claim every id: Int {
    (result.get(id) else []) == earlier.filter(it => leads_to(it.id, later, became) == id)
  }

  live = Set.of(later.map(now => now.id))
  var groups = Map<Int, List<State>>()
  for at, source in earlier {
    invariant every it in earlier[..at] { leads_to(it.id, later, became) is not none }
    invariant every id: Int {
      (groups.get(id) else []) == earlier[..at].filter(it => leads_to(it.id, later, became) == id)
    }

    var latest = source.id
    while not live.has(latest) {
      invariant leads_to(latest, later, became) == leads_to(source.id, later, became)

      heir = became.get(latest) else panic("each heir was loaded")
      if heir <= latest { panic("each heir has a higher id") }
      latest = heir
    }

    groups.get_or_insert(latest, []).push(source)
  }

  groups
}

// ## All of them

// A condition at the later point, and the earlier point's that lead to it.
pub data Difference { now: State, was: List<State>, changes: List<Change> }

spec fn reports(items: [Difference], source: State, now: State, change: Change) -> Bool {
  any item in items {
    item.now == now and item.was.has(source) and item.changes.has(change)
  }
}

// Returns the later conditions that have changed. It keeps the order of both lists.
pub fn compare(earlier: [State], later: [State], became: Map<Int, Int>) -> List<Difference> {
  // Each item has exactly the conditions that lead to it, and the changes that are due.
  claim every item in result {
    later.has(item.now)
      and item.was == earlier.filter(it => leads_to(it.id, later, became) == item.now.id)
      and item.changes.size > 0
      and every change: Change {
        item.changes.has(change) == is_due(change, item.now, item.was)
      }
  }

  // One is only left out if no change is due.
  claim every now in later {
    was = earlier.filter(it => leads_to(it.id, later, became) == now.id)
    every change: Change {
      if is_due(change, now, was) {
        any item in result { item.now == now }
      }
    }
  }

  // No earlier condition drops out of sight, and none is weakened without a word.
  claim every source in earlier {
    any now in later { leads_to(source.id, later, became) == now.id }
  }

  claim every source in earlier {
    every now in later {
      if leads_to(source.id, later, became) == now.id {
        (now.wording_id == source.wording_id or reports(result, source, now, :reworded))
          and (source.tests.all(test => now.tests.has(test))
            or reports(result, source, now, :test_dropped))
          and (source.status is not :passing
            or now.status is :passing
            or reports(result, source, now, :regressed))
      }
    }
  }

  sources = group_by_heir(earlier, later, became)
  later
    .map(now => {
      was = sources.get(now.id) else []
      Difference { now, was, changes: changes_of(now, was) }
    })
    .filter(difference => not difference.changes.is_empty())
}
