// Decides which conditions, and which evidence, the successors of a requirement get.
import ./evidence { Condition, Link, has_current_pass, has_failure, is_failure, is_pass_against }

// ## Splitting

// A case that has a number names the condition at fault.
pub type BadSplit = too_few_parts | empty_part | unknown(Int) | left_out(Int) | repeated(Int)

pub spec fn is_partition(conditions: [Condition], parts: [List<Int>]) -> Bool {
  parts.size >= 2
    and every part in parts { part.size > 0 }
    and every part in parts {
      every id in part { conditions.any(it => it.id == id) }
    }
    and every condition in conditions { parts.count(part => part.has(condition.id)) == 1 }
}

// Each part lists the ids of one successor's conditions. A condition takes its links with it, so a
// test ends up on just the successors whose conditions it covers.
pub fn split(conditions: [Condition], parts: [List<Int>]) -> List<List<Condition>> {
  claim succeeds == is_partition(conditions, parts)

  // Each condition is in exactly one successor, with the same wording, links and results.
  claim if succeeds {
    every condition in conditions { result.count(successor => successor.has(condition)) == 1 }
  }

  // A successor has what its part asked for, and nothing else.
  claim if succeeds {
    result.size == parts.size and every at in 0..parts.size {
      every heir in result[at] { conditions.has(heir) and parts[at].has(heir.id) }
    }
  }

  if parts.size < 2 { fail BadSplit.too_few_parts }
  for part in parts {
    if part.is_empty() { fail BadSplit.empty_part }
    for id in part {
      if not conditions.any(it => it.id == id) { fail BadSplit.unknown(id) }
    }
  }

  for condition in conditions {
    places = parts.count(part => part.has(condition.id))
    if places == 0 { fail BadSplit.left_out(condition.id) }
    if places > 1 { fail BadSplit.repeated(condition.id) }
  }

  parts.map(part => conditions.filter(condition => part.has(condition.id)))
}

// ## Merging

// Chooses between one test's results for two identical conditions. A failure wins even if the pass
// is newer, since the two ran for different requirements. Otherwise a current result wins, and then
// the one that ran later, and then the one that was reported later.
fn prevailing(ours: Link, theirs: Link, wording: Int) -> Link {
  :ran(our) = ours else return theirs
  :ran(their) = theirs else return ours
  our_rank = (ours.status(wording).weight, our.ran_at, our.result_id)
  their_rank = (theirs.status(wording).weight, their.ran_at, their.result_id)
  if their_rank > our_rank { theirs } else { ours }
}

// Whether two results count for as much, and the first ran later, or else was reported later.
spec fn is_newer_and_alike(first: Link, second: Link, wording: Int) -> Bool {
  first is :ran(one)
    and second is :ran(other)
    and first.status(wording) == second.status(wording)
    and (one.ran_at > other.ran_at
      or (one.ran_at == other.ran_at and one.result_id > other.result_id))
}

// The heir has each of the source's tests, and keeps each failure. It keeps each current pass too,
// unless that same test also failed. No result gives way to an older one of its own kind.
pub spec fn inherits(heir: Condition, source: Condition) -> Bool {
  heir.wording == source.wording and every test, link in source.links {
    heir.links.get(test) is some(kept)
      and (not is_failure(link) or is_failure(kept))
      and (not is_pass_against(link, source.wording)
        or is_pass_against(kept, heir.wording)
        or is_failure(kept))
      and not is_newer_and_alike(link, kept, source.wording)
  }
}

fn fold(ours: Condition, theirs: Condition) -> Condition {
  require ours.wording == theirs.wording
  claim inherits(result, ours) and inherits(result, theirs)
  claim every test, link in result.links {
    ours.links.get(test) == some(link) or theirs.links.get(test) == some(link)
  }

  var folded = ours
  for test, link in theirs.links {
    folded.links[test] = prevailing(ours.links.get(test) else :not_run, link, ours.wording)
  }

  folded
}

pub fn are_distinct(conditions: [Condition]) -> Bool {
  every i in 0..conditions.size {
    every j in 0..i { conditions[i].wording != conditions[j].wording }
  }
}

// Identical conditions are folded into one. Any others are all kept, even two that differ only in
// their limits.
pub fn merge(first: [Condition], second: [Condition]) -> List<Condition> {
  require are_distinct(first), are_distinct(second)
  claim are_distinct(result)

  // Nothing is lost.
  claim every source in first + second {
    any heir in result { inherits(heir, source) }
  }

  // Nothing is made up: each condition, link and result was there before, under the same wording.
  claim every heir in result {
    any source in first + second { source.wording == heir.wording }
  }

  claim every heir in result {
    every test, link in heir.links {
      any source in first + second {
        source.wording == heir.wording and source.links.get(test) == some(link)
      }
    }
  }

  folded = first.map(ours => {
    if second.first_where(it => it.wording == ours.wording) is some(twin) {
      fold(ours, twin)
    } else {
      ours
    }
  })

  folded + second.filter(theirs => not first.any(it => it.wording == theirs.wording))
}

// A merge never verifies what the evidence didn't, and never undoes what it did.
pub proof fn merging_keeps_verification_honest(first: [Condition], second: [Condition]) {
  require are_distinct(first), are_distinct(second)

  claim if evidence.is_verified(merge(first, second)) {
    every source in first + second {
      not has_failure(source)
        and any twin in first + second { twin.wording == source.wording and has_current_pass(twin) }
    }
  }

  claim if evidence.is_verified(first) and evidence.is_verified(second) {
    evidence.is_verified(merge(first, second))
  }

  if evidence.is_verified(first) and evidence.is_verified(second) {
    merged = merge(first, second)
    prove every heir in merged { not has_failure(heir) }
    prove every heir in merged { has_current_pass(heir) }
  }
}

// ## Which condition became which

// Returns the ids of the predecessors' conditions that retire into this heir.
pub fn sources_of(heir: Condition, held: [Condition]) -> List<Int> {
  held.filter(source => source.wording == heir.wording).map(source => source.id)
}

// A table's key keeps its ids apart.
spec fn have_distinct_ids(conditions: [Condition]) -> Bool {
  every i in 0..conditions.size {
    every j in 0..i { conditions[i].id != conditions[j].id }
  }
}

// In a split, an heir is the copy of one condition, and no other leads to it.
pub proof fn splitting_leads_each_condition_to_its_copy(held: [Condition], parts: [List<Int>]) {
  require are_distinct(held), is_partition(held, parts)

  claim every successor in split(held, parts) {
    every heir in successor {
      sources_of(heir, held).has(heir.id) and every id in sources_of(heir, held) { id == heir.id }
    }
  }
}

// In a merge, each condition leads to one heir, which is the one that got its evidence.
pub proof fn merging_leads_each_condition_to_its_evidence(first: [Condition], second: [Condition]) {
  require are_distinct(first), are_distinct(second), have_distinct_ids(first + second)
  require (first + second).size <= Size.max_items()

  claim every source in first + second {
    every heir in merge(first, second) {
      sources_of(heir, first + second).has(source.id) == inherits(heir, source)
    }
  }
}
