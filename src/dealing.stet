// Decides which conditions, and which evidence, the successors of a requirement get.
import ./evidence { Condition }

// A case that has a number names the condition at fault.
pub type BadSplit = too_few_parts | empty_part | unknown(Int) | left_out(Int) | repeated(Int)

pub spec fn is_partition(conditions: [Condition], parts: [List<Int>]) -> Bool {
  parts.size >= 2
    and every part in parts { part.size > 0 }
    and every part in parts {
      every id in part { conditions.any(it => it.id == id) }
    }
    and every condition in conditions { parts.count(part => part.has(condition.id)) == 1 }
}

// Each part lists the ids of one successor's conditions. A condition takes its links with it, so a
// test ends up on just the successors whose conditions it covers.
pub fn split(conditions: [Condition], parts: [List<Int>]) -> List<List<Condition>> {
  claim succeeds == is_partition(conditions, parts)

  // Each condition is in exactly one successor, with the same wording, links and results.
  claim if succeeds {
    every condition in conditions { result.count(successor => successor.has(condition)) == 1 }
  }

  // A successor has what its part asked for, and nothing else.
  claim if succeeds {
    result.size == parts.size and every at in 0..parts.size {
      every heir in result[at] { conditions.has(heir) and parts[at].has(heir.id) }
    }
  }

  if parts.size < 2 { fail BadSplit.too_few_parts }
  for part in parts {
    if part.is_empty() { fail BadSplit.empty_part }
    for id in part {
      if not conditions.any(it => it.id == id) { fail BadSplit.unknown(id) }
    }
  }

  for condition in conditions {
    places = parts.count(part => part.has(condition.id))
    if places == 0 { fail BadSplit.left_out(condition.id) }
    if places > 1 { fail BadSplit.repeated(condition.id) }
  }

  parts.map(part => conditions.filter(condition => part.has(condition.id)))
}
