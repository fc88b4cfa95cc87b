// The routes that retire requirements in favor of new ones. A successor gets its own copies of the
// conditions, so a retired requirement stays as it was on the day that it retired.
import error
import json { Json }
import server/db { Tx }
import server/http { Created }
import server/verbs { Verbs }
import ./access { Bearer, Member }
import ./conditions
import ./dealing { BadSplit }
import ./evidence { Condition }
import ./quotas
import ./requirements { Heading, RequirementView, Retirement }
import ./reviews
import ./saving
import ./wordings { Sentence }

pub fn add_routes(edit router: http.Router<Bearer>) {
  router.change("POST /requirements/merge", merge)
  router.with(wordings.many_texts, large => {
    large.change("POST /requirements/:number/split", split)
  })
}

fn load_live(edit tx: Tx, number: Int) -> List<Condition> {
  requirements.check_live(edit tx, number)
  rows = conditions.rows_of(edit tx, [number])
  conditions.load(edit tx, rows)
}

// A condition for a successor, and the ids of the predecessors' conditions that retire into it.
data Heir { successor: Int, condition: Condition, sources: List<Int> }

fn heirs_of(held: [Condition], successors: [Int], shares: [List<Condition>]) -> List<Heir> {
  require successors.size == shares.size

  // Each condition of a share goes to that share's successor, with its own sources.
  claim every at in 0..shares.size {
    every condition in shares[at] {
      any heir in result {
        heir.successor == successors[at] and heir.condition == condition
      }
    }
  }

  // Nothing else does, and none goes twice.
  claim result.size == shares.sum(share => share.size)
  claim every heir in result {
    heir.sources == dealing.sources_of(heir.condition, held) and any at in 0..shares.size {
      heir.successor == successors[at] and shares[at].has(heir.condition)
    }
  }

  // They stay in the order that they were dealt, which is the order in which they're given ids.
  claim result.map(heir => heir.condition) == shares.flat_map(share => share)

  var heirs = List<Heir>()
  for at, share in shares {
    heirs.append(share.map(condition => {
      Heir { successor: successors[at], condition, sources: dealing.sources_of(condition, held) }
    }))
  }

  heirs
}

// Copies each condition into its successor, and marks its sources as having become the copy.
fn add_heirs(edit tx: Tx, heirs: [Heir]) {
  claim before saving.add_copies(_, copies) {
    copies == heirs.map(heir => (heir.successor, heir.condition))
  }

  ids = saving.add_copies(edit tx, heirs.map(heir => (heir.successor, heir.condition)))
  var became = Map<Int, Int>()
  for at, heir in heirs {
    for source in heir.sources { became[source] = ids[at] }
  }

  tx.must_change("""
    update {access.conditions()}
    set became = ({became.values()}::bigint[])[array_position({became.keys()}::bigint[], id)]
    where id = any({became.keys()})
    """)
  reviews.carry_to(edit tx, ids)
}

// Adds a requirement for each title, which gets that share of the heirs of the `held` conditions.
fn add_successors(
  edit tx: Tx,
  held: [Condition],
  titles: [Sentence],
  shares: [List<Condition>],
) -> List<Heading> {
  require titles.size == shares.size

  // The heirs of those shares are saved, once, and nothing else is.
  claim before add_heirs(_, heirs) {
    last requirements.add(_, named) returned added
      and named == titles
      and last heirs_of(sources, successors, given) returned decided
      and identical(sources, held)
      and successors == added.map(heading => heading.number.value)
      and identical(given, shares)
      and identical(heirs, decided)
  }

  claim if succeeds { add_heirs.calls.size == 1 and add_heirs never failed }

  for share in shares { quotas.check_conditions(share.size) }
  added = requirements.add(edit tx, titles)
  add_heirs(edit tx, heirs_of(held, added.map(heading => heading.number.value), shares))
  added
}

fn retire(edit tx: Tx, numbers: [Int], retirement: Retirement) {
  tx.must_change("""
    update {access.requirements()} set retired_by = {retirement}, retired_at = now()
    where number = any({numbers})
    """)
}

type Ids = List<Int> where it.size <= quotas.max_conditions
data Part is Json { title: Sentence, conditions: Ids }
type Parts = List<Part> where it.size <= quotas.max_conditions
data Split is Json { into: Parts }
data Successors is Json { successors: List<RequirementView> }

fn split(_: Member, edit tx: Tx, number: Int, wanted: Split) -> Created<Successors> {
  // Each successor is saved with its part's title, and the conditions that the split dealt it.
  claim before add_successors(_, sources, titles, shares) {
    last load_live(_, loaded_from) returned loaded
      and loaded_from == number
      and identical(sources, loaded)
      and last dealing.split(given, parts) returned dealt
      and identical(given, loaded)
      and parts == wanted.into.map(part => part.conditions)
      and titles == wanted.into.map(part => part.title)
      and identical(shares, dealt)
  }

  claim if succeeds {
    add_successors.calls.size == 1 and add_successors never failed
  }

  held = load_live(edit tx, number)
  dealt = dealing.split(held, wanted.into.map(part => part.conditions)) catch mistake {
    fail error_for(mistake)
  }

  added = add_successors(edit tx, held, wanted.into.map(part => part.title), dealt)
  retire(edit tx, [number], :split)
  Created(Successors { successors: requirements.views(edit tx, added) })
}

fn error_for(mistake: BadSplit) -> error.Error {
  match mistake {
    :too_few_parts => error.bad_request("A split needs two or more parts.", code: "too_few_parts")
    :empty_part => error.bad_request("Each part needs a condition.", code: "empty_part")
    :unknown(id) => error.bad_request("Condition {id} isn't this requirement's.", code: "unknown")
    :left_out(id) => error.bad_request("Condition {id} is in no part.", code: "left_out")
    :repeated(id) => error.bad_request("Condition {id} is in several parts.", code: "repeated")
  }
}

type Pair = List<Int> where it.size == 2 and it[0] != it[1], "must be two different numbers"
data Merge is Json { requirements: Pair, title: Sentence }

fn merge(_: Member, edit tx: Tx, wanted: Merge) -> Created<RequirementView> {
  // The one successor is saved with the conditions that the merge gave.
  claim before add_successors(_, sources, _, shares) {
    last dealing.merge(ours, theirs) returned merged
      and shares.size == 1
      and identical(shares[0], merged)
      and identical(sources, ours + theirs)
      and any load_live(_, from) returned loaded {
        from == wanted.requirements[0] and identical(ours, loaded)
      }
      and any load_live(_, from) returned loaded {
        from == wanted.requirements[1] and identical(theirs, loaded)
      }
  }

  claim if succeeds {
    add_successors.calls.size == 1 and add_successors never failed
  }

  first = load_live(edit tx, wanted.requirements[0])
  second = load_live(edit tx, wanted.requirements[1])
  added = add_successors(edit tx, first + second, [wanted.title], [dealing.merge(first, second)])
  retire(edit tx, wanted.requirements, :merge)
  Created(requirements.views(edit tx, added)[0])
}
