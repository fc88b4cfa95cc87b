// The routes that retire requirements in favor of new ones. A successor gets its own copies of the
// conditions, so a retired requirement stays as it was on the day that it retired.
import error
import json { Json }
import server/db { Tx }
import server/http { Created }
import server/verbs { Verbs }
import ./access { Bearer, Member }
import ./conditions
import ./dealing { BadSplit }
import ./evidence { Condition }
import ./requirements { RequirementView, Retirement }
import ./wordings { Sentence }
import ./reviews

pub fn add_routes(edit router: http.Router<Bearer>) {
  router.change("POST /requirements/merge", merge)
  router.with(http.Options { max_body: 2_000_000 }, large => {
    large.change("POST /requirements/:number/split", split)
  })
}

fn load_live(edit tx: Tx, number: Int) -> List<Condition> {
  requirements.check_live(edit tx, number)
  rows = conditions.rows_of(edit tx, number)
  conditions.load(edit tx, rows)
}

// Copies a condition into a successor, and marks its sources as having become the copy.
fn add_heir(edit tx: Tx, successor: Int, heir: Condition, sources: [Int]) {
  id = conditions.add_copy(edit tx, successor, heir)
  tx.must_change("update {access.conditions()} set became = {id} where id = any({sources})")
  reviews.carry_to(edit tx, id)
}

// Adds a requirement with these heirs of the `held` conditions, and returns its number.
fn add_successor(edit tx: Tx, held: [Condition], title: Sentence, heirs: [Condition]) -> Int {
  // The heirs are saved in order, each once and with its own sources, and nothing else is.
  claim before add_heir(_, successor, heir, sources) {
    last requirements.add returned number
      and successor == number
      and add_heir.calls.size < heirs.size
      and identical(heir, heirs[add_heir.calls.size])
      and sources == dealing.sources_of(heir, held)
  }

  claim if succeeds { add_heir.calls.size == heirs.size and add_heir never failed }

  conditions.check_count(heirs.size)
  number = requirements.add(edit tx, title)
  for heir in heirs {
    add_heir(edit tx, number, heir, dealing.sources_of(heir, held))
  }

  number
}

fn retire(edit tx: Tx, numbers: [Int], retirement: Retirement) {
  tx.must_change("""
    update {access.requirements()} set retired_by = {retirement}, retired_at = now()
    where number = any({numbers})
    """)
}

type Ids = List<Int> where it.size <= conditions.max_per_requirement
data Part is Json { title: Sentence, conditions: Ids }
type Parts = List<Part> where it.size <= conditions.max_per_requirement
data Split is Json { into: Parts }
data Successors is Json { successors: List<RequirementView> }

fn split(_: Member, edit tx: Tx, number: Int, wanted: Split) -> Created<Successors> {
  // Each successor is saved with the conditions that the split dealt it.
  claim before add_successor(_, sources, _, heirs) {
    last load_live(_, loaded_from) returned loaded
      and loaded_from == number
      and identical(sources, loaded)
      and last dealing.split(given, parts) returned shares
      and identical(given, loaded)
      and parts == wanted.into.map(part => part.conditions)
      and add_successor.calls.size < shares.size
      and identical(heirs, shares[add_successor.calls.size])
  }

  claim if succeeds {
    add_successor.calls.size == wanted.into.size and add_successor never failed
  }

  held = load_live(edit tx, number)
  dealt = dealing.split(held, wanted.into.map(part => part.conditions)) catch mistake {
    fail error_for(mistake)
  }

  var added = List<Int>()
  for at, heirs in dealt {
    added.push(add_successor(edit tx, held, wanted.into[at].title, heirs))
  }

  retire(edit tx, [number], :split)
  Created(Successors { successors: added.map(successor => requirements.view(edit tx, successor)) })
}

fn error_for(mistake: BadSplit) -> error.Error {
  match mistake {
    :too_few_parts => error.bad_request("A split needs two or more parts.", code: "too_few_parts")
    :empty_part => error.bad_request("Each part needs a condition.", code: "empty_part")
    :unknown(id) => error.bad_request("Condition {id} isn't this requirement's.", code: "unknown")
    :left_out(id) => error.bad_request("Condition {id} is in no part.", code: "left_out")
    :repeated(id) => error.bad_request("Condition {id} is in several parts.", code: "repeated")
  }
}

type Pair = List<Int> where it.size == 2 and it[0] != it[1], "must be two different numbers"
data Merge is Json { requirements: Pair, title: Sentence }

fn merge(_: Member, edit tx: Tx, wanted: Merge) -> Created<RequirementView> {
  // The one successor is saved with the conditions that the merge gave.
  claim before add_successor(_, sources, _, heirs) {
    last dealing.merge(ours, theirs) returned merged
      and identical(heirs, merged)
      and identical(sources, ours + theirs)
      and any load_live(_, from) returned loaded {
        from == wanted.requirements[0] and identical(ours, loaded)
      }
      and any load_live(_, from) returned loaded {
        from == wanted.requirements[1] and identical(theirs, loaded)
      }
  }

  claim if succeeds { add_successor.calls.size == 1 and add_successor never failed }

  first = load_live(edit tx, wanted.requirements[0])
  second = load_live(edit tx, wanted.requirements[1])
  number = add_successor(edit tx, first + second, wanted.title, dealing.merge(first, second))
  retire(edit tx, wanted.requirements, :merge)
  Created(requirements.view(edit tx, number))
}
