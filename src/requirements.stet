// The routes that add and show requirements.
import error
import json { Json }
import sql { Row }
import server/db { Page, Tx }
import server/http { Created }
import server/owned
import server/row
import server/row_ids { Id }
import server/verbs { Verbs }
import ./access { Bearer, Member, Requirements }
import ./conditions { ConditionView }
import ./evidence
import ./lineage
import ./wordings { NewWording, Sentence }

pub fn add_routes(edit router: http.Router<Bearer>) {
  router.read("GET /requirements", list_requirements)
  router.query("GET /requirements/:number", show_requirement)
  router.query("GET /conditions/:id", show_condition)
  router.with(http.Options { max_body: 2_000_000 }, large => {
    large.change("POST /requirements", add_requirement)
  })
}

pub type Retirement = split | merge
pub Retirement is Json
pub Retirement is Row

pub data Heading {
  number: Id<Requirements>,
  title: Text,
  retired_by: Retirement?,
  retired_at: Moment?,
}

Heading is Json
Heading is Row { keyed_by = ["number"] }

pub fn find(edit tx: Tx, number: Int) -> Heading {
  error.found(tx.find<Heading>(access.requirements(), number))
}

pub fn check_live(edit tx: Tx, number: Int) {
  if find(edit tx, number).retired_by is not none {
    fail error.conflict("Requirement {number} is retired. Use its successors.", code: "retired")
  }
}

pub data RequirementView {
  number: Id<Requirements>,
  title: Text,
  is_verified: Bool,
  retired_by: Retirement?,
  retired_at: Moment?,
  predecessors: List<Int>,
  successors: List<Int>,
  leads_to: List<Int>,
  conditions: List<ConditionView>,
}

pub RequirementView is Json

pub fn view(edit tx: Tx, number: Int) -> RequirementView {
  // The reply says that it's verified exactly when it's live, and shows each condition as passing.
  claim if succeeds {
    result.is_verified
      == (result.retired_by is none
        and result.conditions.size > 0
        and every shown in result.conditions { shown.status is :passing })
  }

  heading = find(edit tx, number)
  rows = conditions.rows_of(edit tx, number)
  loaded = conditions.load(edit tx, rows)
  RequirementView {
    number: heading.number,
    title: heading.title,
    // A retired requirement's evidence is no longer kept up, so only its successors can say.
    is_verified: heading.retired_by is none and evidence.is_verified(loaded),
    retired_by: heading.retired_by,
    retired_at: heading.retired_at,
    predecessors: lineage.predecessors(edit tx, number),
    successors: lineage.successors(edit tx, number),
    leads_to: lineage.leads_to(edit tx, rows),
    conditions: conditions.views(edit tx, rows, loaded),
  }
}

// Returns a number that has never been used. The caller has to give it a condition.
pub fn add(edit tx: Tx, title: Sentence) -> Int {
  row.required(
    tx.execute_one<Int>(
      "insert into {access.requirements()} (title) values ({wordings.tidy(title)}) returning number"
    )
  )
}

data Filter is http.Query { retired: Bool = false }

fn list_requirements(_: Member, filter: Filter, paging: owned.Wanted<100>) -> Page<Heading> {
  rows = access.requirements().where("(retired_by is not null) = {filter.retired}")
  db.page<Heading>(rows, "number", paging.page())
}

fn show_requirement(_: Member, edit tx: Tx, number: Int) -> RequirementView {
  view(edit tx, number)
}

fn show_condition(_: Member, edit tx: Tx, id: Int) -> ConditionView { conditions.view(edit tx, id) }

type NewConditions = List<NewWording> where 1 <= it.size <= conditions.max_per_requirement
data NewRequirement is Json { title: Sentence, conditions: NewConditions }

fn add_requirement(_: Member, edit tx: Tx, new: NewRequirement) -> Created<RequirementView> {
  number = add(edit tx, new.title)
  for wording in new.conditions {
    wording_id = wordings.id_of(edit tx, wording)
    _ = conditions.add(edit tx, number, wording_id)
  }

  Created(view(edit tx, number))
}
