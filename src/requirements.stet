// The routes that add and show requirements.
import error
import json { Json }
import sql { Row }
import server/db { Page, Tx }
import server/http { Created }
import server/owned
import server/row_ids { Id }
import server/verbs { Verbs }
import ./access { Bearer, Member, Requirements }
import ./condition_views { ConditionView }
import ./conditions
import ./evidence
import ./lineage
import ./quotas
import ./saving
import ./settling
import ./wordings { NewWording, Sentence }

pub fn add_routes(edit router: http.Router<Bearer>) {
  router.read("GET /requirements", list_requirements)
  router.query("GET /requirements/:number", show_requirement)
  router.query("GET /conditions/:id", show_condition)
  router.with(wordings.many_texts, large => {
    settling.change(edit large, "POST /requirements", add_requirement)
  })
}

pub type Retirement = split | merge
pub Retirement is Json
pub Retirement is Row

pub data Heading {
  number: Id<Requirements>,
  title: Text,
  retired_by: Retirement?,
  retired_at: Moment?,
}

Heading is Json
Heading is Row { keyed_by = ["number"] }

pub fn find(edit tx: Tx, number: Int) -> Heading {
  error.found(tx.find<Heading>(access.requirements(), number))
}

pub fn check_live(edit tx: Tx, number: Int) {
  if find(edit tx, number).retired_by is not none {
    fail error.conflict("Requirement {number} is retired. Use its successors.", code: "retired")
  }
}

pub data RequirementView {
  number: Id<Requirements>,
  title: Text,
  is_verified: Bool,
  retired_by: Retirement?,
  retired_at: Moment?,
  predecessors: List<Int>,
  successors: List<Int>,
  leads_to: List<Int>,
  conditions: List<ConditionView>,
}

pub RequirementView is Json

pub fn view(edit tx: Tx, number: Int) -> RequirementView {
  heading = find(edit tx, number)
  views(edit tx, [heading])[0]
}

pub fn views(edit tx: Tx, headings: [Heading]) -> List<RequirementView> {
  // A reply says that one is verified exactly when it's live, and shows each condition as passing.
  claim if succeeds {
    every it in result {
      it.is_verified
        == (it.retired_by is none
          and it.conditions.size > 0
          and every shown in it.conditions { shown.status is :passing })
    }
  }

  rows = conditions.rows_of(edit tx, headings.map(heading => heading.number.value))
  loaded = conditions.load(edit tx, rows)
  shown = condition_views.views(edit tx, rows, loaded)
  family = lineage.load(edit tx, rows)
  headings.map(heading => {
    places =
      List.filled_by(rows.size, at => at).filter(at => rows[at].requirement == heading.number.value)
    own = places.map(at => rows[at])
    RequirementView {
      number: heading.number,
      title: heading.title,
      // A retired requirement's evidence is no longer kept up, so only its successors can say.
      is_verified: heading.retired_by is none
        and evidence.is_verified(places.map(at => loaded[at])),
      retired_by: heading.retired_by,
      retired_at: heading.retired_at,
      predecessors: family.predecessors(own),
      successors: family.successors(own),
      leads_to: family.leads_to(own),
      conditions: places.map(at => shown[at]),
    }
  })
}

// Adds a requirement with each title, in order, under numbers that have never been used. The caller
// has to give each a condition.
pub fn add(edit tx: Tx, titles: [Sentence]) -> List<Heading> {
  added = tx.execute_all<Heading>("""
    insert into {access.requirements()} (title)
    select title from unnest({titles.map(title => wordings.tidy(title))}::text[])
      with ordinality as wanted (title, place)
    order by place returning *
    """)

  added.sorted_by(heading => heading.number.value)
}

data Filter is http.Query { retired: Bool = false }

fn list_requirements(_: Member, filter: Filter, paging: owned.Wanted<100>) -> Page<Heading> {
  rows = access.requirements().where("(retired_by is not null) = {filter.retired}")
  db.page<Heading>(rows, "number", paging.page())
}

fn show_requirement(_: Member, edit tx: Tx, number: Int) -> RequirementView {
  view(edit tx, number)
}

fn show_condition(_: Member, edit tx: Tx, id: Int) -> ConditionView {
  condition_views.view(edit tx, id)
}

type NewConditions = List<NewWording> where 1 <= it.size <= quotas.max_conditions
data NewRequirement is Json { title: Sentence, conditions: NewConditions }

fn add_requirement(_: Member, edit tx: Tx, new: NewRequirement) -> Created<RequirementView> {
  number = add(edit tx, [new.title])[0].number.value
  wording_ids = wordings.ids_of(edit tx, new.conditions)
  _ = saving.add(edit tx, number, wording_ids)
  Created(view(edit tx, number))
}
