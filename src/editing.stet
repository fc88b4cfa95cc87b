// The routes that change what a requirement says.
import json { Json }
import server/db { Tx }
import server/http { Created }
import server/verbs { Verbs }
import ./access { Bearer, Member }
import ./condition_views { ConditionView }
import ./conditions { ConditionRow }
import ./quotas
import ./refusals
import ./requirements { RequirementView }
import ./reviews
import ./saving
import ./settling
import ./wording_history
import ./wordings { NewWording, Sentence }

pub fn add_routes(edit router: http.Router<Bearer>) {
  router.change("PUT /requirements/:number/title", retitle)
  settling.change(edit router, "POST /requirements/:number/conditions", add_condition)
  settling.change(edit router, "PUT /conditions/:id/wording", reword_condition)
}

data NewTitle is Json { title: Sentence }

fn retitle(_: Member, edit tx: Tx, number: Int, new: NewTitle) -> RequirementView {
  requirements.check_live(edit tx, number)
  tx.must_change(
    "update {access.requirements()} set title = {wordings.tidy(new.title)} where number = {number}"
  )
  requirements.view(edit tx, number)
}

fn add_condition(_: Member, edit tx: Tx, number: Int, new: NewWording) -> Created<ConditionView> {
  requirements.check_live(edit tx, number)
  quotas.check_conditions(conditions.rows_of(edit tx, [number]).size + 1)
  wording_ids = wordings.ids_of(edit tx, [new])
  id = saving.add(edit tx, number, wording_ids)[0]
  Created(condition_views.view(edit tx, id))
}

fn reword_condition(_: Member, edit tx: Tx, id: Int, new: NewWording) -> ConditionView {
  stored = conditions.find(edit tx, id)
  wording = wordings.ids_of(edit tx, [new])[0]
  stored.check_live()
  if wording != stored.wording_id { save_rewording(edit tx, stored, wording) }
  condition_views.view(edit tx, id)
}

// Gives a live condition another wording, which makes its results and its reviews stale.
fn save_rewording(edit tx: Tx, stored: ConditionRow, wording: Int) {
  siblings = conditions.rows_of(edit tx, [stored.requirement])
  if siblings.any(sibling => sibling.wording_id == wording) { fail refusals.duplicate() }

  reviews.mark_stale(edit tx, stored.id)
  saving.change(edit tx, stored, condition => condition.reword(wording))
  wording_history.note_reworded(edit tx, stored.id)
}
