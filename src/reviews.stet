// A review covers some of a requirement's conditions as they were worded. It follows them through
// splits and merges, and goes stale for any that's reworded. It has no say in verification.
import error
import json { Json }
import sql { Row }
import server/db { Page, Tx }
import server/http { Created }
import server/owned
import server/row
import server/row_ids { Id }
import server/verbs { Verbs }
import ./access { Bearer, Member, Reviews }
import ./conditions
import ./quotas
import ./requirements
import ./wordings { Remark }

pub fn add_routes(edit router: http.Router<Bearer>) {
  router.change("POST /requirements/:number/reviews", add_review)
  router.query("GET /requirements/:number/reviews", list_reviews)
}

pub fn mark_stale(edit tx: Tx, condition_id: Int) {
  tx.execute("""
    update {access.review_links()} set is_stale = true
    where condition_id = {condition_id} and not is_stale
    """)
}

// Gives each new condition the reviews of those that became it. A review that covered both of two
// folded conditions is current if it was for either, since it then saw this very wording.
pub fn carry_to(edit tx: Tx, heirs: [Int]) {
  tx.execute("""
    insert into {access.review_links()} (condition_id, review_id, is_stale)
    select condition.became, review_id, bool_and(is_stale)
    from {access.conditions()} join {access.review_links()} on condition_id = condition.id
    where condition.became = any({heirs})
    group by condition.became, review_id
    """)
}

type Verdict = approved | rejected
Verdict is Json
Verdict is Row

// `current` and `stale` have the conditions that it covers in the requirement that was asked about.
data Review is Json, Row {
  id: Id<Reviews>,
  verdict: Verdict,
  note: Text?,
  reviewed_by: Int,
  reviewed_at: Moment,
  current: List<Int>,
  stale: List<Int>,
}

data ReviewLink is Row { condition_id: Int, review_id: Int, is_stale: Bool = false }

fn reviews_of(number: Int) -> sql.Rows<Review> {
  covered: sql.Rows<ReviewLink> = """
    select * from {access.review_links()}
    where condition_id in (select id from {access.conditions()} where requirement = {number})
    """

  """
    select review.*,
      array(select condition_id from {covered} where review_id = review.id and not is_stale order by 1)
        as current,
      array(select condition_id from {covered} where review_id = review.id and is_stale order by 1)
        as stale
    from {access.reviews()} where review.id in (select review_id from {covered})
    """
}

fn list_reviews(_: Member, edit tx: Tx, number: Int, paging: owned.Wanted<100>) -> Page<Review> {
  _ = requirements.find(edit tx, number)
  tx.page<Review>(reviews_of(number), "id desc", paging.page())
}

data Reviewed is Json { id: Int, wording_id: Int }
type Scope = List<Reviewed> where 1 <= it.size <= quotas.max_conditions
data NewReview is Json { verdict: Verdict, note: Remark? = none, conditions: Scope }

fn add_review(caller: Member, edit tx: Tx, number: Int, new: NewReview) -> Created<Review> {
  requirements.check_live(edit tx, number)
  held = conditions.rows_of(edit tx, [number])
  for reviewed in new.conditions {
    stored = held.first_where(it => it.id == reviewed.id) else fail error.bad_request(
      "Condition {reviewed.id} isn't this requirement's.",
      code: "unknown",
    )
    if stored.wording_id != reviewed.wording_id {
      fail error.conflict("That isn't condition {stored.id}'s wording.", code: "wording_changed")
    }
  }

  review_id = row.required(tx.execute_one<Int>("""
    insert into {access.reviews()} (verdict, note, reviewed_by)
    values ({new.verdict}, {new.note}, {caller.account}) returning id
    """))

  covered = Set.of(new.conditions.map(reviewed => reviewed.id))
  links = covered.map(condition_id => ReviewLink { condition_id, review_id })
  _ = tx.insert_all(access.review_links(), links)
  Created(row.required(tx.find<Review>(reviews_of(number), review_id)))
}
