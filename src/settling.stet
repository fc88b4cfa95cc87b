// The kind of route that adds or rewords a condition. It's `router.change`, with one more step
// between the commit and the reply, which the library's verbs have no place for.
import error
import json
import type_parts
import server/db { Tx }
import server/http { Input, MaybeStaff }
import server/marks
import server/repeats
import server/row_ids { Searchable }
import server/verbs { Caller, Outcome }
import ./access { Bearer, Member }
import ./wording_history

// A run that begins after the reply counts for the new wording. So if that can't be settled, the
// request fails, as it does when the answer to its commit is lost.
pub inline fn change<A: record of Input, R: Searchable + Outcome of db.Recorded>(
  edit router: http.Router<Bearer>,
  route: Route<A>,
  handler: pure fn(Member, edit Tx, ..A) -> R fails error.Error | json.Error allowing marks.InTx,
) {
  from handler

  use = router.use_of_keys<R>(:optional)
  router.writes(route.planned, call => {
    key = repeats.key_sent(call, use)
    reply = verbs.change_once<http.Router<Bearer>, Member, A, R>(call, key, use, (caller, tx) => {
      handler(caller, edit tx, ..call.inputs<A>())
    })

    db.beside_the_request(() => wording_history.settle())
    reply
  })
}

type Planned = http.Planned<http.Writes, MaybeStaff<Bearer>>

// A method and a path, which don't compile unless they fit the handler's inputs.
pub type Route<A> { planned: read Planned }

pub Route<A: record of Input> is FromLiteral<()> {
  fn plan(pieces: [Str], _known: [type_parts.Nothing?]) -> Planned fails type_parts.Refused {
    http.plan<http.Writes, Bearer, MaybeStaff<Bearer>>(pieces[0], Member.checks, http.taken_by<A>)
  }

  fn fill(plan: Planned, .._holes: ()) -> Route<A> { Route { planned: plan } }
}
