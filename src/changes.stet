// The route that lists what has changed since a baseline.
import error
import json { Json }
import server/db { Page, Tx }
import server/http
import server/owned
import server/verbs { Verbs }
import ./access { Bearer, Member }
import ./baselines
import ./comparison { Change, Difference, State }
import ./conditions { ConditionView }
import ./lineage
import ./points { Point }

pub fn add_routes(edit router: http.Router<Bearer>) {
  router.query("GET /baselines/:name/changes", list_changes)
}

data Filter is http.Query { to: Text? = none, change: Change? = none }
data Item is Json { condition: ConditionView, was: List<ConditionView>, changes: List<Change> }

// Each page compares the two points in full, since only that says which conditions are listed.
fn list_changes(
  _: Member,
  edit tx: Tx,
  name: Str,
  filter: Filter,
  paging: owned.Wanted<100>,
) -> Page<Item> {
  (earlier, later) = points_named(edit tx, name, filter.to)
  var found = differences(edit tx, earlier, later)
  if filter.change is some(change) { found.retain(it => it.changes.has(change)) }

  by_id = Map.of(found, it => (it.now.id, it))
  page = tx.page<State>(later.conditions().where("id = any({by_id.keys()})"), "id", paging.page())
  listed = page.items.map(now => by_id.get(now.id) else panic("only these ids were asked for"))
  Page { items: views(edit tx, listed, earlier, later), next: page.next }
}

fn points_named(edit tx: Tx, from: Str, to: Text?) -> (Point, Point) {
  from_id = baselines.id_of(edit tx, from)
  to_id = baselines.id_of(edit tx, to else return (:baseline(from_id), :present))
  if to_id < from_id {
    fail error.bad_request("That baseline was taken earlier than this one.", code: "taken_earlier")
  }

  (:baseline(from_id), :baseline(to_id))
}

fn differences(edit tx: Tx, earlier: Point, later: Point) -> List<Difference> {
  before = tx.all<State>("select * from {earlier.conditions()} order by id")
  after = tx.all<State>("select * from {later.conditions()} order by id")
  became = lineage.heirs_up_to(edit tx, before.map(it => it.id), after.last()?.id else 0)
  comparison.compare(before, after, became)
}

fn views(edit tx: Tx, listed: [Difference], earlier: Point, later: Point) -> List<Item> {
  shown = later.views(edit tx, listed.map(it => it.now))
  sources = Map.of(earlier.views(edit tx, listed.flat_map(it => it.was)), view => (view.id, view))
  List.filled_by(listed.size, at => Item {
    condition: shown[at],
    was: listed[at].was.map(source => sources.get(source.id) else panic("each was loaded")),
    changes: listed[at].changes,
  })
}
