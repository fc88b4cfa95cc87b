// The route that lists what has changed since a baseline.
import error
import json { Json }
import server/db { Page, PageRequest, Tx }
import server/http
import server/owned
import server/verbs { Verbs }
import ./access { Bearer, Member }
import ./baselines
import ./comparison { Change, Difference, Sources, State }
import ./condition_views { ConditionView }
import ./lineage
import ./points { Point }

pub fn add_routes(edit router: http.Router<Bearer>) {
  router.query("GET /baselines/:name/changes", list_changes)
}

data Filter is http.Query { to: Text? = none, change: Change? = none }
data Item is Json { condition: ConditionView, was: List<ConditionView>, changes: List<Change> }

// Conditions are compared this many at a time, so that their tests are never all in memory.
const batch_size = 500

fn list_changes(
  _: Member,
  edit tx: Tx,
  name: Str,
  filter: Filter,
  paging: owned.Wanted<100>,
) -> Page<Item> {
  (earlier, later) = points_named(edit tx, name, filter.to)
  sources = follow(edit tx, earlier, later)
  wanted = paging.page()

  // Finding one more than the page holds shows that there's another page.
  var found = Map<Int, Difference>(), after = wanted.after
  while found.size <= wanted.limit {
    batch = tx.page<State>(later.conditions(), "id", PageRequest { after, limit: batch_size })
    for it in differences(edit tx, earlier, batch.items, sources) {
      if filter.change is some(change) and not it.changes.has(change) { continue }
      found[it.now.id] = it
    }

    after = some(batch.next else break)
  }

  // The library cuts the page, so that its `next` is like any other list's.
  page = tx.page<State>(later.conditions().where("id = any({found.keys()})"), "id", wanted)
  listed = page.items.map(now => found.get(now.id) else panic("only these ids were asked for"))
  Page { items: views(edit tx, listed, earlier, later), next: page.next }
}

fn points_named(edit tx: Tx, from: Str, to: Text?) -> (Point, Point) {
  from_id = baselines.id_of(edit tx, from)
  to_id = baselines.id_of(edit tx, to else return (:baseline(from_id), :present))
  if to_id < from_id {
    fail error.bad_request("That baseline was taken earlier than this one.", code: "taken_earlier")
  }

  (:baseline(from_id), :baseline(to_id))
}

fn follow(edit tx: Tx, earlier: Point, later: Point) -> Sources {
  before = tx.all<Int>("select id from {earlier.conditions()} order by id")
  after = tx.all<Int>("select id from {later.conditions()} order by id")
  retired = Set.of(before).difference(Set.of(after))
  became = lineage.heirs_up_to(edit tx, retired.keys(), after.last() else 0)
  comparison.sources_by_heir(before, after, became)
}

fn differences(edit tx: Tx, earlier: Point, batch: [State], sources: Sources) -> List<Difference> {
  ids = batch.flat_map(now => sources.get(now.id) else [])
  was = tx.all<State>("select * from {earlier.conditions()} where id = any({ids})")
  comparison.compare(Map.of(was, source => (source.id, source)), batch, sources)
}

fn views(edit tx: Tx, listed: [Difference], earlier: Point, later: Point) -> List<Item> {
  shown = later.views(edit tx, listed.map(it => it.now))
  sources = Map.of(earlier.views(edit tx, listed.flat_map(it => it.was)), view => (view.id, view))
  List.filled_by(listed.size, at => Item {
    condition: shown[at],
    was: listed[at].was.map(source => sources.get(source.id) else panic("each was loaded")),
    changes: listed[at].changes,
  })
}
