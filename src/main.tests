// Runs generated steps on the server and on a plain model, which shares no code with it, and
// compares all that a user can see.
import json
import random
import time
import server/scenarios { Reply, TestClient, checkpoint, kill, start }
import ./helpers {
  add_engineer, add_requirement, heir_of, ints_in, lead, link, merge_pair, pages, post_requirement,
  read_clock, review, reword, send_report, send_result, shown, split_into, take_baseline, test_keys,
  with_distinct_ids, wording_json, wording_of,
}

with scenarios
with Keys, keys.KeyChecks = test_keys()

// With so few, steps often meet at the same wording or test.
type Words = a | b | c
type Rig = bench | engine
type Pick = Int where 0 <= it < 12

table Limit | most_ms: Int? {
  unlimited | none
  loose     | 20
  tight     | 15
}

// A `recent` run began before this step or an earlier one.
table Run | ran_at: Text? {
  undated | none
  nine    | "2024-01-09T09:00:00Z"
  ten     | "2024-01-09T10:00:00Z"
  eleven  | "2024-01-09T06:00:00-05:00"
  recent  | none
}

data Stated { words: Words, limit: Limit = :unlimited }

type Action =
  | link
  | unlink
  | pass
  | flunk
  | send_unchecked
  | send_past
  | send_report
  | review
  | reword
  | change_limit
  | add_condition
  | add_requirement
  | split
  | merge
  | write_to_retired
  | restart

// `pick` chooses a live condition, and with it a requirement. An action ignores what it doesn't
// need.
data Step {
  action: Action,
  pick: Pick,
  other: Pick = 0,
  rig: Rig = :bench,
  stated: Stated = Stated { words: :a },
  is_lead: Bool = true,
  run: Run = :ten,
}

type Steps = List<Step> where it.size <= 14

// From the weakest to the strongest.
type Mark = not_run | stale | passing | stale_failure | failing

// Until `at`, the condition said `former`.
data Rewording { at: Moment, former: Stated }

// How a condition got its id: by being added, or by a split or a merge that retired its sources.
type Origin = added(at: Moment, first: Stated) | inherited(sources: List<Int>)

// A condition that was once added, and all of its rewordings since, under any id.
data Line { added_at: Moment, rewordings: List<Rewording> = [] }

// The result that counts for a test.
data Held { id: Int, ran_at: Moment }

// A condition.
data Item {
  id: Int,
  number: Int,
  stated: Stated,
  marks: Map<Text, Mark> = Map(),    // for each test that's linked
  results: Map<Text, Held> = Map(),  // for each that has run
  reviews: Map<Int, Bool> = Map(),   // whether each is current

  // What has happened under this id.
  origin: Origin,
  rewordings: List<Rewording> = [],

  // What has happened under any id.
  lines: List<Line>,  // one for each twin that it's made of
  numbers: Set<Int>,  // every requirement that it has been in
  former_ids: List<Int> = [],
}

fn Item.new(id: Int, number: Int, stated: Stated) -> Item {
  Item {
    id,
    number,
    stated,
    origin: :added(now(), stated),
    lines: [Line { added_at: now() }],
    numbers: Set.of([number]),
  }
}

// The copy that a split or a merge makes of it.
fn Item.heir(self, id: Int, number: Int) -> Item {
  Item {
    ..self,
    id,
    number,
    origin: :inherited([@id]),
    rewordings: [],
    numbers: @numbers.union(Set.of([number])),
    former_ids: @former_ids + [@id],
  }
}

fn Item.sources(self) -> List<Int> {
  match @origin {
    :added(_, _) => []
    :inherited(sources) => sources
  }
}

// The live conditions when it was taken, and each as the server showed it then.
data Baseline { name: Text, items: List<Item>, shown: Map<Int, Text> }

// A condition left one requirement for another.
data Move { from: Int, to: Int }

// Something that a walk came across. Each walk says which of these it has to.
type Sighting =
  | answer(action: Action, outcome: Text, is_lead: Bool)
  | answer_for_retired_id(outcome: Text)
  | single_result(mark: Mark, is_held: Bool)
  | result_in_report(mark: Mark, is_held: Bool)
  | earlier_wording(has_failed: Bool, is_for_retired_id: Bool)
  | change(name: Text)

type Model {
  engineer: TestClient,
  items: List<Item> = [],    // the live conditions
  retired: List<Item> = [],  // the others, as they were when they retired
  numbers: List<Int> = [],
  wording_ids: Map<Stated, Int> = Map(),
  moves: Set<Move> = Set(),
  baselines: List<Baseline> = [],
  began: List<Moment> = [],  // the time before each step
  met: Set<Sighting> = Set(),
}

fn now() -> Moment { Moment.from_ms(checkpoint().at) }

fn Item.passes(self) -> Bool {
  @marks.any((_, mark) => mark is :passing)
    and not @marks.any((_, mark) => mark is :failing | :stale_failure)
}

fn Item.status(self) -> Text {
  @marks.values().max_by(mark => Int(mark))?.name else "unlinked"
}

fn Item.reword(edit self, stated: Stated) {
  if stated == @stated { return }
  rewording = Rewording { at: now(), former: @stated }
  @rewordings.push(rewording)
  for edit line in @lines { line.rewordings.push(rewording) }
  @stated = stated
  for _, edit is_current in @reviews { is_current = false }
  for _, edit mark in @marks {
    if mark is :passing { mark = :stale }
    if mark is :failing { mark = :stale_failure }
  }
}

fn Item.absorb(edit self, twin: Item) {
  @origin = :inherited(@sources() + twin.sources())
  @lines.extend(twin.lines)
  @numbers.add_all(twin.numbers)
  @former_ids.extend(twin.former_ids)
  for id, is_current in twin.reviews { @reviews[id] = is_current or @reviews.get(id) == true }
  for name, mark in twin.marks {
    if @rank(name) > twin.rank(name) { continue }
    @marks[name] = mark
    if twin.results.get(name) is some(held) { @results[name] = held }
  }
}

// Whether it, or any twin that was folded into it, said this at that time and has been reworded
// since.
fn Item.said(self, stated: Stated, at: Moment) -> Bool {
  @lines.any(line => line.rewordings.first_where(it => it.at > at)?.former == stated)
}

// Whether it, or a twin that was folded into it, hasn't been reworded since that time.
fn Item.is_steady_since(self, at: Moment) -> Bool {
  @lines.any(line => line.rewordings.all(it => it.at <= at))
}

// The same, for one that had also been added by then.
fn Item.has_stood_since(self, at: Moment) -> Bool {
  @lines.any(line => line.added_at <= at and line.rewordings.all(it => it.at <= at))
}

// Of two twins' results for a test, a merge keeps the one that's greater by this.
fn Item.rank(self, name: Text) -> (Int, Moment, Int) {
  held = @results.get(name) else Held { id: 0, ran_at: Moment.epoch() }
  (Int(@marks.get(name) else :not_run), held.ran_at, held.id)
}

// The id of the result that stays in place of a new one, if any does.
fn Item.keeps_out(self, name: Text, ran_at: Moment, has_failed: Bool) -> Int? {
  held = try @results.get(name)
  stays = match try @marks.get(name) {
    :stale if has_failed => false
    :failing | :stale_failure if not has_failed => held.ran_at >= ran_at
    else => held.ran_at > ran_at
  }

  if stays { held.id } else { none }
}

data Recorded { mark: Mark, is_held: Bool }

// Takes a result that the server saved.
fn Item.record(
  edit self,
  name: Text,
  added: json.Node,
  has_failed: Bool,
  is_stale: Bool,
) -> Recorded {
  ran_at = time.parse(added.at("ran_at").text()) else panic("it's a time")
  mark: Mark = match (is_stale, has_failed) {
    (false, true) => :failing
    (false, false) => :passing
    (true, true) => :stale_failure
    (true, false) => :stale
  }

  overtaken_by = if mark is :stale and @marks.get(name) != some(:stale) {
    @results.get(name)?.id
  } else {
    @keeps_out(name, ran_at, has_failed)
  }

  expect added.at("overtaken_by").opt_int() == overtaken_by
  if overtaken_by is none {
    @marks[name] = mark
    @results[name] = Held { id: added.at("id").int(), ran_at }
  }

  Recorded { mark, is_held: overtaken_by is none }
}

fn Model.place(self, pick: Pick) -> Int { pick % @items.size }

fn Model.ids_in(self, number: Int) -> List<Int> {
  @items.filter(item => item.number == number).map(item => item.id)
}

fn Model.add_number(edit self, number: Int) {
  expect not @numbers.has(number)
  @numbers.push(number)
}

fn Model.move(edit self, ids: [Int], number: Int) {
  @add_number(number)
  var moved = List<Item>()
  for item in @items.filter(it => ids.has(it.id)) {
    @retired.push(item)
    @moves.add(Move { from: item.number, to: number })
    heir = item.heir(heir_of(item.id), number)
    if edit moved.first_where(it => it.stated == heir.stated) is some(twin) {
      expect twin.id == heir.id
      twin.absorb(heir)
    } else {
      moved.push(heir)
    }
  }

  @items.retain(item => not ids.has(item.id))
  @items.append(moved)
}

// The server chooses a wording's id, but has to give the same one each time, and to no other.
fn Model.add_wording(edit self, stated: Stated, id: Int) {
  for known, its_id in @wording_ids { expect (known == stated) == (its_id == id) }
  @wording_ids[stated] = id
}

fn Model.add_item(edit self, id: Int, number: Int, stated: Stated) {
  @items.push(Item.new(id, number, stated))
  @add_wording(stated, wording_of(id))
}

// ## The steps
// Each expects the server to accept or refuse as the model would, and returns its reply.

fn Model.client(self, step: Step) -> TestClient {
  if step.is_lead { lead() } else { @engineer }
}

// A refusal's code, or else the status.
fn outcome(reply: Reply) -> Text {
  json.parse(reply.body).at("code").opt_text() else "{reply.status()}"
}

fn Model.link(edit self, step: Step) -> Reply {
  client = @client(step)
  edit item = @items[@place(step.pick)]
  reply = link(item.id, step.rig.name, client)
  expect outcome(reply) == "200"
  if not item.marks.has(step.rig.name) { item.marks[step.rig.name] = :not_run }
  reply
}

fn Model.unlink(edit self, step: Step) -> Reply {
  client = @client(step)
  edit item = @items[@place(step.pick)]
  reply = client.delete("/conditions/{item.id}/tests/{step.rig.name}")
  expect outcome(reply) == match item.marks.get(step.rig.name) {
    none => "not_linked"
    some(:failing) | some(:stale_failure) if not step.is_lead => "has_failed"
    else => "200"
  }

  if reply.status() == 200 {
    _ = (item.marks.swap_remove(step.rig.name), item.results.swap_remove(step.rig.name))
  }

  reply
}

fn Model.recent_time(self, step: Step) -> Text { "{@began[max(@began.size - 1 - step.other, 0)]}" }

// A rig may know a condition by any id that it has had, and that makes no difference.
fn Model.send_result(edit self, step: Step, against: Stated, has_failed: Bool) -> Reply {
  (name, at) = (step.rig.name, @place(step.pick))
  item = @items[at]
  known_as = item.former_ids.get(step.other % (item.former_ids.size + 1)) else item.id
  sent = if step.run is :recent { @recent_time(step) } else { step.run.ran_at }
  reply = send_result(
    known_as,
    name,
    @wording_ids.get(against) else 0,
    if has_failed { "failed" } else { "passed" },
    @client(step),
    sent,
  )

  ran_at = time.parse(sent else "{now()}") else panic("it's a time")
  expect outcome(reply)
    == if not item.marks.has(name) {
      "not_linked"
    } else if against != item.stated and not item.said(against, ran_at) {
      "wording_changed"
    } else {
      "201"
    }

  if known_as != item.id { @met.add(:answer_for_retired_id(outcome(reply))) }
  if reply.status() != 201 { return reply }

  former = if against != item.stated {
    @met.add(:earlier_wording(has_failed, is_for_retired_id: known_as != item.id))
    some(against)
  } else {
    @outdated(item, name, ran_at, counts_additions: false)?.stated
  }

  expect reply.int_at("condition_id") == item.id
  expect time.parse(reply.text_at("ran_at")) == time.parse(sent else reply.text_at("reported_at"))
  expect reply.int_at("wording_id") == @wording_ids.get(former else item.stated)

  // Whatever the rule is, a run from before a rewording only counts for a twin that had none.
  expect former is not none or item.is_steady_since(ran_at)
  recorded = @items[at].record(name, json.parse(reply.body).root(), has_failed, former is not none)
  @met.add(:single_result(recorded.mark, recorded.is_held))
  reply
}

// Picks the condition that was reworded last, and names something that it or a twin said lately,
// though maybe not when the run began.
fn Model.send_past(edit self, step: Step) -> Reply {
  pasts = @items.first_items(12).map(item => {
    item.lines.flat_map(line => line.rewordings).sorted_by(it => it.at)
  })

  at = pasts.find_max_by(past => past.last()?.at else Moment.epoch()) else 0
  against = pasts[at].last_items(Int(step.stated.limit) + 1).first()?.former
  aimed = Step { ..step, pick: at }
  _ = @link(aimed)
  @send_result(aimed, against else @items[at].stated, has_failed: step.pick % 2 == 0)
}

// What a condition said when a run began, or if it `was_added` since, what it said first.
data Outdated { stated: Stated, was_added: Bool = false }

// Returns none unless the condition has been reworded or added since this test's run began.
fn Model.outdated(
  self,
  item: Item,
  name: Text,
  ran_at: Moment,
  counts_additions: Bool,
) -> Outdated? {
  if counts_additions and item.origin is :added(at, first) and at > ran_at {
    return Outdated { stated: first, was_added: true }
  }

  own = item.rewordings.first_where(it => it.at > ran_at).map(it => Outdated { stated: it.former })
  sources = @retired.filter(it => item.sources().has(it.id)).sorted_by(it => it.id)
  tested = sources.filter(it => it.marks.has(name))
  followed = if tested.is_empty() { sources } else { tested }
  formers = followed.filter_map(it => @outdated(it, name, ran_at, counts_additions))
  if formers.size < tested.size { return own }
  formers.sorted_by(it => it.was_added).first() else own
}

// The run began at one of the fixed times, or else before this step or an earlier one.
fn Model.send_report(edit self, step: Step) -> Reply {
  (name, has_failed) = (step.rig.name, step.stated.words is :a)
  fixed = if step.other % 4 == 0 { step.run.ran_at } else { none }
  sent = fixed else @recent_time(step)
  reply = send_report(name, if has_failed { "failed" } else { "passed" }, sent, @client(step))
  covered = @items.filter(item => item.marks.has(name)).sorted_by(item => item.id)
  expect outcome(reply) == if covered.is_empty() { "not_linked" } else { "201" }
  if covered.is_empty() { return reply }

  expect ints_in(reply, "items", "condition_id") == ids_of(covered)
  ran_at = time.parse(sent) else panic("it's a time")
  for at, item in covered {
    added = json.parse(reply.json_at("items.{at}"))
    former = @outdated(item, name, ran_at, counts_additions: true)?.stated
    expect time.parse(added.at("ran_at").text()) == ran_at
    expect added.at("wording_id").int() == @wording_ids.get(former else item.stated)

    // Whatever the rule is, a run never counts for a wording that came after it began.
    expect former is not none or item.has_stood_since(ran_at)
    edit live = @items.first_where(it => it.id == item.id) else panic("it's covered")
    recorded = live.record(name, added.root(), has_failed, former is not none)
    @met.add(:result_in_report(recorded.mark, recorded.is_held))
  }

  reply
}

// Covers one or two of a requirement's conditions.
fn Model.review(edit self, step: Step) -> Reply {
  item = @items[@place(step.pick)]
  siblings = @ids_in(item.number)
  covered = [item.id, siblings[step.other % siblings.size]]
  reply = review(item.number, covered.map(id => (id, wording_of(id))), client: @client(step))
  expect outcome(reply) == "201"
  for edit it in @items {
    if covered.has(it.id) { it.reviews[reply.int_at("id")] = true }
  }

  reply
}

fn Model.reword(edit self, step: Step, stated: Stated) -> Reply {
  at = @place(step.pick)
  (id, number) = (@items[at].id, @items[at].number)
  is_taken = @items.any(it => it.number == number and it.id != id and it.stated == stated)
  reply = reword(id, stated.words.name, stated.limit.most_ms, @client(step))
  expect outcome(reply) == if is_taken { "duplicate_condition" } else { "200" }
  if is_taken { return reply }

  @add_wording(stated, reply.int_at("wording.id"))
  @items[at].reword(stated)
  reply
}

fn Stated.json(self) -> Text { wording_json(@words.name, @limit.most_ms) }

fn Model.add_condition(edit self, step: Step) -> Reply {
  number = @items[@place(step.pick)].number
  is_taken = @items.any(it => it.number == number and it.stated == step.stated)
  reply = @client(step).post("/requirements/{number}/conditions", step.stated.json())
  expect outcome(reply) == if is_taken { "duplicate_condition" } else { "201" }
  if not is_taken { @add_item(reply.int_at("id"), number, step.stated) }
  reply
}

fn Model.add_requirement(edit self, step: Step) -> Reply {
  reply = post_requirement([step.stated.json()], @client(step))
  expect outcome(reply) == "201"
  @add_number(reply.int_at("number"))
  @add_item(reply.int_at("conditions.0.id"), reply.int_at("number"), step.stated)
  reply
}

// One condition gets a part to itself, and the rest go in one part or two.
fn Model.split(edit self, step: Step) -> Reply {
  item = @items[@place(step.pick)]
  rest = @ids_in(item.number).filter(id => id != item.id)
  cut = step.other % max(rest.size, 1)
  var parts: List<List<Int>> = [[item.id], rest[cut..]]
  if cut > 0 { parts.push(rest[..cut]) }

  reply = split_into(item.number, parts, @client(step))
  expect outcome(reply) == if rest.is_empty() { "empty_part" } else { "201" }
  if rest.is_empty() { return reply }
  for at, number in ints_in(reply, "successors", "number") { @move(parts[at], number) }
  reply
}

fn Model.merge(edit self, step: Step) -> Reply {
  (first, second) = (@items[@place(step.pick)].number, @items[@place(step.other)].number)
  reply = merge_pair(first, second, @client(step))
  expect outcome(reply) == if first == second { "400" } else { "201" }
  if first != second {
    @move(@ids_in(first) + @ids_in(second), reply.int_at("number"))
  }

  reply
}

fn Model.write_to_retired(self, step: Step) -> Reply {
  client = @client(step)
  if @retired.is_empty() { return client.get("/gaps") }

  item = @retired[step.pick % @retired.size]
  (id, number, wording) = (item.id, item.number, wording_of(item.id))
  reply = match step.other % 8 {
    0 => link(id, step.rig.name, client)
    1 => client.delete("/conditions/{id}/tests/{step.rig.name}")
    2 => client.put("/requirements/{number}/title", `{"title":"New"}`)
    3 => review(number, [(id, wording)], client: client)
    4 => reword(id, step.stated.words.name, step.stated.limit.most_ms, client)
    5 => client.post("/requirements/{number}/conditions", step.stated.json())
    6 => split_into(number, @retired.filter(it => it.number == number).map(it => [it.id]), client)
    else => merge_pair(@items[@place(step.pick)].number, number, client)
  }

  expect outcome(reply) == "retired"
  reply
}

fn Model.take_step(edit self, step: Step) -> Reply {
  @began.push(time.parse(read_clock()) else panic("it's a time"))
  current = @items[@place(step.pick)].stated
  match step.action {
    :link => @link(step)
    :unlink => @unlink(step)
    :pass | :flunk => {
      _ = @link(step)
      @send_result(step, against: current, has_failed: step.action is :flunk)
    }
    :send_unchecked => {
      against = Stated { ..current, limit: step.stated.limit }
      @send_result(step, against, has_failed: false)
    }
    :send_past => @send_past(step)
    :send_report => @send_report(step)
    :review => @review(step)
    :reword => @reword(step, Stated { ..current, words: step.stated.words })
    :change_limit => @reword(step, Stated { ..current, limit: step.stated.limit })
    :add_condition => @add_condition(step)
    :add_requirement => @add_requirement(step)
    :split => @split(step)
    :merge => @merge(step)
    :write_to_retired => @write_to_retired(step)
    :restart => {
      kill()
      start([])
      @client(step).get("/gaps")
    }
  }
}

// ## The comparison

fn ids_of(items: [Item]) -> List<Int> { items.map(item => item.id).sorted() }

fn paged(path: Str) -> List<Int> { pages(path).flat_map(page => page) }

fn Model.compare_lists(self, step: Step) {
  gaps = @items.filter(item => not item.passes())
  expect paged("/gaps?limit=3") == ids_of(gaps)

  // The filters follow the step's own condition, so that they seldom match nothing.
  item = @items[@place(step.pick)]
  expect paged("/gaps?status={item.status()}&limit=3")
    == ids_of(gaps.filter(it => it.status() == item.status()))
  expect paged("/gaps?requirement={item.number}&limit=3")
    == ids_of(gaps.filter(it => it.number == item.number))
  expect paged("/tests/{step.rig.name}/conditions?limit=3")
    == ids_of(@items.filter(it => it.marks.has(step.rig.name)))
}

fn Model.compare_lineage(self, number: Int, reply: Reply) {
  holders = Set.of(@items.filter(item => item.numbers.has(number)).map(item => item.number))
  expect reply.json_at("leads_to") == json.encode(holders.keys().sorted())
  expect reply.json_at("successors")
    == json.encode(@moves.filter(move => move.from == number).map(move => move.to).sorted())
  expect reply.json_at("predecessors")
    == json.encode(@moves.filter(move => move.to == number).map(move => move.from).sorted())
}

fn Model.compare_conditions(self, held: [Item], reply: Reply) {
  expect ints_in(reply, "conditions") == ids_of(held)
  for at, item in held.sorted_by(it => it.id) {
    condition = json.parse(reply.json_at("conditions.{at}"))
    expect condition.at("status").text() == item.status()
    expect condition.at("wording").at("id").int() == @wording_ids.get(item.stated)
    expect condition.at("wording").at("text").text() == item.stated.words.name
    expect condition.at("wording").at("limit").at("max").opt_float()
      == item.stated.limit.most_ms.map(most => F64(most))

    expect reply.int_at("conditions.{at}.tests.size") == item.marks.size
    for nth, name in item.marks.keys().sorted() {
      linked = condition.at("tests").item(nth)
      expect linked.at("test").text() == name
      expect Mark.from_name(linked.at("status").text()) == item.marks.get(name)
      expect linked.at("result_id").opt_int() == item.results.get(name)?.id
    }
  }
}

fn compare_reviews(held: [Item], reviews: Reply) {
  review_ids = ints_in(reviews, "items")
  expect Set.of(review_ids) == Set.of(held.flat_map(item => item.reviews.keys()))
  for at, id in review_ids {
    for (field, is_current) in [("current", true), ("stale", false)] {
      covered = held.filter(item => item.reviews.get(id) == is_current)
      expect reviews.json_at("items.{at}.{field}") == json.encode(ids_of(covered))
    }
  }
}

fn Model.compare(self, step: Step) {
  @compare_lists(step)
  for number in @numbers {
    (reply, live) = (shown(number), @items.filter(item => item.number == number))
    expect reply.json_at("is_verified") == "{live.size > 0 and live.all(item => item.passes())}"
    @compare_lineage(number, reply)

    // A retired requirement has to stay as it was.
    held = live + @retired.filter(item => item.number == number)
    @compare_conditions(held, reply)
    compare_reviews(held, lead().get("/requirements/{number}/reviews"))
  }
}

// ## Baselines

fn Model.present(self, name: Text) -> Baseline {
  items = @items.sorted_by(item => item.id)
  shown = Map.of(items, item => (item.id, lead().get("/conditions/{item.id}").body))
  Baseline { name, items, shown }
}

fn Model.add_baseline(edit self) {
  baseline = @present("R{@baselines.size}")
  expect take_baseline(baseline.name).status() == 201
  @baselines.push(baseline)
}

fn Baseline.json_of(self, items: [Item]) -> Text {
  "[{items.map(item => @shown.get(item.id) else panic("each was shown")).join(",")}]"
}

fn Baseline.compare(self) {
  path = "/baselines/{@name}"
  gaps = @items.filter(item => not item.passes())
  expect lead().get("{path}/conditions").json_at("items") == @json_of(@items)
  expect lead().get("{path}/gaps").json_at("items") == @json_of(gaps)

  numbers = Set.of(@items.map(item => item.number)).keys().sorted()
  is_verified = numbers.map(number => not gaps.any(item => item.number == number))
  requirements = lead().get("{path}/requirements")
  expect ints_in(requirements, "items", "number") == numbers
  for at, it in is_verified {
    expect requirements.json_at("items.{at}.is_verified") == "{it}"
  }

  summary = lead().get(path)
  expect ["requirements", "verified", "conditions", "gaps"].map(count => summary.int_at(count))
    == [numbers.size, is_verified.count(it => it), @items.size, gaps.size]
}

fn Item.changes_since(self, was: [Item]) -> List<Text> {
  if was.is_empty() { return ["added"] }
  had = Set.of(was.flat_map(it => it.marks.keys()))
  has = Set.of(@marks.keys())
  rows: List<(Text, Bool)> = [
    ("moved", not was.all(it => it.number == @number)),
    ("folded", was.size > 1),
    ("reworded", not was.all(it => it.stated == @stated)),
    ("test_added", not had.has_all(has)),
    ("test_dropped", not has.has_all(had)),
    ("status_changed", not was.all(it => it.status() == @status())),
    ("regressed", not @passes() and was.any(it => it.passes())),
  ]

  rows.filter_map(((change, fits)) => if fits { change } else { none })
}

// Returns the changes that were met. The present has no name.
fn Baseline.compare_changes(self, later: Baseline) -> List<Text> {
  reply = lead().get("/baselines/{@name}/changes?to={later.name}")
  var at = 0, met = List<Text>()
  for item in later.items {
    was = @items.filter(it => it.id == item.id or item.former_ids.has(it.id))
    changes = item.changes_since(was)
    if changes.is_empty() { continue }

    expect reply.json_at("items.{at}.condition") == later.shown.get(item.id)
    expect reply.json_at("items.{at}.was") == @json_of(was)
    expect reply.json_at("items.{at}.changes") == json.encode(changes)
    met.append(changes)
    at += 1
  }

  expect reply.int_at("items.size") == at
  met
}

// Compares each baseline with itself, with each later one, and with the present.
fn Model.compare_baselines(self) -> List<Text> {
  points = @baselines + [@present("")]
  var met = List<Text>()
  for at, baseline in @baselines {
    baseline.compare()
    for later in points[at..] { met.append(baseline.compare_changes(later)) }
  }

  met
}

// ## The tests

// Three requirements that overlap, with a pass for each condition.
fn starting_model() -> Model {
  var model = Model { engineer: add_engineer("ann") }
  for words in [[Words.a, :b], [Words.b, :c], [Words.c, :a]] {
    (number, ids) = add_requirement(words.map(it => it.name))
    model.add_number(number)
    for at, id in ids { model.add_item(id, number, Stated { words: words[at] }) }
  }

  for pick in 0..6 { _ = model.take_step(Step { action: :pass, pick }) }
  model
}

test "the server agrees with a plain model" (steps: Steps) {
  set_time_limit(5m)
  with_distinct_ids(() => {
    var model = starting_model()
    for at, step in steps {
      if at % 5 == 0 { model.add_baseline() }
      _ = model.take_step(step)
      model.compare(step)
    }

    _ = model.compare_baselines()
  })
}

// It often stays with the last step's condition and test, so that their states build up.
fn step_after(last: Step, actions: [Action], run: Run, edit rng: random.Rng) -> Step {
  stays = rng.chance(0.6)
  Step {
    action: actions[rng.below(actions.size)],
    pick: if stays { last.pick } else { rng.below(12) },
    other: rng.below(12),
    rig: if stays { last.rig } else { Rig.all[rng.below(2)] },
    stated: Stated { words: Words.all[rng.below(3)], limit: Limit.all[rng.below(3)] },
    is_lead: rng.chance(0.5),
    run,
  }
}

fn fixed_run(edit rng: random.Rng) -> Run { [Run.undated, :nine, :ten, :eleven][rng.below(4)] }

// Takes each step that `next` gives, on a new server, and compares everything after each.
fn walk(length: Int, takes_baselines: Bool, next: fn(Step) -> Step) -> Set<Sighting> {
  var met = Set<Sighting>()
  with_distinct_ids(() => {
    var model = starting_model(), step = Step { action: :pass, pick: 0 }
    for at in 0..length {
      if takes_baselines and at % 20 == 0 { model.add_baseline() }
      step = next(step)
      reply = model.take_step(step)
      met.add(:answer(step.action, outcome(reply), step.is_lead))
      if reply.contains("overtaken_by") { met.add(:answer(step.action, "overtaken", step.is_lead)) }
      model.compare(step)
      if takes_baselines and at % 10 == 9 {
        for name in model.compare_baselines() { met.add(:change(name)) }
      }
    }

    met.add_all(model.met)
  })

  met
}

// The generated lists are short, and may never reach a state that takes a dozen steps.
test "long walks agree with the model, and meet every answer as both kinds of user" {
  set_time_limit(5m)
  actions = Action.all.filter(it => it is not :send_past | :send_report)  // These have their own.
  var met = Set<Sighting>()
  for seed in 0..4 {
    var rng = random.new(seed), timing = random.new(seed + 100)
    met.add_all(walk(100, takes_baselines: true, last => {
      step_after(last, actions, fixed_run(edit timing), edit rng)
    }))
  }

  for answer in ["201", "not_linked", "wording_changed"] {
    expect met.has(:answer_for_retired_id(answer))
  }

  for name in [
    "added",
    "moved",
    "folded",
    "reworded",
    "test_added",
    "test_dropped",
    "status_changed",
    "regressed",
  ] {
    expect met.has(:change(name))
  }

  expect met.has(:answer(:unlink, "has_failed", is_lead: false))
  for is_lead in [false, true] {
    for action in actions.filter(it => it is not :write_to_retired) {
      expect met.has(:answer(action, "200", is_lead)) or met.has(:answer(action, "201", is_lead))
    }

    for (action, refusal) in [
      (Action.unlink, "not_linked"),
      (:pass, "overtaken"),
      (:flunk, "overtaken"),
      (:send_unchecked, "not_linked"),
      (:send_unchecked, "wording_changed"),
      (:reword, "duplicate_condition"),
      (:add_condition, "duplicate_condition"),
      (:split, "empty_part"),
      (:merge, "400"),
      (:write_to_retired, "retired"),
    ] {
      expect met.has(:answer(action, refusal, is_lead))
    }
  }
}

const marks_of_results = [Mark.stale, :passing, :stale_failure, :failing]

test "walks with late reports agree with the model, and meet each kind of result, held and overtaken" {
  set_time_limit(5m)
  actions = [
    Action.send_report,
    :send_report,
    :send_report,
    :pass,
    :link,
    :unlink,
    :reword,
    :change_limit,
    :add_condition,
    :add_requirement,
    :split,
    :merge,
  ]

  var met = Set<Sighting>()
  for seed in 0..3 {
    var rng = random.new(seed)
    met.add_all(walk(60, takes_baselines: false, last => {
      step_after(last, actions, fixed_run(edit rng), edit rng)
    }))
  }

  for mark in marks_of_results {
    for is_held in [false, true] { expect met.has(:result_in_report(mark, is_held)) }
  }
}

test "walks with late single results agree with the model, and meet each kind, held and overtaken" {
  set_time_limit(5m)
  actions = [
    Action.pass,
    :pass,
    :flunk,
    :flunk,
    :send_past,
    :send_past,
    :send_past,
    :reword,
    :change_limit,
    :change_limit,
    :add_requirement,
    :split,
    :merge,
  ]

  var met = Set<Sighting>()
  for seed in 0..5 {
    var rng = random.new(seed)
    met.add_all(
      walk(60, takes_baselines: false, last => step_after(last, actions, :recent, edit rng))
    )
  }

  for mark in marks_of_results {
    for is_held in [false, true] { expect met.has(:single_result(mark, is_held)) }
  }

  for has_failed in [false, true] {
    for is_for_retired_id in [false, true] {
      expect met.has(:earlier_wording(has_failed, is_for_retired_id))
    }
  }
}
