// The model's state, and the steps that change both it and the server.
import json
import time
import server/scenarios { Reply, TestClient, kill, start }
import ../helpers {
  add_engineer, add_requirement, heir_of, ints_in, lead, link, merge_pair, post_requirement,
  read_clock, review, reword, send_report, send_result, split_into, wording_of,
}
import ./items { Item, Mark, Stated, Words, ids_of, now }

// With so few, steps often meet at the same test or condition.
pub type Rig = bench | engine
pub type Pick = Int where 0 <= it < 12

// A `recent` run began before this step or an earlier one.
pub table Run | ran_at: Text? {
  undated     | none
  nine        | "2024-01-09T09:00:00Z"
  ten         | "2024-01-09T10:00:00Z"
  eleven      | "2024-01-09T06:00:00-05:00"
  recent      | none
}

pub type Action =
  | link
  | unlink
  | pass
  | flunk
  | send_unchecked
  | send_past
  | send_report
  | review
  | reword
  | change_limit
  | add_condition
  | add_requirement
  | split
  | merge
  | write_to_retired
  | restart

// `pick` chooses a live condition, and with it a requirement. An action ignores what it doesn't
// need.
pub data Step {
  action: Action,
  pick: Pick,
  other: Pick = 0,
  rig: Rig = :bench,
  stated: Stated = Stated { words: :a },
  is_lead: Bool = true,
  run: Run = :ten,
}

// A condition left one requirement for another.
pub data Move { from: Int, to: Int }

// Something that a walk came across. Each walk says which of these it has to.
pub type Sighting =
  | answer(action: Action, outcome: Text, is_lead: Bool)
  | answer_for_retired_id(outcome: Text)
  | single_result(mark: Mark, is_held: Bool)
  | result_in_report(mark: Mark, is_held: Bool)
  | earlier_wording(has_failed: Bool, is_for_retired_id: Bool)
  | change(name: Text)

pub data Model {
  engineer: TestClient,
  items: List<Item> = [],    // the live conditions
  retired: List<Item> = [],  // the others, as they were when they retired
  numbers: List<Int> = [],
  wording_ids: Map<Stated, Int> = Map(),
  moves: Set<Move> = Set(),
  began: List<Moment> = [],  // the time before each step
  met: Set<Sighting> = Set(),
}

pub fn Model.place(self, pick: Pick) -> Int { pick % @items.size }

fn Model.ids_in(self, number: Int) -> List<Int> {
  @items.filter(item => item.number == number).map(item => item.id)
}

fn Model.add_number(edit self, number: Int) {
  expect not @numbers.has(number)
  @numbers.push(number)
}

fn Model.move(edit self, ids: [Int], number: Int) {
  @add_number(number)
  var moved = List<Item>()
  for item in @items.filter(it => ids.has(it.id)) {
    @retired.push(item)
    @moves.add(Move { from: item.number, to: number })
    heir = item.heir(heir_of(item.id), number)
    if edit moved.first_where(it => it.stated == heir.stated) is some(twin) {
      expect twin.id == heir.id
      twin.absorb(heir)
    } else {
      moved.push(heir)
    }
  }

  @items.retain(item => not ids.has(item.id))
  @items.append(moved)
}

// The server chooses a wording's id, but has to give the same one each time, and to no other.
fn Model.add_wording(edit self, stated: Stated, id: Int) {
  for known, its_id in @wording_ids { expect (known == stated) == (its_id == id) }
  @wording_ids[stated] = id
}

fn Model.add_item(edit self, id: Int, number: Int, stated: Stated) {
  @items.push(Item.new(id, number, stated))
  @add_wording(stated, wording_of(id))
}

// ## The steps
// Each expects the server to accept or refuse as the model would, and returns its reply.

fn Model.client(self, step: Step) -> TestClient {
  if step.is_lead { lead() } else { @engineer }
}

// A refusal's code, or else the status.
pub fn outcome(reply: Reply) -> Text {
  json.parse(reply.body).at("code").opt_text() else "{reply.status()}"
}

fn Model.link(edit self, step: Step) -> Reply {
  client = @client(step)
  edit item = @items[@place(step.pick)]
  reply = link(item.id, step.rig.name, client)
  expect outcome(reply) == "200"
  if not item.marks.has(step.rig.name) { item.marks[step.rig.name] = :not_run }
  reply
}

fn Model.unlink(edit self, step: Step) -> Reply {
  client = @client(step)
  edit item = @items[@place(step.pick)]
  reply = client.delete("/conditions/{item.id}/tests/{step.rig.name}")
  expect outcome(reply) == match item.marks.get(step.rig.name) {
    none => "not_linked"
    some(:failing) | some(:stale_failure) if not step.is_lead => "has_failed"
    else => "200"
  }

  if reply.status() == 200 {
    _ = (item.marks.swap_remove(step.rig.name), item.results.swap_remove(step.rig.name))
  }

  reply
}

fn Model.recent_time(self, step: Step) -> Text { "{@began[max(@began.size - 1 - step.other, 0)]}" }

// A rig may know a condition by any id that it has had, and that makes no difference.
fn Model.send_result(edit self, step: Step, against: Stated, has_failed: Bool) -> Reply {
  (name, at) = (step.rig.name, @place(step.pick))
  item = @items[at]
  known_as = item.former_ids.get(step.other % (item.former_ids.size + 1)) else item.id
  sent = if step.run is :recent { @recent_time(step) } else { step.run.ran_at }
  reply = send_result(
    known_as,
    name,
    @wording_ids.get(against) else 0,
    if has_failed { "failed" } else { "passed" },
    @client(step),
    sent,
  )

  ran_at = time.parse(sent else "{now()}") else panic("it's a time")
  expect outcome(reply)
    == if not item.marks.has(name) {
      "not_linked"
    } else if against != item.stated and not item.said(against, ran_at) {
      "wording_changed"
    } else {
      "201"
    }

  if known_as != item.id { @met.add(:answer_for_retired_id(outcome(reply))) }
  if reply.status() != 201 { return reply }

  former = if against != item.stated {
    @met.add(:earlier_wording(has_failed, is_for_retired_id: known_as != item.id))
    some(against)
  } else {
    @outdated(item, name, ran_at, counts_additions: false)?.stated
  }

  expect reply.int_at("condition_id") == item.id
  expect time.parse(reply.text_at("ran_at")) == time.parse(sent else reply.text_at("reported_at"))
  expect reply.int_at("wording_id") == @wording_ids.get(former else item.stated)

  // Whatever the rule is, a run from before a rewording only counts for a twin that had none.
  expect former is not none or item.is_steady_since(ran_at)
  recorded = @items[at].record(name, json.parse(reply.body).root(), has_failed, former is not none)
  @met.add(:single_result(recorded.mark, recorded.is_held))
  reply
}

// Picks the condition that was reworded last, and names something that it or a twin said lately,
// though maybe not when the run began.
fn Model.send_past(edit self, step: Step) -> Reply {
  pasts = @items.first_items(12).map(item => {
    item.lines.flat_map(line => line.rewordings).sorted_by(it => it.at)
  })

  at = pasts.find_max_by(past => past.last()?.at else Moment.epoch()) else 0
  against = pasts[at].last_items(Int(step.stated.limit) + 1).first()?.former
  aimed = Step { ..step, pick: at }
  _ = @link(aimed)
  @send_result(aimed, against else @items[at].stated, has_failed: step.pick % 2 == 0)
}

// What a condition said when a run began, or if it `was_added` since, what it said first.
data Outdated { stated: Stated, was_added: Bool = false }

// Returns none unless the condition has been reworded or added since this test's run began.
fn Model.outdated(
  self,
  item: Item,
  name: Text,
  ran_at: Moment,
  counts_additions: Bool,
) -> Outdated? {
  if counts_additions and item.origin is :added(at, first) and at > ran_at {
    return Outdated { stated: first, was_added: true }
  }

  own = item.rewordings.first_where(it => it.at > ran_at).map(it => Outdated { stated: it.former })
  sources = @retired.filter(it => item.sources().has(it.id)).sorted_by(it => it.id)
  tested = sources.filter(it => it.marks.has(name))
  followed = if tested.is_empty() { sources } else { tested }
  formers = followed.filter_map(it => @outdated(it, name, ran_at, counts_additions))
  if formers.size < tested.size { return own }
  formers.sorted_by(it => it.was_added).first() else own
}

// The run began at one of the fixed times, or else before this step or an earlier one.
fn Model.send_report(edit self, step: Step) -> Reply {
  (name, has_failed) = (step.rig.name, step.stated.words is :a)
  fixed = if step.other % 4 == 0 { step.run.ran_at } else { none }
  sent = fixed else @recent_time(step)
  reply = send_report(name, if has_failed { "failed" } else { "passed" }, sent, @client(step))
  covered = @items.filter(item => item.marks.has(name)).sorted_by(item => item.id)
  expect outcome(reply) == if covered.is_empty() { "not_linked" } else { "201" }
  if covered.is_empty() { return reply }

  expect ints_in(reply, "items", "condition_id") == ids_of(covered)
  ran_at = time.parse(sent) else panic("it's a time")
  for at, item in covered {
    added = json.parse(reply.json_at("items.{at}"))
    former = @outdated(item, name, ran_at, counts_additions: true)?.stated
    expect time.parse(added.at("ran_at").text()) == ran_at
    expect added.at("wording_id").int() == @wording_ids.get(former else item.stated)

    // Whatever the rule is, a run never counts for a wording that came after it began.
    expect former is not none or item.has_stood_since(ran_at)
    edit live = @items.first_where(it => it.id == item.id) else panic("it's covered")
    recorded = live.record(name, added.root(), has_failed, former is not none)
    @met.add(:result_in_report(recorded.mark, recorded.is_held))
  }

  reply
}

// Covers one or two of a requirement's conditions.
fn Model.review(edit self, step: Step) -> Reply {
  item = @items[@place(step.pick)]
  siblings = @ids_in(item.number)
  covered = [item.id, siblings[step.other % siblings.size]]
  reply = review(item.number, covered.map(id => (id, wording_of(id))), client: @client(step))
  expect outcome(reply) == "201"
  for edit it in @items {
    if covered.has(it.id) { it.reviews[reply.int_at("id")] = true }
  }

  reply
}

fn Model.reword(edit self, step: Step, stated: Stated) -> Reply {
  at = @place(step.pick)
  (id, number) = (@items[at].id, @items[at].number)
  is_taken = @items.any(it => it.number == number and it.id != id and it.stated == stated)
  reply = reword(id, stated.words.name, stated.limit.most_ms, @client(step))
  expect outcome(reply) == if is_taken { "duplicate_condition" } else { "200" }
  if is_taken { return reply }

  @add_wording(stated, reply.int_at("wording.id"))
  @items[at].reword(stated)
  reply
}

fn Model.add_condition(edit self, step: Step) -> Reply {
  number = @items[@place(step.pick)].number
  is_taken = @items.any(it => it.number == number and it.stated == step.stated)
  reply = @client(step).post("/requirements/{number}/conditions", step.stated.json())
  expect outcome(reply) == if is_taken { "duplicate_condition" } else { "201" }
  if not is_taken { @add_item(reply.int_at("id"), number, step.stated) }
  reply
}

fn Model.add_requirement(edit self, step: Step) -> Reply {
  reply = post_requirement([step.stated.json()], @client(step))
  expect outcome(reply) == "201"
  @add_number(reply.int_at("number"))
  @add_item(reply.int_at("conditions.0.id"), reply.int_at("number"), step.stated)
  reply
}

// One condition gets a part to itself, and the rest go in one part or two.
fn Model.split(edit self, step: Step) -> Reply {
  item = @items[@place(step.pick)]
  rest = @ids_in(item.number).filter(id => id != item.id)
  cut = step.other % max(rest.size, 1)
  var parts: List<List<Int>> = [[item.id], rest[cut..]]
  if cut > 0 { parts.push(rest[..cut]) }

  reply = split_into(item.number, parts, @client(step))
  expect outcome(reply) == if rest.is_empty() { "empty_part" } else { "201" }
  if rest.is_empty() { return reply }
  for at, number in ints_in(reply, "successors", "number") { @move(parts[at], number) }
  reply
}

fn Model.merge(edit self, step: Step) -> Reply {
  (first, second) = (@items[@place(step.pick)].number, @items[@place(step.other)].number)
  reply = merge_pair(first, second, @client(step))
  expect outcome(reply) == if first == second { "400" } else { "201" }
  if first != second {
    @move(@ids_in(first) + @ids_in(second), reply.int_at("number"))
  }

  reply
}

fn Model.write_to_retired(self, step: Step) -> Reply {
  client = @client(step)
  if @retired.is_empty() { return client.get("/gaps") }

  item = @retired[step.pick % @retired.size]
  (id, number, wording) = (item.id, item.number, wording_of(item.id))
  reply = match step.other % 8 {
    0 => link(id, step.rig.name, client)
    1 => client.delete("/conditions/{id}/tests/{step.rig.name}")
    2 => client.put("/requirements/{number}/title", `{"title":"New"}`)
    3 => review(number, [(id, wording)], client: client)
    4 => reword(id, step.stated.words.name, step.stated.limit.most_ms, client)
    5 => client.post("/requirements/{number}/conditions", step.stated.json())
    6 => split_into(number, @retired.filter(it => it.number == number).map(it => [it.id]), client)
    else => merge_pair(@items[@place(step.pick)].number, number, client)
  }

  expect outcome(reply) == "retired"
  reply
}

pub fn Model.take_step(edit self, step: Step) -> Reply {
  @began.push(time.parse(read_clock()) else panic("it's a time"))
  current = @items[@place(step.pick)].stated
  match step.action {
    :link => @link(step)
    :unlink => @unlink(step)
    :pass | :flunk => {
      _ = @link(step)
      @send_result(step, against: current, has_failed: step.action is :flunk)
    }
    :send_unchecked => {
      against = Stated { ..current, limit: step.stated.limit }
      @send_result(step, against, has_failed: false)
    }
    :send_past => @send_past(step)
    :send_report => @send_report(step)
    :review => @review(step)
    :reword => @reword(step, Stated { ..current, words: step.stated.words })
    :change_limit => @reword(step, Stated { ..current, limit: step.stated.limit })
    :add_condition => @add_condition(step)
    :add_requirement => @add_requirement(step)
    :split => @split(step)
    :merge => @merge(step)
    :write_to_retired => @write_to_retired(step)
    :restart => {
      kill()
      start([])
      @client(step).get("/gaps")
    }
  }
}

// Three requirements that overlap, with a pass for each condition.
pub fn starting_model() -> Model {
  var model = Model { engineer: add_engineer("ann") }
  for words in [[Words.a, :b], [Words.b, :c], [Words.c, :a]] {
    (number, ids) = add_requirement(words.map(it => it.name))
    model.add_number(number)
    for at, id in ids { model.add_item(id, number, Stated { words: words[at] }) }
  }

  for pick in 0..6 { _ = model.take_step(Step { action: :pass, pick }) }
  model
}
