// Runs generated steps on the server and on a plain model, which shares no code with it, and
// compares all that a user can see.
import json
import server/scenarios
import ./helpers {
  add_requirement, heir_of, ints_in, lead, link, listed, merge_pair, review, reword, run_test,
  shown, split_into, test_keys, with_server, wording_of,
}

with scenarios
with Keys, keys.KeyChecks = test_keys()

// With so few, steps often meet at the same wording or test.
type Words = a | b | c
type Rig = bench | engine
type Pick = Int where 0 <= it < 12

type Step =
  | link(Pick, Rig)
  | unlink(Pick, Rig)
  | pass(Pick, Rig)
  | flunk(Pick, Rig)
  | review(Pick)
  | reword(Pick, Words)
  | split_off(Pick)
  | merge(Pick, Pick)

type Steps = List<Step> where it.size <= 14

// From the weakest to the strongest.
type Mark = not_run | stale | passing | stale_failure | failing

// A live condition. `past` has every requirement that it has been in, and `reviews` says whether
// each of its reviews is current.
data Item {
  id: Int,
  number: Int,
  words: Text,
  past: Set<Int>,
  marks: Map<Text, Mark> = Map(),
  reviews: Map<Int, Bool> = Map(),
}

type Model { items: List<Item> = [], numbers: List<Int> = [] }

fn Item.passes(self) -> Bool {
  @marks.any((_, mark) => mark is :passing)
    and not @marks.any((_, mark) => mark is :failing | :stale_failure)
}

fn Item.reword(edit self, words: Str) {
  if words == @words { return }
  @words = words
  for _, edit is_current in @reviews { is_current = false }
  for _, edit mark in @marks {
    if mark is :passing { mark = :stale }
    if mark is :failing { mark = :stale_failure }
  }
}

fn Item.absorb(edit self, twin: Item) {
  @past.add_all(twin.past)
  for id, is_current in twin.reviews { @reviews[id] = is_current or @reviews.get(id) == true }
  for name, mark in twin.marks {
    if Int(mark) >= Int(@marks.get(name) else :not_run) { @marks[name] = mark }
  }
}

fn Model.place(self, pick: Pick) -> Int { pick % @items.size }

fn Model.ids_in(self, number: Int) -> List<Int> {
  @items.filter(item => item.number == number).map(item => item.id)
}

fn Model.add_number(edit self, number: Int) {
  expect not @numbers.has(number)
  @numbers.push(number)
}

fn Model.move(edit self, ids: [Int], number: Int) {
  @add_number(number)
  var moved = List<Item>()
  for item in @items.filter(it => ids.has(it.id)) {
    heir = Item { ..item, id: heir_of(item.id), number, past: item.past.union(Set.of([number])) }
    if edit moved.first_where(it => it.words == heir.words) is some(twin) {
      expect twin.id == heir.id
      twin.absorb(heir)
    } else {
      moved.push(heir)
    }
  }

  @items.retain(item => not ids.has(item.id))
  @items.append(moved)
}

fn Model.take_step(edit self, step: Step) {
  match step {
    :link(pick, rig) => {
      edit item = @items[@place(pick)]
      expect link(item.id, rig.name).status() == 200
      if not item.marks.has(rig.name) { item.marks[rig.name] = :not_run }
    }
    :unlink(pick, rig) => {
      edit item = @items[@place(pick)]
      was_linked = item.marks.swap_remove(rig.name) is not none
      status = lead().delete("/conditions/{item.id}/tests/{rig.name}").status()
      expect status == if was_linked { 200 } else { 409 }
    }
    :pass(pick, rig) | :flunk(pick, rig) => {
      edit item = @items[@place(pick)]
      run_test(item.id, rig.name, if step is :pass(_, _) { "passed" } else { "failed" })
      item.marks[rig.name] = if step is :pass(_, _) { :passing } else { :failing }
    }
    :review(pick) => {
      edit item = @items[@place(pick)]
      item.reviews[review(item.number, [(item.id, wording_of(item.id))]).int_at("id")] = true
    }
    :reword(pick, words) => {
      at = @place(pick)
      (id, number) = (@items[at].id, @items[at].number)
      is_taken = @items.any(it => it.number == number and it.id != id and it.words == words.name)
      expect reword(id, words.name).status() == if is_taken { 409 } else { 200 }
      if not is_taken { @items[at].reword(words.name) }
    }
    :split_off(pick) => {
      item = @items[@place(pick)]
      parts: List<List<Int>> = [[item.id], @ids_in(item.number).filter(id => id != item.id)]
      reply = split_into(item.number, parts)
      expect reply.status() == if parts[1].is_empty() { 400 } else { 201 }
      if parts[1].is_empty() { return }
      for at, number in ints_in(reply, "successors", "number") { @move(parts[at], number) }
    }
    :merge(one, other) => {
      (first, second) = (@items[@place(one)].number, @items[@place(other)].number)
      reply = merge_pair(first, second)
      expect reply.status() == if first == second { 400 } else { 201 }
      if first != second {
        @move(@ids_in(first) + @ids_in(second), reply.int_at("number"))
      }
    }
  }
}

fn Model.compare(self) {
  expect listed("/gaps") == @items.filter(item => not item.passes()).map(item => item.id).sorted()
  for number in @numbers {
    (reply, held) = (shown(number), @items.filter(item => item.number == number))
    holders = Set.of(@items.filter(item => item.past.has(number)).map(item => item.number))
    expect reply.json_at("leads_to") == json.encode(holders.keys().sorted())
    expect reply.json_at("is_verified") == "{held.size > 0 and held.all(item => item.passes())}"
    if held.is_empty() { continue }

    reviews = lead().get("/requirements/{number}/reviews")
    expect ints_in(reply, "conditions") == @ids_in(number).sorted()
    for at, item in held.sorted_by(it => it.id) {
      expect reply.text_at("conditions.{at}.wording.text") == item.words
      expect reply.int_at("conditions.{at}.tests.size") == item.marks.size
      for nth, name in item.marks.keys().sorted() {
        expect reply.text_at("conditions.{at}.tests.{nth}.test") == name
        expect Mark.from_name(reply.text_at("conditions.{at}.tests.{nth}.status"))
          == item.marks.get(name)
      }
    }

    review_ids = ints_in(reviews, "items")
    expect Set.of(review_ids) == Set.of(held.flat_map(item => item.reviews.keys()))
    for at, id in review_ids {
      for (field, is_current) in [("current", true), ("stale", false)] {
        covered = held.filter(item => item.reviews.get(id) == is_current).map(item => item.id)
        expect reviews.json_at("items.{at}.{field}") == json.encode(covered.sorted())
      }
    }
  }
}

// Three requirements that overlap, with a pass for each condition.
fn starting_model() -> Model {
  var model = Model {}
  for texts in [["a", "b"], ["b", "c"], ["c", "a"]] {
    (number, ids) = add_requirement(texts)
    model.add_number(number)
    for at, id in ids {
      model.items.push(Item { id, number, words: texts[at], past: Set.of([number]) })
    }
  }

  for pick in 0..6 { model.take_step(:pass(pick, :bench)) }
  model
}

test "the server agrees with a plain model" (steps: Steps) {
  set_time_limit(5m)
  with_server(() => {
    var model = starting_model()
    for step in steps {
      model.take_step(step)
      model.compare()
    }
  })
}
