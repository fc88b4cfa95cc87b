// Compares all that a user can see of the present with the model.
import json
import server/scenarios { Reply }
import ../helpers { ints_in, lead, pages, shown }
import ./items { Item, Mark, ids_of }
import ./steps { Model, Step }

fn paged(path: Str) -> List<Int> { pages(path).flat_map(page => page) }

fn compare_lists(model: Model, step: Step) {
  gaps = model.items.filter(item => not item.passes())
  expect paged("/gaps?limit=3") == ids_of(gaps)

  // The filters follow the step's own condition, so that they seldom match nothing.
  item = model.items[model.place(step.pick)]
  expect paged("/gaps?status={item.status()}&limit=3")
    == ids_of(gaps.filter(it => it.status() == item.status()))
  expect paged("/gaps?requirement={item.number}&limit=3")
    == ids_of(gaps.filter(it => it.number == item.number))
  expect paged("/tests/{step.rig.name}/conditions?limit=3")
    == ids_of(model.items.filter(it => it.marks.has(step.rig.name)))
}

fn compare_lineage(model: Model, number: Int, reply: Reply) {
  holders = Set.of(model.items.filter(item => item.numbers.has(number)).map(item => item.number))
  expect reply.json_at("leads_to") == json.encode(holders.keys().sorted())
  expect reply.json_at("successors")
    == json.encode(model.moves.filter(move => move.from == number).map(move => move.to).sorted())
  expect reply.json_at("predecessors")
    == json.encode(model.moves.filter(move => move.to == number).map(move => move.from).sorted())
}

fn compare_conditions(model: Model, held: [Item], reply: Reply) {
  expect ints_in(reply, "conditions") == ids_of(held)
  for at, item in held.sorted_by(it => it.id) {
    condition = json.parse(reply.json_at("conditions.{at}"))
    expect condition.at("status").text() == item.status()
    expect condition.at("wording").at("id").int() == model.wording_ids.get(item.stated)
    expect condition.at("wording").at("text").text() == item.stated.words.name
    expect condition.at("wording").at("limit").at("max").opt_float()
      == item.stated.limit.most_ms.map(most => F64(most))

    expect reply.int_at("conditions.{at}.tests.size") == item.marks.size
    for nth, name in item.marks.keys().sorted() {
      linked = condition.at("tests").item(nth)
      expect linked.at("test").text() == name
      expect Mark.from_name(linked.at("status").text()) == item.marks.get(name)
      expect linked.at("result_id").opt_int() == item.results.get(name)?.id
    }
  }
}

fn compare_reviews(held: [Item], reviews: Reply) {
  review_ids = ints_in(reviews, "items")
  expect Set.of(review_ids) == Set.of(held.flat_map(item => item.reviews.keys()))
  for at, id in review_ids {
    for (field, is_current) in [("current", true), ("stale", false)] {
      covered = held.filter(item => item.reviews.get(id) == is_current)
      expect reviews.json_at("items.{at}.{field}") == json.encode(ids_of(covered))
    }
  }
}

pub fn compare(model: Model, step: Step) {
  compare_lists(model, step)
  for number in model.numbers {
    (reply, live) = (shown(number), model.items.filter(item => item.number == number))
    expect reply.json_at("is_verified") == "{live.size > 0 and live.all(item => item.passes())}"
    compare_lineage(model, number, reply)

    // A retired requirement has to stay as it was.
    held = live + model.retired.filter(item => item.number == number)
    compare_conditions(model, held, reply)
    compare_reviews(held, lead().get("/requirements/{number}/reviews"))
  }
}
