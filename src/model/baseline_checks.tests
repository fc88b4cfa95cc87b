// Compares baselines, and the changes between them, with what the model was when they were taken.
import json
import ../helpers { ints_in, lead, take_baseline }
import ./items { Item }
import ./steps { Model }

// The live conditions when it was taken, and each as the server showed it then.
pub data Baseline { name: Text, items: List<Item>, shown: Map<Int, Text> }

fn present(model: Model, name: Text) -> Baseline {
  items = model.items.sorted_by(item => item.id)
  shown = Map.of(items, item => (item.id, lead().get("/conditions/{item.id}").body))
  Baseline { name, items, shown }
}

pub fn add_baseline(model: Model, edit taken: List<Baseline>) {
  baseline = present(model, "R{taken.size}")
  expect take_baseline(baseline.name).status() == 201
  taken.push(baseline)
}

fn Baseline.json_of(self, items: [Item]) -> Text {
  "[{items.map(item => @shown.get(item.id) else panic("each was shown")).join(",")}]"
}

fn Baseline.compare(self) {
  path = "/baselines/{@name}"
  gaps = @items.filter(item => not item.passes())
  expect lead().get("{path}/conditions").json_at("items") == @json_of(@items)
  expect lead().get("{path}/gaps").json_at("items") == @json_of(gaps)

  numbers = Set.of(@items.map(item => item.number)).keys().sorted()
  is_verified = numbers.map(number => not gaps.any(item => item.number == number))
  requirements = lead().get("{path}/requirements")
  expect ints_in(requirements, "items", "number") == numbers
  for at, it in is_verified {
    expect requirements.json_at("items.{at}.is_verified") == "{it}"
  }

  summary = lead().get(path)
  expect ["requirements", "verified", "conditions", "gaps"].map(count => summary.int_at(count))
    == [numbers.size, is_verified.count(it => it), @items.size, gaps.size]
}

fn changes_since(item: Item, was: [Item]) -> List<Text> {
  if was.is_empty() { return ["added"] }
  had = Set.of(was.flat_map(it => it.marks.keys()))
  has = Set.of(item.marks.keys())
  rows: List<(Text, Bool)> = [
    ("moved", not was.all(it => it.number == item.number)),
    ("folded", was.size > 1),
    ("reworded", not was.all(it => it.stated == item.stated)),
    ("test_added", not had.has_all(has)),
    ("test_dropped", not has.has_all(had)),
    ("status_changed", not was.all(it => it.status() == item.status())),
    ("regressed", not item.passes() and was.any(it => it.passes())),
  ]

  rows.filter_map(((change, fits)) => if fits { change } else { none })
}

// Returns the changes that were met. The present has no name.
fn Baseline.compare_changes(self, later: Baseline) -> List<Text> {
  reply = lead().get("/baselines/{@name}/changes?to={later.name}")
  var at = 0, met = List<Text>()
  for item in later.items {
    was = @items.filter(it => it.id == item.id or item.former_ids.has(it.id))
    changes = changes_since(item, was)
    if changes.is_empty() { continue }

    expect reply.json_at("items.{at}.condition") == later.shown.get(item.id)
    expect reply.json_at("items.{at}.was") == @json_of(was)
    expect reply.json_at("items.{at}.changes") == json.encode(changes)
    met.append(changes)
    at += 1
  }

  expect reply.int_at("items.size") == at
  met
}

// Compares each baseline with itself, with each later one, and with the present.
pub fn compare_baselines(model: Model, taken: [Baseline]) -> List<Text> {
  points = taken + [present(model, "")]
  var met = List<Text>()
  for at, baseline in taken {
    baseline.compare()
    for later in points[at..] { met.append(baseline.compare_changes(later)) }
  }

  met
}
