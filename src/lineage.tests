import json
import keys
import server/scenarios
import ./helpers {
  add_requirement, ints_in, link, merge_pair, send_result, shown, split_into, test_keys,
  with_server,
}

with scenarios
with Keys, keys.KeyChecks = test_keys()

fn stored(id: Int, requirement: Int, became: Int? = none) -> ConditionRow {
  ConditionRow { id, requirement, wording_id: 1, became }
}

fn through(rows: [ConditionRow], end_of: [(Int, Int)] = []) -> Descent {
  Descent { rows: Map.of(rows, row => (row.id, row)), end_of: Map.of_pairs(end_of) }
}

test "a line of heirs that's cut short or goes round has no end" {
  first = stored(1, requirement: 1, became: 2)
  expect live_end(first, through([stored(2, requirement: 5)]))?.requirement == 5
  expect live_end(first, through([stored(2, requirement: 5, became: 3)])) is none
  expect live_end(first, through([stored(2, requirement: 5, became: 2)])) is none
}

test "an heir that has retired leads straight to its end, which has to be live" {
  (first, heir) = (stored(1, requirement: 1, became: 2), stored(2, requirement: 5, became: 3))
  (live, retired) = (stored(9, requirement: 8), stored(9, requirement: 8, became: 10))
  expect live_end(first, through([heir, live], end_of: [(2, 9)])) == live
  expect live_end(first, through([heir, retired], end_of: [(2, 9)])) is none
}

test "a number leads to all of its live successors, however far apart they are" {
  with_server(() => {
    // Each round leaves one condition behind, and takes the rest two generations further.
    (first, _) = add_requirement("a b c d e f g h i j k l".words().list())
    var rest = first, left_behind = List<Int>()
    for _ in 0..11 {
      ids = ints_in(shown(rest), "conditions")
      parts = ints_in(split_into(rest, [[ids[0]], ids[1..]]), "successors", "number")
      left_behind.push(parts[0])
      rest = merge_pair(parts[1], add_requirement(["l"]).0).int_at("number")
      expect shown(first).json_at("leads_to") == json.encode(left_behind + [rest])
    }
  })
}

test "a result reaches the live condition, however many splits and merges away that is" {
  with_server(() => {
    (first, ids) = add_requirement(["a", "b"])
    wording = link(ids[0], "HIL-1").int_at("wording.id")
    var number = first
    for _ in 0..12 {
      held = ints_in(shown(number), "conditions")
      parts = ints_in(split_into(number, held.map(id => [id])), "successors", "number")
      merged = merge_pair(parts[0], parts[1])
      number = merged.int_at("number")
      expect send_result(ids[0], "HIL-1", wording, "failed").int_at("condition_id")
        == merged.int_at("conditions.0.id")
    }
  })
}
