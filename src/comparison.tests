fn state(id: Int, tests: List<Text> = ["T"], status: Status = :passing) -> State {
  State { id, requirement: 1, wording_id: 1, status, tests }
}

test "a new condition is just added, and one that's the same has no changes" {
  expect changes_of(state(1, status: :failing), []) == [:added]
  expect changes_of(state(1), [state(1)]).is_empty()
}

test "changes are listed in the table's order" {
  now = State { id: 3, requirement: 2, wording_id: 2, status: :not_run, tests: ["U"] }
  expect changes_of(now, [state(1), state(2)])
    == [:moved, :folded, :reworded, :test_added, :test_dropped, :status_changed, :regressed]
}

test "a folded condition's test is added if neither had it, and dropped if either did" {
  was = [state(1, ["A"]), state(2, ["B"])]
  expect changes_of(state(3, ["A", "B"]), was) == [:folded]
  expect changes_of(state(3, ["A"]), was) == [:folded, :test_dropped]
  expect changes_of(state(3, ["A", "B", "C"]), was) == [:folded, :test_added]
}

test "only a condition that was passing regresses" {
  failing = state(3, status: :failing)
  expect changes_of(failing, [state(3, status: :stale)]) == [:status_changed]
  expect changes_of(state(3), [failing]) == [:status_changed]
  expect changes_of(failing, [state(1, status: :failing), state(2)])
    == [:folded, :status_changed, :regressed]
}

test "a condition is followed as far as the later point, and no further" {
  became = Map.of_pairs([(1, 4), (4, 6), (3, 6), (6, 9)])
  sources = sources_by_heir([1, 2, 3], [2, 5, 6], became)
  earlier = Map.of([1, 2, 3], id => (id, state(id)))
  found = compare(earlier, [2, 5, 6].map(id => state(id)), sources)
  expect found.map(it => (it.now.id, it.was.map(source => source.id))) == [(5, []), (6, [1, 3])]
}
