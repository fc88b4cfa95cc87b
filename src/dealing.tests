fn numbered(ids: [Int]) -> List<Condition> { ids.map(id => Condition { id, wording: id }) }

test "a split deals out the conditions, in their order" {
  expect split(numbered([1, 2, 3]), [[3, 1], [2]]) == [numbered([1, 3]), numbered([2])]
}

test "a split that would lose, repeat or invent a condition is refused" {
  conditions = numbered([1, 2, 3])
  expect split(conditions, [[1, 2, 3]]) fails :too_few_parts
  expect split(conditions, [[1, 2, 3], []]) fails :empty_part
  expect split(conditions, [[1, 2], [3, 4]]) fails :unknown(4)
  expect split(conditions, [[1], [3]]) fails :left_out(2)
  expect split(conditions, [[1, 2], [2, 3]]) fails :repeated(2)
  expect split([], [[], []]) fails :empty_part
}

fn ran(result_id: Int, outcome: evidence.Outcome, is_stale: Bool = false, hour: Int = 10) -> Link {
  :ran(evidence.Evidence {
    result_id,
    wording: 1,
    outcome,
    ran_at: Moment.epoch() + 1h * hour,
    is_stale,
  })
}

fn tested_by(links: [(Text, Link)]) -> List<Condition> {
  [Condition { id: 1, wording: 1, links: Map.of_pairs(links) }]
}

test "a merge folds identical conditions, and pools their tests" {
  expect merge(numbered([1, 2]), numbered([3, 2])) == numbered([1, 2, 3])
  expect merge(tested_by([("A", ran(1, :passed))]), tested_by([("B", :not_run)]))
    == tested_by([("A", ran(1, :passed)), ("B", :not_run)])
}

test "where a test has two results, a failure wins, then a current one, then the newer" {
  (winner, loser) = each(
    (ran(1, :failed), ran(2, :passed)),
    (ran(1, :failed, is_stale: true), ran(2, :passed)),
    (ran(1, :passed), ran(2, :passed, is_stale: true)),
    (ran(2, :passed), ran(1, :passed)),
    (ran(1, :passed, hour: 11), ran(2, :passed)),
    (ran(1, :failed, hour: 11), ran(2, :failed)),
    (ran(1, :failed), ran(2, :passed, hour: 11)),
    (ran(1, :failed), ran(2, :failed, is_stale: true, hour: 11)),
    (ran(1, :passed, is_stale: true), Link.not_run),
  )

  (kept, dropped) = (tested_by([("A", winner)]), tested_by([("A", loser)]))
  expect merge(kept, dropped) == kept and merge(dropped, kept) == kept
}
