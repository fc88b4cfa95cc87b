fn numbered(ids: [Int]) -> List<Condition> { ids.map(id => Condition { id, wording: id }) }

test "a split deals out the conditions, in their order" {
  expect split(numbered([1, 2, 3]), [[3, 1], [2]]) == [numbered([1, 3]), numbered([2])]
}

test "a split that would lose, repeat or invent a condition is refused" {
  conditions = numbered([1, 2, 3])
  expect split(conditions, [[1, 2, 3]]) fails :too_few_parts
  expect split(conditions, [[1, 2, 3], []]) fails :empty_part
  expect split(conditions, [[1, 2], [3, 4]]) fails :unknown(4)
  expect split(conditions, [[1], [3]]) fails :left_out(2)
  expect split(conditions, [[1, 2], [2, 3]]) fails :repeated(2)
  expect split([], [[], []]) fails :empty_part
}
