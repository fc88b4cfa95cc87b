test "tidying evens out spacing and spelling, and nothing that has a meaning" {
  expect tidy("  Fuel\u{a0}is\n cut off ") == "Fuel is cut off"
  expect tidy("Ve\u{301}rin") == tidy("V\u{e9}rin")
  expect tidy("mA") != tidy("MA") and tidy("10³") != tidy("103")
}

test "tidying twice changes nothing more" (text: Text) { expect tidy(tidy(text)) == tidy(text) }

fn is_accepted(limit: Str) -> Bool { json.try_decode<Limit>(limit) is not none }

test "a limit is a range that something could meet, and is never rounded" {
  expect is_accepted(`{"max":20,"unit":"ms"}`) and is_accepted(`{"min":-0.000001}`)
  expect is_accepted(`{"min":5,"max":5}`)
  expect not is_accepted(`{"unit":"ms"}`) and not is_accepted(`{"min":6,"max":5}`)
  expect not is_accepted(`{"max":0.0000001}`) and not is_accepted(`{"max":1e30}`)
}
