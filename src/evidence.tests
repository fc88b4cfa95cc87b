const wording = 7

fn ran(outcome: Outcome, against: Int = wording, is_stale: Bool = false) -> Link {
  :ran(Evidence { result_id: 1, wording: against, outcome, ran_at: Moment.epoch(), is_stale })
}

fn with_links(links: [Link]) -> Condition {
  var condition = Condition { id: 1, wording }
  for at, link in links { condition.links["T{at}"] = link }
  condition
}

test "a condition's status says what its tests still have to do" {
  expect with_links([]).status() == :unlinked
  expect with_links([:not_run]).status() == :not_run
  expect with_links([ran(:passed)]).status() == :passing
  expect with_links([ran(:failed)]).status() == :failing
  expect with_links([ran(:passed, against: 6)]).status() == :stale
  expect with_links([ran(:passed, is_stale: true)]).status() == :stale
  expect with_links([ran(:failed, is_stale: true)]).status() == :stale_failure
}

test "one current pass is enough, unless another test has failed" {
  expect with_links([:not_run, ran(:passed), ran(:passed, against: 6)]).status() == :passing
  expect with_links([ran(:failed), ran(:passed)]).status() == :failing
  expect with_links([ran(:passed), ran(:failed, against: 6)]).status() == :stale_failure
}

test "a requirement needs every condition to pass" {
  passing = with_links([ran(:passed)])
  expect is_verified([passing, passing])
  expect not is_verified([passing, with_links([:not_run])])
  expect not is_verified([])
}

test "a result from before a rewording is held as stale, but such a pass displaces nothing that counts" {
  (held, outcome, expected) = each(
    (Link.not_run, Outcome.passed, Status.stale),
    (Link.not_run, Outcome.failed, Status.stale_failure),
    (ran(:passed), Outcome.passed, Status.passing),
    (ran(:passed), Outcome.failed, Status.stale_failure),
    (ran(:failed), Outcome.passed, Status.failing),
    (ran(:failed, is_stale: true), Outcome.passed, Status.stale_failure),
  )

  var condition = with_links([held])
  later = Evidence {
    result_id: 2,
    wording: 6,
    outcome,
    ran_at: Moment.epoch() + 1h,
    is_stale: true,
  }

  _ = condition.record("T0", later)
  expect condition.status() == expected
}
