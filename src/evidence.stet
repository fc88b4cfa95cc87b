// What a condition's tests say about it, and when a requirement counts as verified.
import json { Json }
import sql { Row }

pub type Outcome = passed | failed
pub Outcome is Json
pub Outcome is Row

// The result that a condition holds for one test. `wording` is the one that it ran against.
pub data Evidence {
  result_id: Int,
  wording: Int,
  outcome: Outcome,
  ran_at: Moment,
  is_stale: Bool = false,
}

// The wording that a new result is for, and whether it arrives stale.
pub data Basis { wording: Int, is_stale: Bool }

pub type Link = not_run | ran(Evidence)

// Identical wordings share an id, so comparing two ids compares the text and the limit. `links` has
// each test that covers the condition, by name.
pub data Condition { id: Int, wording: Int, links: Map<Text, Link> = Map() }

// Where two links disagree, the one with the greater weight decides. A stale failure outweighs a
// pass, or rewording a condition would be a way to bury a test that fails.
pub table Status | weight: Int {
  unlinked       | 0
  not_run        | 1
  stale          | 2
  passing        | 3
  stale_failure  | 4
  failing        | 5
}

pub Status is Json
pub Status is Row

// ## The words that the claims use

pub spec fn is_pass_against(link: Link, wording: Int) -> Bool {
  link is :ran(it) and it.outcome is :passed and it.wording == wording and not it.is_stale
}

pub spec fn is_failure_against(link: Link, wording: Int) -> Bool {
  link is :ran(it) and it.outcome is :failed and it.wording == wording and not it.is_stale
}

pub spec fn is_failure(link: Link) -> Bool { link is :ran(it) and it.outcome is :failed }

pub spec fn has_current_pass(condition: Condition) -> Bool {
  any _, link in condition.links { is_pass_against(link, condition.wording) }
}

pub spec fn has_failure(condition: Condition) -> Bool {
  any _, link in condition.links { is_failure(link) }
}

// README.md's table of statuses, where the first that fits applies.
pub spec fn expected_status(condition: Condition) -> Status {
  if any _, link in condition.links { is_failure_against(link, condition.wording) } {
    return :failing
  }

  if has_failure(condition) { return :stale_failure }
  if has_current_pass(condition) { return :passing }
  if any _, link in condition.links { link is :ran(_) } { return :stale }
  if condition.links.size > 0 { :not_run } else { :unlinked }
}

// ## Verification

pub fn Link.status(self, wording: Int) -> Status {
  :ran(evidence) = self else return :not_run
  is_current = evidence.wording == wording and not evidence.is_stale
  match evidence.outcome {
    :passed => if is_current { :passing } else { :stale }
    :failed => if is_current { :failing } else { :stale_failure }
  }
}

pub fn Condition.status(self) -> Status {
  claim (result is :passing) == (has_current_pass(self) and not has_failure(self))
  claim result == expected_status(self)

  statuses = @links.values().map(link => link.status(@wording))
  statuses.max_by(status => status.weight) else :unlinked
}

pub fn is_verified(conditions: [Condition]) -> Bool {
  claim if result {
    every condition in conditions { has_current_pass(condition) }
  }

  claim result
    == (conditions.size > 0 and every condition in conditions {
      has_current_pass(condition) and not has_failure(condition)
    })

  not conditions.is_empty() and conditions.all(condition => condition.status() is :passing)
}

// ## Changes

pub type Refusal = not_linked | wording_changed | has_failed

pub spec fn changes_only(before: Condition, after: Condition, test: Text) -> Bool {
  after.wording == before.wording and every other: Text {
    other == test or after.links.get(other) == before.links.get(other)
  }
}

// Linking a test again keeps its result.
pub fn Condition.link(edit self, test: Text) {
  claim @links.get(test) == some((old @links).get(test) else :not_run)
  claim changes_only(old self, self, test)

  if not @links.has(test) { @links[test] = :not_run }
}

pub fn Condition.unlink(edit self, test: Text, may_drop_failure: Bool) {
  claim succeeds
    == ((old @links).get(test) is some(held) and (may_drop_failure or not is_failure(held)))

  claim if succeeds { not @links.has(test) } else { identical(self, old self) }
  claim changes_only(old self, self, test)
  claim if has_failure(old self) and not may_drop_failure { has_failure(self) }

  link = @links.get(test) else fail Refusal.not_linked
  if link is :ran(held) and held.outcome is :failed and not may_drop_failure {
    fail Refusal.has_failed
  }

  _ = @links.swap_remove(test)
}

// The held result stays if it ran later, or if it's a failure and the new one is a pass at the same
// instant. But a stale pass never keeps out a failure, and only ever replaces another stale pass.
spec fn is_kept_out(new: Evidence, link: Link, wording: Int) -> Bool {
  if new.is_stale
      and new.outcome is :passed
      and (is_failure(link) or is_pass_against(link, wording)) {
    return true
  }

  link is :ran(held)
    and (held.ran_at > new.ran_at
      or (held.ran_at == new.ran_at and is_failure(link) and new.outcome is :passed))
    and (new.outcome is :passed or is_failure(link) or is_pass_against(link, wording))
}

// Why this test can't give it a result, if it can't. A run against another wording says nothing
// about this one, so it's refused unless it arrives stale.
pub fn Condition.refusal(self, test: Text, basis: Basis) -> Refusal? {
  claim (result is none) == (@links.has(test) and (basis.wording == @wording or basis.is_stale))

  if not @links.has(test) { return :not_linked }
  if basis.wording != @wording and not basis.is_stale { :wording_changed } else { none }
}

// Returns the held result's id if that stays, and the new one is kept out.
pub fn Condition.record(edit self, test: Text, new: Evidence) -> Int? {
  claim succeeds == ((old @links).has(test) and (new.wording == @wording or new.is_stale))
  claim if succeeds
      and (old @links).get(test) is some(link)
      and not is_kept_out(new, link, @wording) {
    @links.get(test) == some(:ran(new))
  } else {
    identical(self, old self)
  }

  claim changes_only(old self, self, test)
  claim if succeeds and (old @links).get(test) is some(link) {
    result
      == if link is :ran(held) and is_kept_out(new, link, @wording) {
        some(held.result_id)
      } else {
        none
      }
  }

  // A failure is only cleared by a current pass that ran after it.
  claim if (old @links).get(test) is some(:ran(held)) and held.outcome is :failed {
    @links.get(test) is some(:ran(kept))
      and (kept.outcome is :failed
        or (is_pass_against(:ran(kept), @wording) and kept.ran_at > held.ran_at))
  }

  // A result from before a rewording never helps to verify the condition.
  claim if new.is_stale and has_current_pass(self) { has_current_pass(old self) }
  claim if new.is_stale and has_failure(old self) { has_failure(self) }

  // A failure that's accepted holds the condition back, unless a current pass ran after it.
  claim if succeeds and new.outcome is :failed {
    @links.get(test) is some(:ran(kept))
      and (kept.outcome is :failed
        or (is_pass_against(:ran(kept), @wording) and kept.ran_at > new.ran_at))
  }

  basis = Basis { wording: new.wording, is_stale: new.is_stale }
  if @refusal(test, basis) is some(refusal) { fail refusal }
  if @links.get(test) is some(link) and link is :ran(held) {
    stays = match (link.status(@wording), new.outcome) {
      (:stale, :failed) => false
      (:passing | :stale_failure | :failing, :passed) if new.is_stale => true
      else => held.precedence() > new.precedence()
    }

    if stays { return held.result_id }
  }

  @links[test] = :ran(new)
  none
}

fn Evidence.precedence(self) -> (Moment, Bool) { (@ran_at, @outcome is :failed) }

fn Link.as_stale(self) -> Link {
  :ran(held) = self else return :not_run
  :ran(Evidence { ..held, is_stale: true })
}

pub fn Condition.reword(edit self, wording: Int) {
  claim @wording == wording
  claim if wording == old @wording { identical(self, old self) }

  // No earlier pass counts, even if the wording is later changed back.
  claim if wording != old @wording {
    every later: Int {
      every _, link in @links { not is_pass_against(link, later) }
    }
  }

  claim every test: Text { @links.has(test) == (old @links).has(test) }
  claim has_failure(self) == has_failure(old self)

  // Each test keeps its result, or its lack of one, and only the mark is new.
  claim if wording != old @wording {
    every test, link in old @links {
      match link {
        :not_run => @links.get(test) == some(:not_run)
        :ran(it) => @links.get(test) == some(:ran(Evidence { ..it, is_stale: true }))
      }
    }
  }

  if wording == @wording { return }
  @wording = wording
  for _, edit link in @links { link = link.as_stale() }
}
