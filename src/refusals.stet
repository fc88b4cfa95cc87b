// What a caller is told when a change to a condition is refused.
import error
import ./evidence { Refusal }

pub fn error_for(refusal: Refusal) -> error.Error {
  match refusal {
    :not_linked => error.conflict("That test doesn't cover the condition.", code: "{refusal}")
    :wording_changed => error.conflict("That isn't the condition's wording.", code: "{refusal}")
    :has_failed => error.new(403, "Only a lead can unlink a test that failed.", code: "{refusal}")
  }
}

pub fn retired(heir: Int) -> error.Error {
  error.conflict("That condition was retired, and became {heir}.", code: "retired")
}

pub fn duplicate() -> error.Error {
  error.conflict("A requirement can't have the same condition twice.", code: "duplicate_condition")
}
