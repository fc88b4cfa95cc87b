// How much one requirement and one condition can hold.
import error

pub const max_conditions = 200
const max_links = 50

pub fn check_conditions(count: Int) {
  if count > max_conditions {
    fail error.conflict(
      "A requirement can have at most {max_conditions} conditions.",
      code: "too_many_conditions",
    )
  }
}

pub fn check_links(count: Int) {
  if count > max_links {
    fail error.conflict("A condition can have at most {max_links} tests.", code: "too_many_tests")
  }
}
