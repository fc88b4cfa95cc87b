// The names that people choose for tests and baselines. Each is used in paths.

// Tests live in other tools, and are known here by their names there, such as HIL-204.
pub type TestName = Text where is_name(it)

// A path can't have either of these as a segment, so the baseline could never be read.
pub type BaselineName = Text where is_name(it) and it != "." and it != ".."

fn is_name(name: Str) -> Bool {
  1 <= name.size <= 100
    and name.bytes.all(byte => byte.is_letter() or byte.is_digit() or byte is '-' | '_' | '.' | ':')
}
