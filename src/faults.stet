// Why a file, or one of its rows, can't be used.

// With no `stake`, it may have been about any of them.
pub data Fault { reason: Text, line: Int? = none, stake: Text? = none }

pub const bad_mark = "struck isn't x or empty"

// A bad stake hides a row's other faults, but not a bad mark, since a good one might clear it.
pub fn Fault.noting_mark(take self, has_bad_mark: Bool) -> Fault {
  if has_bad_mark { Fault { ..self, reason: "{@reason}, and {bad_mark}" } } else { self }
}
