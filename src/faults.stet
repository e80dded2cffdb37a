// Why a file, or one of its rows, can't be used.

// With no `stake`, it may have been about any of them. A row has a bad mark if there's anything but
// x under `struck`, and then it needs no other `reason`.
pub data Fault {
  reason: Text? = none,
  has_bad_mark: Bool = false,
  line: Int? = none,
  stake: Text? = none,
} where reason is not none or has_bad_mark

// A bad stake hides a row's other faults, but not a bad mark, since a good one might clear it.
pub fn Fault.with_bad_stake(self, take reason: Text) -> Fault {
  Fault { reason, has_bad_mark: @has_bad_mark, line: @line }
}

// What the log gives as the reason.
pub fn Fault.explanation(self) -> Text {
  bad_mark = "struck isn't x or empty"
  reason = @reason else return bad_mark
  if @has_bad_mark { "{reason}, and {bad_mark}" } else { reason }
}

expect Fault { reason: "it's bad" }.explanation() == "it's bad"
expect Fault { has_bad_mark: true }.explanation() == "struck isn't x or empty"

expect Fault { has_bad_mark: true }.with_bad_stake("stake isn't a name").explanation()
  == "stake isn't a name, and struck isn't x or empty"
