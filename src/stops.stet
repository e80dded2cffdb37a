// What a crew writes down at one stake.

pub type Cm = Decimal(1)

// No stake is a kilometer long. The bound is only there so that arithmetic can't overflow.
pub type Length = Cm where 0 <= it <= 100_000

// The length that's exposed right after an extension. A zero there may mean "drilled flush" or "no
// extension", so melt is never measured from one.
pub type NewLength = Length where it > 0

// An extension has no length if nobody measured it.
pub type Work = untouched | extended(NewLength?)

// One row of a sheet. `found` is the exposed length as the crew found it, before any work. A
// struck stop has none, and is only there for its extension.
pub data Stop {
  time: Moment,
  found: Length?,
  work: Work,
  sheet: Text,
  line: Int,
  is_struck: Bool = false,
}

// The exposed length as the crew left it, which the next interval's melt is measured from.
pub fn Stop.baseline(self) -> Length? {
  match @work {
    :untouched => @found
    :extended(after) => after
  }
}

pub fn Stop.agrees_with(self, other: Stop) -> Bool { @found == other.found and @work == other.work }
