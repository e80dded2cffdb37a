// Which melt rates are impossible.
import ./history { Entry }
import ./stops { Cm, Length }

// The rates are in cm a day. `tolerance` allows for error in the readings themselves, which would
// otherwise look like a huge rate between two that are minutes apart.
pub data Limits { max_melt: Length, max_gain: Length, tolerance: Length }

// The ice gains when less of the stake is exposed than before.
pub type Excess = melt_too_fast | gain_too_fast

pub type Hundredths = Decimal(2)

// Returns an interval's melt in cm a day, rounded for showing.
pub fn per_day(melt: Cm, elapsed: Duration) -> Hundredths {
  Hundredths.from_ratio(melt.units * 24h.ms(), 10 * elapsed.ms(), :half_even)
    else panic("stops with melt between them are at least a millisecond apart")
}

pub fn Limits.excess(self, entry: Entry) -> Excess? {
  // An interval is flagged exactly when it goes past a rate by more than the tolerance.
  claim (result == :melt_too_fast)
    == (entry.step is :melted(melt) and is_past(melt.units, @max_melt, @tolerance, entry.elapsed))
  claim (result == :gain_too_fast)
    == (entry.step is :melted(melt) and is_past(-melt.units, @max_gain, @tolerance, entry.elapsed))

  // A difference that a tape measure could account for is never a false alarm.
  claim if -@tolerance <= entry.step.melt() <= @tolerance { result is none }

  :melted(melt) = entry.step else return none
  if @is_too_fast(melt, @max_melt, entry.elapsed) { return :melt_too_fast }
  if @is_too_fast(-melt, @max_gain, entry.elapsed) { return :gain_too_fast }
  none
}

// This multiplies out, so that no rounding decides a close case.
fn Limits.is_too_fast(self, change: Cm, rate: Length, elapsed: Duration) -> Bool {
  i128((change - @tolerance).units) * 24h.micros() > i128(rate.units) * elapsed.micros()
}

spec fn is_past(change_mm: Int, rate: Length, tolerance: Length, elapsed: Duration) -> Bool {
  change_mm > tolerance.units + (rate.units * elapsed.micros()).floor_div(86_400_000_000)
}
