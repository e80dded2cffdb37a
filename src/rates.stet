// Which melt rates are impossible, and which melts are unlike those of their zone.
import ./history { Entry }
import ./stops { Cm, Length }

// The rates are in cm a day. `tolerance` allows for error in the readings themselves, which would
// otherwise look like a huge rate between two that are minutes apart. `max_spread` is in cm, for an
// interval of any length.
pub data Limits { max_melt: Length, max_gain: Length, tolerance: Length, max_spread: Length }

// The ice gains when less of the stake is exposed than before.
pub type Excess = melt_too_fast | gain_too_fast

pub type Hundredths = Decimal(2)

// Why an interval that's counted may be wrong.
pub type Suspicion = too_fast(Excess) | unlike_zone(median: Hundredths)

pub fn Suspicion.flag(self) -> Str {
  match self {
    :too_fast(excess) => excess.name
    :unlike_zone(_) => "unlike_zone"
  }
}

// `median` is that of the neighbors' melts, if the interval was compared with them.
pub fn Limits.suspicion(self, entry: Entry, median: Hundredths?) -> Suspicion? {
  // An impossible rate comes first. Any other melt is flagged exactly when it's too far off.
  claim if @excess(entry) is some(excess) {
    result == :too_fast(excess)
  } else if entry.step is :melted(melt)
      and median is some(usual)
      and is_far(melt, usual, @max_spread) {
    result == :unlike_zone(usual)
  } else {
    result is none
  }

  // A melt within the spread of the median is never a false alarm, even where the surface rose.
  claim if median is some(usual)
      and (entry.step.melt().units * 10 - usual.units).abs() <= @max_spread.units * 10 {
    result is not some(:unlike_zone(_))
  }

  if @excess(entry) is some(excess) { return :too_fast(excess) }
  :melted(melt) = entry.step else return none
  usual = try median

  // This is in quarters of a hundredth, so that nothing is rounded.
  difference = 4 * (melt.units * 10 - usual.units).abs()
  if difference > 40 * @max_spread.units + usual.units.abs() { :unlike_zone(usual) } else { none }
}

// Returns an interval's melt in cm a day, rounded for showing.
pub fn per_day(melt: Cm, elapsed: Duration) -> Hundredths {
  Hundredths.from_ratio(melt.units * 24h.ms(), 10 * elapsed.ms(), :half_even)
    else panic("stops with melt between them are at least a millisecond apart")
}

pub fn Limits.excess(self, entry: Entry) -> Excess? {
  // An interval is flagged exactly when it goes past a rate by more than the tolerance.
  claim (result == :melt_too_fast)
    == (entry.step is :melted(melt) and is_past(melt.units, @max_melt, @tolerance, entry.elapsed))
  claim (result == :gain_too_fast)
    == (entry.step is :melted(melt) and is_past(-melt.units, @max_gain, @tolerance, entry.elapsed))

  // A difference that a tape measure could account for is never a false alarm.
  claim if -@tolerance <= entry.step.melt() <= @tolerance { result is none }

  :melted(melt) = entry.step else return none
  if @is_too_fast(melt, @max_melt, entry.elapsed) { return :melt_too_fast }
  if @is_too_fast(-melt, @max_gain, entry.elapsed) { return :gain_too_fast }
  none
}

// This multiplies out, so that no rounding decides a close case.
fn Limits.is_too_fast(self, change: Cm, rate: Length, elapsed: Duration) -> Bool {
  i128((change - @tolerance).units) * 24h.micros() > i128(rate.units) * elapsed.micros()
}

spec fn is_past(change_mm: Int, rate: Length, tolerance: Length, elapsed: Duration) -> Bool {
  change_mm > tolerance.units + (rate.units * elapsed.micros()).floor_div(86_400_000_000)
}

spec fn is_far(melt: Cm, median: Hundredths, spread: Length) -> Bool {
  allowed = spread.units * 10 + max(median.units, -median.units).floor_div(4)
  not (median.units - allowed <= melt.units * 10 <= median.units + allowed)
}
