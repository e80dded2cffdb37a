import ./history { History }
import ./stops { Stop }

const limits = Limits { max_melt: 20, max_gain: 5, tolerance: 2, max_spread: 30 }

// The interval of a stake that goes from 1000 cm to `length`.
fn entry_after(elapsed: Duration, length: Length) -> Entry {
  first = Stop { time: Moment.epoch(), found: 1000, work: :untouched, sheet: "sheet", line: 2 }
  history = History([first, Stop { ..first, time: first.time + elapsed, found: length }])
  history.entries[1]
}

fn excess_after(elapsed: Duration, length: Length) -> Excess? {
  limits.excess(entry_after(elapsed, length))
}

test "a reading is flagged once it's past the limit and the tolerance" {
  expect excess_after(36h, 1032) is none and excess_after(36h, 1032.1) == :melt_too_fast
  expect excess_after(36h, 990.5) is none and excess_after(36h, 990.4) == :gain_too_fast
}

test "readings that are moments apart may differ by the tolerance" {
  expect excess_after(1ms, each(998, 1002)) is none
  expect excess_after(1ms, 1002.1) == :melt_too_fast
}

expect excess_after(10_000 * 366 * 24h, each(0, 100_000)) is none

fn is_unlike(length: Length, median: Hundredths) -> Bool {
  limits.suspicion(entry_after(100 * 24h, length), median) == :unlike_zone(median)
}

test "a melt is unlike its zone once it's off by more than the spread and a quarter of the median" {
  expect not is_unlike(each(1000, 1080), 40) and is_unlike(each(999.9, 1080.1), 40)
  expect not is_unlike(each(920, 1000), -40) and is_unlike(each(919.9, 1000.1), -40)
  expect not is_unlike(each(970, 1030), 0) and is_unlike(each(969.9, 1030.1), 0)

  // The limit is 84.3125, and then 84.4375.
  expect not is_unlike(1084.3, 43.45) and is_unlike(1084.4, 43.45)
  expect not is_unlike(1084.4, 43.55) and is_unlike(1084.5, 43.55)
}

expect limits.suspicion(entry_after(24h, 1100), 0) == :too_fast(:melt_too_fast)
