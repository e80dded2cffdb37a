import ./history { History }
import ./stops { Stop }

// Judges a stake that goes from 1000 cm to `length`.
fn excess_after(elapsed: Duration, length: Length) -> Excess? {
  first = Stop { time: Moment.epoch(), found: 1000, work: :untouched, sheet: "sheet", line: 2 }
  history = History([first, Stop { ..first, time: first.time + elapsed, found: length }])
  Limits { max_melt: 20, max_gain: 5, tolerance: 2 }.excess(history.entries[1])
}

test "a reading is flagged once it's past the limit and the tolerance" {
  expect excess_after(36h, 1032) is none and excess_after(36h, 1032.1) == :melt_too_fast
  expect excess_after(36h, 990.5) is none and excess_after(36h, 990.4) == :gain_too_fast
}

test "readings that are moments apart may differ by the tolerance" {
  expect excess_after(1ms, each(998, 1002)) is none
  expect excess_after(1ms, 1002.1) == :melt_too_fast
}

expect excess_after(10_000 * 366 * 24h, each(0, 100_000)) is none
