import ./stops { Length, NewLength, Work }

fn stop_on(days: Int, found: Length?, work: Work = :untouched) -> Stop {
  Stop { time: Moment.epoch() + days * 24h, found, work, sheet: "sheet", line: days }
}

fn day(number: Int) -> Hold { :day(time.date(Moment.epoch() + number * 24h)) }

fn History.steps(self) -> List<Step> { @entries.map(entry => entry.step) }
fn History.totals(self) -> List<Cm> { @entries.map(entry => entry.cumulative) }

test "melt is how much more of the stake is exposed, in the order of time" {
  history = History([stop_on(9, 128), stop_on(1, 100), stop_on(5, 130.5)])
  expect history.steps() == [:first, :melted(30.5), :melted(-2.5)]
  expect history.totals() == [0, 30.5, 28]
}

test "drilling deeper or adding a section starts a new baseline" {
  after: NewLength = each(20, 220)
  history = History([stop_on(1, 100), stop_on(5, 120, :extended(after)), stop_on(9, after + 15)])
  expect history.steps() == [:first, :melted(20), :melted(15)]
  expect history.totals() == [0, 20, 35]
}

test "with no reading before an extension, the interval up to it isn't counted" {
  history = History([stop_on(1, 100), stop_on(5, none, :extended(220)), stop_on(9, 235)])
  expect history.steps() == [:first, :uncounted(:not_measured), :melted(15)]
}

test "with no reading after an extension, the next one is the baseline" {
  history =
    History([stop_on(1, 100), stop_on(5, 120, :extended(none)), stop_on(6, 225), stop_on(9, 235)])
  expect history.steps() == [:first, :melted(20), :uncounted(:not_measured), :melted(10)]
  expect history.totals() == [0, 20, 20, 30]
}

test "a row that's written twice counts once, even if it notes an extension" {
  extension = stop_on(5, 120, :extended(220))
  history = History([stop_on(1, 100), extension, Stop { ..extension, line: 6 }, stop_on(9, 235)])
  expect history.steps() == [:first, :melted(20), :repeat, :melted(15)]
}

test "a reading at the same time as an extension on another row is never melt" {
  reading = Stop { ..stop_on(5, 220), line: each(4, 6) }
  extension = stop_on(5, 120, :extended(220))
  history = History([stop_on(1, 100), reading, extension, stop_on(9, 235), stop_on(10, 240)])
  conflict = Step.uncounted(:conflict)
  expect history.steps() == [:first, conflict, conflict, conflict, :melted(5)]
}

test "no melt is counted across a day that's held back" {
  stops = [stop_on(1, 100), stop_on(5, 220), stop_on(9, 235)]
  unreadable = Step.uncounted(:unreadable)
  expect History(stops, [day(3)]).steps() == [:first, unreadable, :melted(15)]
  expect History(stops, [day(5)]).steps() == [:first, unreadable, unreadable]
  expect History(stops, [day(0), day(10)]).steps() == [:first, :melted(120), :melted(15)]
  expect History(stops, [:every_day]).steps() == [:first, unreadable, unreadable]
}

expect History([]).entries.is_empty()

test "gaps of every kind add up, and a repeat isn't one" {
  stops = [
    stop_on(1, 100),
    stop_on(1, 100),
    stop_on(2, none, :extended(200)),
    stop_on(4, 210),
    stop_on(5, 215),
    stop_on(6, 220),
    stop_on(6, 221),
  ]

  expect History(stops, [day(3)]).entries.map(entry => entry.gaps) == [0, 0, 1, 2, 2, 3, 4]
}
