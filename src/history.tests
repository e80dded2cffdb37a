import ./stops { Length, Work }

fn stop_on(day: Int, found: Length?, work: Work = :untouched) -> Stop {
  Stop { time: Moment.epoch() + day * 24h, found, work, sheet: "sheet", line: day }
}

fn History.steps(self) -> List<Step> { @entries.map(entry => entry.step) }
fn History.totals(self) -> List<Cm> { @entries.map(entry => entry.cumulative) }

test "melt is how much more of the stake is exposed, in the order of time" {
  history = History([stop_on(9, 128), stop_on(1, 100), stop_on(5, 130.5)])
  expect history.steps() == [:first, :melted(30.5), :melted(-2.5)]
  expect history.totals() == [0, 30.5, 28]
}

test "drilling deeper or adding a section starts a new baseline" {
  after: Length = each(20, 220)
  history = History([stop_on(1, 100), stop_on(5, 120, :extended(after)), stop_on(9, after + 15)])
  expect history.steps() == [:first, :melted(20), :melted(15)]
  expect history.totals() == [0, 20, 35]
}

test "with no reading before an extension, the interval up to it isn't counted" {
  history = History([stop_on(1, 100), stop_on(5, none, :extended(220)), stop_on(9, 235)])
  expect history.steps() == [:first, :uncounted(:not_measured), :melted(15)]
}

test "with no reading after an extension, the next one is the baseline" {
  history =
    History([stop_on(1, 100), stop_on(5, 120, :extended(none)), stop_on(6, 225), stop_on(9, 235)])
  expect history.steps() == [:first, :melted(20), :uncounted(:not_measured), :melted(10)]
  expect history.totals() == [0, 20, 20, 30]
}

expect History([]).entries.is_empty()
