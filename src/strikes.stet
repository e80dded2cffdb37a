// What becomes of the struck rows. A sheet only keeps one for the extension that it notes, and it
// takes all of a stake's rows to tell whether that could pass for melt, or be used twice.
import time { Date }
import ./sheet { Row }

// The times of a stake's first and last unstruck rows.
data Span { first: Moment, last: Moment }

// What the rows that aren't struck say.
type Unstruck {
  spans: Map<Text, Span> = Map(),
  extensions: Set<(Text, Moment)> = Set(),
  extension_days: Set<(Text, Date)> = Set(),
}

// A struck row stays just if an interval between unstruck rows would touch it, and none of those
// notes an extension on its day.
pub spec fn stays(row: Row, rows: [Row]) -> Bool {
  not row.stop.is_struck
    or (is_spanned(row, rows) and not is_noted_on(row.stake, time.date(row.stop.time), rows))
}

// Unstruck rows note an extension on this struck one's day, but none at its time. Nobody can tell
// whether that's one extension or two.
pub spec fn is_ambiguous(row: Row, rows: [Row]) -> Bool {
  row.stop.is_struck
    and is_noted_on(row.stake, time.date(row.stop.time), rows)
    and not is_noted(row.stake, row.stop.time, rows)
}

spec fn is_spanned(row: Row, rows: [Row]) -> Bool {
  any from in rows {
    is_unstruck(from, row.stake) and any to in rows {
      is_unstruck(to, row.stake)
        and from.stop.time < to.stop.time
        and from.stop.time <= row.stop.time <= to.stop.time
    }
  }
}

spec fn is_noted(stake: Text, at: Moment, rows: [Row]) -> Bool {
  any row in rows {
    is_unstruck(row, stake) and row.stop.time == at and row.stop.work is :extended(_)
  }
}

spec fn is_noted_on(stake: Text, day: Date, rows: [Row]) -> Bool {
  any row in rows {
    is_unstruck(row, stake) and time.date(row.stop.time) == day and row.stop.work is :extended(_)
  }
}

spec fn is_unstruck(row: Row, stake: Text) -> Bool { row.stake == stake and not row.stop.is_struck }

// Leaves just the rows that stay. Of the others, it returns those that are ambiguous.
pub fn settle(edit rows: List<Row>) -> List<Row> {
  claim rows == (old rows).filter(row => stays(row, old rows))
  claim result == (old rows).filter(row => is_ambiguous(row, old rows))

  if not rows.any(row => row.stop.is_struck) { return [] }

  unstruck = Unstruck(rows)
  prove every row in rows {
    (not row.stop.is_struck or unstruck.needs(row)) == stays(row, rows)
  }

  prove every row in rows {
    (row.stop.is_struck and unstruck.may_repeat(row)) == is_ambiguous(row, rows)
  }

  ambiguous = rows.filter(row => row.stop.is_struck and unstruck.may_repeat(row))
  rows.retain(row => not row.stop.is_struck or unstruck.needs(row))
  ambiguous
}

// Between two rows that stay, some row still notes each extension at its own time, unless that's
// ambiguous.
pub proof fn extension_stays(rows: [Row], row: Row, from: Row, to: Row) {
  require rows.has(row) and row.stop.work is :extended(_)
  require rows.has(from) and stays(from, rows) and from.stake == row.stake
  require rows.has(to) and stays(to, rows) and to.stake == row.stake
  require from.stop.time < to.stop.time and from.stop.time <= row.stop.time <= to.stop.time

  claim stays(row, rows) or is_noted(row.stake, row.stop.time, rows) or is_ambiguous(row, rows)
}

fn Unstruck.new(rows: [Row]) -> Unstruck {
  claim result.describes(rows)

  var unstruck = Unstruck {}
  for i, row in rows {
    invariant unstruck.describes(rows[..i])

    if row.stop.is_struck { continue }
    at = row.stop.time
    edit span = unstruck.spans.get_or_insert(row.stake, Span { first: at, last: at })
    span = Span { first: min(span.first, at), last: max(span.last, at) }
    if row.stop.work is :extended(_) {
      unstruck.extensions.add((row.stake, at))
      unstruck.extension_days.add((row.stake, time.date(at)))
    }
  }

  unstruck
}

spec fn Unstruck.describes(self, rows: [Row]) -> Bool {
  (every row in rows {
    if not row.stop.is_struck {
      @spans.get(row.stake) is some(span) and span.first <= row.stop.time <= span.last
    }
  })
    and (every stake, span in @spans {
      (any row in rows { is_unstruck(row, stake) and row.stop.time == span.first })
        and any row in rows { is_unstruck(row, stake) and row.stop.time == span.last }
    })
    and (every stake: Text {
      every at: Moment { @extensions.has((stake, at)) == is_noted(stake, at, rows) }
    })
    and every stake: Text {
      every day: Date {
        @extension_days.has((stake, day)) == is_noted_on(stake, day, rows)
      }
    }
}

// Whether some interval would touch this extension, and know nothing of it.
fn Unstruck.needs(self, struck: Row) -> Bool {
  span = @spans.get(struck.stake) else return false
  span.first < span.last
    and span.first <= struck.stop.time <= span.last
    and not @extension_days.has((struck.stake, time.date(struck.stop.time)))
}

// Whether this extension may have been written again, at another time of its day.
fn Unstruck.may_repeat(self, struck: Row) -> Bool {
  @extension_days.has((struck.stake, time.date(struck.stop.time)))
    and not @extensions.has((struck.stake, struck.stop.time))
}
