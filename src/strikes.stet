// Which struck rows have to stay. A sheet only keeps one for the extension that it notes, and it
// takes all of a stake's rows to tell whether that could pass for melt.
import ./sheet { Row }

// The times of a stake's first and last unstruck rows.
data Span { first: Moment, last: Moment }

// What the rows that aren't struck say.
type Unstruck { spans: Map<Text, Span> = Map(), extensions: Set<(Text, Moment)> = Set() }

// A struck row stays just if an interval between unstruck rows would touch it, and none of those
// notes an extension for its time.
pub spec fn stays(row: Row, rows: [Row]) -> Bool {
  not row.stop.is_struck or (is_spanned(row, rows) and not is_noted(row.stake, row.stop.time, rows))
}

spec fn is_spanned(row: Row, rows: [Row]) -> Bool {
  any from in rows {
    is_unstruck(from, row.stake) and any to in rows {
      is_unstruck(to, row.stake)
        and from.stop.time < to.stop.time
        and from.stop.time <= row.stop.time <= to.stop.time
    }
  }
}

spec fn is_noted(stake: Text, at: Moment, rows: [Row]) -> Bool {
  any row in rows {
    is_unstruck(row, stake) and row.stop.time == at and row.stop.work is :extended(_)
  }
}

spec fn is_unstruck(row: Row, stake: Text) -> Bool { row.stake == stake and not row.stop.is_struck }

pub fn remaining(take rows: List<Row>) -> List<Row> {
  claim result == (old rows).filter(row => stays(row, old rows))

  if not rows.any(row => row.stop.is_struck) { return rows }

  unstruck = Unstruck(rows)
  prove every row in rows {
    (not row.stop.is_struck or unstruck.needs(row)) == stays(row, rows)
  }

  rows.retain(row => not row.stop.is_struck or unstruck.needs(row))
  rows
}

// Between two rows that stay, some row still notes each extension, at its own time.
pub proof fn extension_stays(rows: [Row], row: Row, from: Row, to: Row) {
  require rows.has(row) and row.stop.work is :extended(_)
  require rows.has(from) and stays(from, rows) and from.stake == row.stake
  require rows.has(to) and stays(to, rows) and to.stake == row.stake
  require from.stop.time < to.stop.time and from.stop.time <= row.stop.time <= to.stop.time

  claim stays(row, rows) or is_noted(row.stake, row.stop.time, rows)
}

fn Unstruck.new(rows: [Row]) -> Unstruck {
  claim result.describes(rows)

  var unstruck = Unstruck {}
  for i, row in rows {
    invariant unstruck.describes(rows[..i])

    if row.stop.is_struck { continue }
    at = row.stop.time
    edit span = unstruck.spans.get_or_insert(row.stake, Span { first: at, last: at })
    span = Span { first: min(span.first, at), last: max(span.last, at) }
    if row.stop.work is :extended(_) { unstruck.extensions.add((row.stake, at)) }
  }

  unstruck
}

spec fn Unstruck.describes(self, rows: [Row]) -> Bool {
  (every row in rows {
    if not row.stop.is_struck {
      @spans.get(row.stake) is some(span) and span.first <= row.stop.time <= span.last
    }
  })
    and (every stake, span in @spans {
      (any row in rows { is_unstruck(row, stake) and row.stop.time == span.first })
        and any row in rows { is_unstruck(row, stake) and row.stop.time == span.last }
    })
    and every stake: Text {
      every at: Moment { @extensions.has((stake, at)) == is_noted(stake, at, rows) }
    }
}

// Whether some interval would touch this extension, and know nothing of it.
fn Unstruck.needs(self, struck: Row) -> Bool {
  span = @spans.get(struck.stake) else return false
  span.first < span.last
    and span.first <= struck.stop.time <= span.last
    and not @extensions.has((struck.stake, struck.stop.time))
}
