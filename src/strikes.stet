// Which struck rows have to stay. A sheet only keeps one for the extension that it notes, and it
// takes all of a stake's rows to tell whether that could pass for melt.
import ./sheet { Row }

// The times of a stake's first and last unstruck rows.
data Span { first: Moment, last: Moment }

// What the rows that aren't struck say.
type Unstruck { spans: Map<Text, Span> = Map(), extensions: Set<(Text, Moment)> = Set() }

pub fn remaining(take rows: List<Row>) -> List<Row> {
  if not rows.any(row => row.stop.is_struck) { return rows }

  unstruck = Unstruck(rows)
  rows.retain(row => not row.stop.is_struck or unstruck.needs(row))
  rows
}

fn Unstruck.new(rows: [Row]) -> Unstruck {
  var unstruck = Unstruck {}
  for row in rows {
    if row.stop.is_struck { continue }
    at = row.stop.time
    edit span = unstruck.spans.get_or_insert(row.stake, Span { first: at, last: at })
    span = Span { first: min(span.first, at), last: max(span.last, at) }
    if row.stop.work is :extended(_) { unstruck.extensions.add((row.stake, at)) }
  }

  unstruck
}

// Whether some interval would touch this extension, and know nothing of it.
fn Unstruck.needs(self, struck: Row) -> Bool {
  span = @spans.get(struck.stake) else return false
  span.first < span.last
    and span.first <= struck.stop.time <= span.last
    and not @extensions.has((struck.stake, struck.stop.time))
}
