// What the other stakes of a zone melted over the same days as each interval.
import time { Date }
import ./history { Entry }
import ./rates { Hundredths }
import ./season { Stake }
import ./stake_list { Listing }
import ./stops { Cm }

const min_neighbors = 3

// The median of the neighbors' melts, by stake and then by the position of the entry that ends the
// interval. An interval that wasn't compared has none.
pub type Medians = Map<Text, Map<Size, Hundredths>>

pub fn medians(stakes: [Stake], listings: Map<Text, Listing>) -> Medians {
  var zones = Map<Text, Zone>()
  for stake in stakes {
    name = listings.get(stake.name)?.zone else continue
    zones.get_or_insert(name, Zone {}).add(stake.name, stake.history.entries)
  }

  var found: Medians = Map()
  for _, zone in zones { zone.compare(edit found) }
  found
}

data Span { first: Date, last: Date }
data Total { cumulative: Cm, gaps: Int }

// A stake is known by its position in the zone's `names`.
data Interval { stake: Size, position: Size }

type Zone {
  names: List<Text> = [],
  // What each stake's last row of the day says.
  totals: Map<Date, Map<Size, Total>> = Map(),
  // The intervals to compare. A crew visits many stakes in a day, so most share a span.
  intervals: Map<Span, List<Interval>> = Map(),
}

fn Zone.add(edit self, name: Str, entries: [Entry]) {
  stake = @names.size
  @names.push(name)
  for position, entry in entries {
    day = time.date(entry.stop.time)
    total = Total { cumulative: entry.cumulative, gaps: entry.gaps }
    @totals.get_or_insert(day, Map()).put(stake, total)
    if entry.step is not :melted(_) { continue }

    span = Span { first: time.date(entries[position - 1].stop.time), last: day }
    if span.first != span.last {
      @intervals.get_or_insert(span, []).push(Interval { stake, position })
    }
  }
}

// A span's melts are sorted once for all its intervals, or a large zone would take minutes.
fn Zone.compare(self, edit found: Medians) {
  for span, intervals in @intervals {
    (before, after) = (@totals[span.first], @totals[span.last])
    melts = before.filter_map((stake, start) => melt_between(start, try after.get(stake))).sorted()
    for interval in intervals {
      own = melt_between(before[interval.stake], after[interval.stake])
      median = median_without(melts, own) else continue
      found.get_or_insert(@names[interval.stake], Map()).put(interval.position, median)
    }
  }
}

// With a gap between the two, the totals leave some of the melt out.
fn melt_between(start: Total, end: Total) -> Cm? {
  if start.gaps == end.gaps { end.cumulative - start.cumulative } else { none }
}

// `melts` is in order, and has `own` in it unless that's none. A stake isn't its own neighbor.
fn median_without(melts: [Cm], own: Cm?) -> Hundredths? {
  count = if own is none { melts.size } else { melts.size - 1 }
  if count < min_neighbors { return none }

  // The mean of two tenths is a whole number of hundredths.
  middle = nth_without(melts, own, (count - 1) / 2) + nth_without(melts, own, count / 2)
  Hundredths.units(middle.units * 5)
}

fn nth_without(melts: [Cm], own: Cm?, n: Int) -> Cm {
  if own is some(skipped) and skipped <= melts[n] { melts[n + 1] } else { melts[n] }
}
