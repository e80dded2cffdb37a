// One stake's history: its stops in the order of time, and the melt from each one to the next.
import time { Date }
import ./stops { Cm, Stop }

part proofs/history

// Why an interval's melt isn't known.
pub type Gap =
  | not_measured  // The length at one of its ends wasn't written down.
  | conflict      // Two rows disagree about one of its ends.
  | unreadable    // It touches a day that's held back.

// A day is held back if nobody can tell just how the stake was extended on it. No melt is counted
// over such a day.
pub type Hold = day(Date) | every_day

pub spec fn Hold.covers(self, day: Date) -> Bool { self == :every_day or self == :day(day) }

fn Hold.covers_any(self, first_day: Date, last_day: Date) -> Bool {
  match self {
    :day(day) => first_day <= day <= last_day
    :every_day => true
  }
}

// What happened between a stop and the one before it. A `repeat` says the same of the same time.
pub type Step = first | repeat | melted(Cm) | uncounted(Gap)

// What a step adds to the stake's cumulative melt.
pub fn Step.melt(self) -> Cm {
  claim result == if self is :melted(melt) { melt } else { 0 }

  match self {
    :melted(melt) => melt
    :first | :repeat | :uncounted(_) => 0
  }
}

type Elapsed = Duration where it >= 0s

// `elapsed` is the time since the stop before, or 0s for the first. `gaps` is the number of
// intervals that `cumulative` leaves out.
pub data Entry { stop: Stop, elapsed: Elapsed, step: Step, cumulative: Cm, gaps: Int }

pub type History { pub readonly entries: List<Entry> }
  // The entries are in the order of time.
  claim every i in 1..@entries.size { @entries[i - 1].stop.time <= @entries[i].stop.time }
  claim if @entries.first() is some(first) { first.elapsed == 0s }
  claim every i in 1..@entries.size {
    @entries[i].elapsed == @entries[i].stop.time - @entries[i - 1].stop.time
  }

  // Cumulative melt is the sum of the interval melts so far.
  claim every i, entry in @entries {
    entry.cumulative.units == @entries[..i + 1].sum(each => each.step.melt().units)
  }

  claim every i, entry in @entries {
    entry.gaps == @entries[..i + 1].count(each => each.step is :uncounted(_))
  }

// An interval is measured exactly when it takes some time and nothing casts doubt on it.
pub spec fn step_between(earlier: Stop, later: Stop, stops: [Stop], is_held_back: Bool) -> Step {
  if is_disputed(earlier, stops) or is_disputed(later, stops) {
    :uncounted(:conflict)
  } else if earlier.time == later.time {
    :repeat
  } else if is_held_back {
    :uncounted(:unreadable)
  } else {
    measure(earlier, later)
  }
}

pub spec fn touches(earlier: Stop, later: Stop, day: Date) -> Bool {
  time.date(earlier.time) <= day <= time.date(later.time)
}

spec fn touches_a_hold(earlier: Stop, later: Stop, holds: [Hold]) -> Bool {
  any hold in holds {
    hold is :every_day or (hold is :day(day) and touches(earlier, later, day))
  }
}

spec fn is_disputed(stop: Stop, stops: [Stop]) -> Bool {
  any other in stops {
    other.time == stop.time and (other.found != stop.found or other.work != stop.work)
  }
}

pub fn History.new(stops: [Stop], holds: [Hold] = []) -> History {
  // Every stop is there once, and each interval runs from one stop to the next.
  claim is_permutation(result.entries.map(entry => entry.stop), stops)
  claim result.entries.map(entry => entry.stop) == in_order(stops)
  claim if result.entries.first() is some(first) { first.step == :first }
  claim every i in 1..result.entries.size {
    (earlier, later) = (result.entries[i - 1].stop, result.entries[i].stop)
    is_held_back = touches_a_hold(earlier, later, holds)
    result.entries[i].step == step_between(earlier, later, stops, is_held_back)
  }

  ordered = in_order(stops)
  conflicts = conflicts_in(stops)
  var entries = List<Entry>(), cumulative: Cm = 0, gaps = 0
  for i, stop in ordered {
    invariant entries.map(entry => entry.stop) == ordered[..i]
    invariant gaps == entries.count(entry => entry.step is :uncounted(_))

    step: Step = if i == 0 { :first } else { step_to(stop, ordered[i - 1], conflicts, holds) }
    elapsed = if i == 0 { 0s } else { stop.time - ordered[i - 1].time }
    cumulative += step.melt()
    if step is :uncounted(_) { gaps += 1 }
    entries.push(Entry { stop, elapsed, step, cumulative, gaps })
  }

  History { entries }
}

// Stops at the same time are ordered by where they're written, so that arrival never decides.
fn in_order(stops: [Stop]) -> List<Stop> {
  stops.sorted_by(stop => (stop.time, stop.sheet[..], stop.line))
}

// The times at which two stops disagree. One of those may have been read right after an extension
// that the other notes, and nothing says which came first.
fn conflicts_in(stops: [Stop]) -> Set<Moment> {
  claim every stop in stops { result.has(stop.time) == is_disputed(stop, stops) }

  var first_at = Map<Moment, Size>(), conflicts = Set<Moment>()
  for i, stop in stops {
    invariant every at, first in first_at { first < i and stops[first].time == at }
    invariant every at in conflicts {
      first_at.has(at)
        and any b in stops { b.time == at and not b.agrees_with(stops[first_at[at]]) }
    }

    invariant every b in stops[..i] {
      first_at.has(b.time) and (conflicts.has(b.time) or b.agrees_with(stops[first_at[b.time]]))
    }

    first = first_at.get_or_insert(stop.time, i)
    if not stop.agrees_with(stops[first]) { conflicts.add(stop.time) }
  }

  conflicts
}

fn step_to(later: Stop, earlier: Stop, conflicts: Set<Moment>, holds: [Hold]) -> Step {
  if conflicts.has(earlier.time) or conflicts.has(later.time) { return :uncounted(:conflict) }
  if earlier.time == later.time { return :repeat }
  first_day = time.date(earlier.time)
  last_day = time.date(later.time)
  if holds.any(hold => hold.covers_any(first_day, last_day)) { return :uncounted(:unreadable) }
  measure(earlier, later)
}

fn measure(earlier: Stop, later: Stop) -> Step {
  // Melt runs from the length after any extension at one stop, to the length before any at the
  // next.
  claim match (earlier.found, earlier.work, later.found) {
    (some(start), :untouched, some(end)) => result is :melted(melt) and melt == end - start
    (_, :extended(some(start)), some(end)) => result is :melted(melt) and melt == end - start
    else => result == :uncounted(:not_measured)
  }

  start = earlier.baseline() else return :uncounted(:not_measured)
  end = later.found else return :uncounted(:not_measured)
  :melted(end - start)
}
