// One stake's history: its stops in the order of time, and the melt from each one to the next.
import ./stops { Cm, Stop }

// Why an interval's melt isn't known.
pub type Gap = not_measured

// What happened between a stop and the one before it.
pub type Step = first | melted(Cm) | uncounted(Gap)

// What a step adds to the stake's cumulative melt.
pub fn Step.melt(self) -> Cm {
  match self {
    :melted(melt) => melt
    :first | :uncounted(_) => 0
  }
}

pub data Entry { stop: Stop, step: Step, cumulative: Cm }

pub type History { pub readonly entries: List<Entry> }
  // The entries are in the order of time.
  claim every i in 1..@entries.size { @entries[i - 1].stop.time <= @entries[i].stop.time }

  // Cumulative melt is the sum of the interval melts so far.
  claim every i, entry in @entries {
    entry.cumulative.units == @entries[..i + 1].sum(each => each.step.melt().units)
  }

pub fn History.new(stops: [Stop]) -> History {
  // Every stop is there once, and each interval runs from one stop to the next.
  claim is_permutation(result.entries.map(entry => entry.stop), stops)
  claim every i, entry in result.entries {
    entry.step == if i == 0 { :first } else { step_between(result.entries[i - 1].stop, entry.stop) }
  }

  ordered = in_order(stops)
  var entries = List<Entry>(), cumulative: Cm = 0
  for i, stop in ordered {
    invariant entries.map(entry => entry.stop) == ordered[..i]

    step: Step = if i == 0 { :first } else { step_between(ordered[i - 1], stop) }
    cumulative += step.melt()
    entries.push(Entry { stop, step, cumulative })
  }

  History { entries }
}

// Stops at the same time are ordered by where they're written, so that arrival never decides.
fn in_order(stops: [Stop]) -> List<Stop> {
  stops.sorted_by(stop => (stop.time, stop.sheet[..], stop.line))
}

fn step_between(earlier: Stop, later: Stop) -> Step {
  // Melt runs from the length after any extension at one stop, to the length before any at the
  // next.
  claim match (earlier.found, earlier.work, later.found) {
    (some(start), :untouched, some(end)) | (_, :extended(some(start)), some(end)) => {
      result is :melted(melt) and melt == end - start
    }
    else => result == :uncounted(:not_measured)
  }

  start = earlier.baseline() else return :uncounted(:not_measured)
  end = later.found else return :uncounted(:not_measured)
  :melted(end - start)
}

// However a stake is extended, it shows only what the ice did. The heights are above any fixed
// level: `top` is the stake's top once the first crew has left, and the others are the ice's.
pub proof fn only_ice_counts(earlier: Stop, later: Stop, top: Cm, ice_then: Cm, ice_now: Cm) {
  require if earlier.work is :extended(some(after)) { after == top - ice_then }
  require if earlier.work is :untouched and earlier.found is some(found) { found == top - ice_then }
  require if later.found is some(found) { found == top - ice_now }

  claim if step_between(earlier, later) is :melted(melt) { melt == ice_then - ice_now }
}
