// What follows from the claims in history.stet, for the ice and for the order of arrival.
part of history

// However a stake is extended, it shows only what the ice did. The heights are above any fixed
// level: `top` is the stake's top once the first crew has left, and the others are the ice's.
pub proof fn only_ice_counts(earlier: Stop, later: Stop, top: Cm, ice_then: Cm, ice_now: Cm) {
  require if earlier.work is :extended(some(after)) { after == top - ice_then }
  require if earlier.work is :untouched and earlier.found is some(found) { found == top - ice_then }
  require if later.found is some(found) { found == top - ice_now }

  claim if measure(earlier, later) is :melted(melt) { melt == ice_then - ice_now }
}

// A total with no gaps is all that the ice has lost, however often the stake was extended. `ice` is
// the ice's height at a time, and `top` is that of the stake's top once a crew has left, in mm.
pub proof fn total_without_gaps_is_complete(
  stops: [Stop],
  holds: [Hold],
  ice: fn(Moment) -> Int,
  top: fn(Moment) -> Int,
) {
  claim if History(stops, holds) returns history and is_truthful(history.entries, ice, top) {
    every entry in history.entries {
      if entry.gaps == 0 {
        entry.cumulative.units == ice(history.entries[0].stop.time) - ice(entry.stop.time)
      }
    }
  }

  if History(stops, holds) returns history and is_truthful(history.entries, ice, top) {
    spec entries = history.entries

    // Each counted interval is what the ice lost, so with no gaps they add up to the whole.
    prove every i in 1..entries.size {
      entries[i].step is :uncounted(_)
        or entries[i].step.melt().units == ice(entries[i - 1].stop.time) - ice(entries[i].stop.time)
    }

    prove every i in 1..entries.size {
      if entries[i].gaps == 0 {
        entries[i - 1].gaps == 0 and entries[i].step is not :uncounted(_)
      }
    }
  }
}

// Every length is right, and nobody touched the stake between two stops.
spec fn is_truthful(entries: [Entry], ice: fn(Moment) -> Int, top: fn(Moment) -> Int) -> Bool {
  every i in 1..entries.size {
    earlier = entries[i - 1].stop
    later = entries[i].stop
    left = if earlier.work is :extended(after) { after } else { earlier.found }
    earlier.time == later.time
      or ((if left is some(length) { length.units == top(earlier.time) - ice(earlier.time) })
        and (if later.found is some(length) {
          length.units == top(earlier.time) - ice(later.time)
        }))
  }
}

spec fn comes_before(a: Stop, b: Stop) -> Bool {
  (a.time, a.sheet[..], a.line) < (b.time, b.sheet[..], b.line)
}

// The order, the melts and the totals are the same however the stops and the holds are given, if
// each stop is a different row of a sheet.
pub proof fn arrival_order_is_ignored(a: [Stop], b: [Stop], a_holds: [Hold], b_holds: [Hold]) {
  require is_permutation(a, b)
  require every hold in a_holds { b_holds.has(hold) }
  require every hold in b_holds { a_holds.has(hold) }
  require every x in a {
    every y in a {
      if x.sheet == y.sheet and x.line == y.line { x == y }
    }
  }

  claim in_order(a) == in_order(b)
  claim if History(a, a_holds) returns from_a and History(b, b_holds) returns from_b {
    from_a.entries == from_b.entries
  }

  permutation_sorted(in_order(a), in_order(b), (x, y) => comes_before(x, y))
  if History(a, a_holds) returns from_a and History(b, b_holds) returns from_b {
    prove every i, entry in from_a.entries { entry.stop == from_b.entries[i].stop }
    prove every i in 1..from_a.entries.size {
      from_a.entries[i].step == from_b.entries[i].step
    } by {
      step_ignores_order(from_a.entries[i - 1].stop, from_a.entries[i].stop, a, b, a_holds, b_holds)
    }

    steps_decide_the_rest(from_a, from_b)
  }
}

proof fn step_ignores_order(
  earlier: Stop,
  later: Stop,
  a: [Stop],
  b: [Stop],
  a_holds: [Hold],
  b_holds: [Hold],
) {
  require is_permutation(a, b)
  require every hold in a_holds { b_holds.has(hold) }
  require every hold in b_holds { a_holds.has(hold) }

  claim step_between(earlier, later, a, touches_a_hold(earlier, later, a_holds))
    == step_between(earlier, later, b, touches_a_hold(earlier, later, b_holds))
}

proof fn steps_decide_the_rest(a: History, b: History) {
  require a.entries.size == b.entries.size
  require every i, entry in a.entries {
    entry.stop == b.entries[i].stop and entry.step == b.entries[i].step
  }

  claim a.entries == b.entries
}
