// Finds the instants at which a grid's periods begin, on a clock that sometimes jumps.
import ./grid { Boundary, Grid, day }
import ./offsets { Instant, NearInstant, Offsets }

// A time of day has a tick each time that the clock shows it, which may be never or twice. A day,
// week, month or year has one at its first instant, even if the clock skipped or repeats midnight.
pub spec fn is_tick(offsets: Offsets, grid: Grid, at: Instant) -> Bool {
  match grid {
    :clock(_) => grid.is_boundary(offsets.reading(at))
    :dates(_) => stays_below(offsets, at, grid.period(offsets.reading(at)).start)
  }
}

// Says whether all that the clock showed before an instant was earlier than the boundary.
spec fn stays_below(offsets: Offsets, at: Instant, boundary: Boundary) -> Bool {
  every earlier: NearInstant {
    if earlier < at { offsets.reading(earlier) < boundary }
  }
}

// Returns the first tick from `first` to `last`, including both.
pub fn next_tick(offsets: Offsets, grid: Grid, first: Instant, last: Instant) -> Instant? {
  claim if result is some(tick) { first <= tick <= last and is_tick(offsets, grid, tick) }
  claim every at: Instant {
    if first <= at < (result else last + 1) { not is_tick(offsets, grid, at) }
  }

  match grid {
    :clock(_) => next_showing(offsets, grid, first, last)
    :dates(_) => {
      highest = offsets.reading(peak_before(offsets, first))
      next_reaching(offsets, grid.period(highest).end, first, last)
    }
  }
}

// Returns the first instant at which the clock shows exactly one of the grid's boundaries.
fn next_showing(offsets: Offsets, grid: Grid, first: Instant, last: Instant) -> Instant? {
  claim if result is some(found) {
    first <= found <= last and grid.is_boundary(offsets.reading(found))
  }

  claim every at: Instant {
    if first <= at < (result else last + 1) { not grid.is_boundary(offsets.reading(at)) }
  }

  var from: NearInstant = first
  while from <= last {
    invariant first <= from

    // The search hasn't passed a boundary.
    invariant every at: Instant {
      if first <= at < from { not grid.is_boundary(offsets.reading(at)) }
    }

    decreases last - from

    until = offsets.steady_until(from, last + 1)
    found = grid.period(offsets.reading(from) - 1).end - offsets.shift_at(from)
    if found < until { return found }
    from = until
  }

  none
}

// Returns the first instant at which the clock shows the boundary, or has jumped past it.
fn next_reaching(offsets: Offsets, boundary: Boundary, first: Instant, last: Instant) -> Instant? {
  claim if result is some(found) {
    first <= found <= last and offsets.reading(found) >= boundary
  }

  claim every at: Instant {
    if first <= at < (result else last + 1) { offsets.reading(at) < boundary }
  }

  var from: NearInstant = first
  while from <= last {
    invariant every at: Instant {
      if first <= at < from { offsets.reading(at) < boundary }
    }

    decreases last - from

    until = offsets.steady_until(from, last + 1)
    found = max(from, boundary - offsets.shift_at(from))
    if found < until { return found }
    from = until
  }

  none
}

// Returns the instant before `end` at which the clock was furthest on. That's the one just before
// it, unless the clock has lately gone back.
fn peak_before(offsets: Offsets, end: Instant) -> NearInstant {
  claim result < end
  claim every at: NearInstant {
    if at < end { offsets.reading(at) <= offsets.reading(result) }
  }

  // Two offsets are less than two days apart, so nothing earlier can be the peak.
  var from: NearInstant = end - 2 * day, peak: NearInstant = end - 1
  while from < end {
    // The peak is the highest reading of all those that the search has passed.
    invariant every at: NearInstant {
      if at < from { offsets.reading(at) <= offsets.reading(peak) }
    }

    decreases end - from

    from = offsets.steady_until(from, end)
    if offsets.reading(from - 1) > offsets.reading(peak) { peak = from - 1 }
  }

  peak
}

// A tick is never merely near a boundary. The clock shows the boundary, or else it jumps over it at
// that very instant.
pub proof fn ticks_are_exact(offsets: Offsets, grid: Grid, at: Instant) {
  require is_tick(offsets, grid, at)

  spec start = grid.period(offsets.reading(at)).start
  claim offsets.reading(at) == start or offsets.reading(at - 1) < start < offsets.reading(at)
  claim if offsets.shift_at(at - 1) == offsets.shift_at(at) { offsets.reading(at) == start }
}
