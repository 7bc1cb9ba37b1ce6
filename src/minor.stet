// Subdivides the room between labeled ticks.
import ./boundaries { is_tick, next_tick }
import ./calendar { Weekday }
import ./grid { Grid }
import ./offsets { Instant, Offsets }
import ./scale { Scale, Tick, is_before, last_tick_before }
import ./units { Unit, grid_of }

// Returns the finest unit that subdivides the labeled one and has room, along with those of its
// ticks that have no label.
pub fn subdivide(
  scale: Scale,
  offsets: Offsets,
  labeled: Unit,
  week_start: Weekday,
  spacing: F64,
) -> (Unit?, List<Tick>) {
  claim match result.0 {
    some(unit) => units.subdivides(unit, labeled)
      and are_minor(
        result.1,
        scale,
        offsets,
        grid_of(unit, week_start),
        grid_of(labeled, week_start),
      )
      and has_room(scale, offsets, grid_of(unit, week_start), spacing)
    none => result.1.is_empty()
  }

  claim every finer: Unit {
    if units.subdivides(finer, labeled)
        and has_room(scale, offsets, grid_of(finer, week_start), spacing) {
      result.0 is some(unit) and Int(unit) <= Int(finer)
    }
  }

  for tried, unit in Unit.all {
    invariant every finer: Unit {
      if Int(finer) < tried and units.subdivides(finer, labeled) {
        not has_room(scale, offsets, grid_of(finer, week_start), spacing)
      }
    }

    if not units.subdivides(unit, labeled) { continue }
    ticks = spaced_ticks(
      scale,
      offsets,
      grid_of(unit, week_start),
      grid_of(labeled, week_start),
      spacing,
    ) else continue
    return (unit, ticks)
  }

  (none, [])
}

// Says whether these are all of the grid's ticks in the span that have no label, and no others,
// in order and in their places.
pub spec fn are_minor(
  ticks: [Tick],
  scale: Scale,
  offsets: Offsets,
  grid: Grid,
  labeled: Grid,
) -> Bool {
  has_unlabeled(ticks, scale, offsets, grid, labeled, scale.end + 1)
    and (every later in 0..ticks.size {
      every earlier in 0..later { ticks[earlier].at < ticks[later].at }
    })
    and every tick in ticks { scale.places(offsets, tick) }
}

spec fn has_unlabeled(
  ticks: [Tick],
  scale: Scale,
  offsets: Offsets,
  grid: Grid,
  labeled: Grid,
  end: Int,
) -> Bool {
  every at: Instant {
    (any tick in ticks { tick.at.micros() == at })
      == (at < end and scale.has_tick(offsets, grid, at) and not is_tick(offsets, labeled, at))
  }
}

// Says whether one of the ticks is at least the spacing further along than the other.
pub spec fn are_spaced(one: Tick, other: Tick, spacing: F64) -> Bool {
  one.position - other.position >= spacing or other.position - one.position >= spacing
}

// Says whether each of the grid's ticks in the span is at least the spacing from the one before it.
pub spec fn has_room(scale: Scale, offsets: Offsets, grid: Grid, spacing: F64) -> Bool {
  opaque
  every at: Instant { has_room_at(scale, offsets, grid, spacing, at) }
}

spec fn has_room_at(scale: Scale, offsets: Offsets, grid: Grid, spacing: F64, at: Instant) -> Bool {
  if scale.has_tick(offsets, grid, at)
      and last_tick_before(scale, offsets, grid, at) is some(before) {
    not (scale.position(at) - scale.position(before) < spacing)
  } else {
    true
  }
}

// Returns the grid's ticks that have no label, or none if two of the grid's ticks are too close.
fn spaced_ticks(
  scale: Scale,
  offsets: Offsets,
  grid: Grid,
  labeled: Grid,
  spacing: F64,
) -> List<Tick>? {
  claim if result is some(ticks) { are_minor(ticks, scale, offsets, grid, labeled) }
  claim (result is not none) == has_room(scale, offsets, grid, spacing)

  var ticks = List<Tick>(), previous: Tick? = none
  while scale.tick_after(offsets, grid, previous) is some(tick) {
    spec reached = (previous?.at.micros() else scale.start - 1) + 1

    invariant if previous is some(before) {
      scale.has_tick(offsets, grid, before.at.micros()) and scale.places(offsets, before)
    }

    invariant has_unlabeled(ticks, scale, offsets, grid, labeled, reached)

    invariant every at: Instant {
      if at < reached { has_room_at(scale, offsets, grid, spacing, at) }
    }

    decreases scale.end - (previous?.at.micros() else scale.start - 1)

    proof is_before(scale, offsets, grid, previous?.at.micros(), tick.at.micros())
    if previous is some(before) and tick.position - before.position < spacing { return none }
    at = tick.at.micros()
    if next_tick(offsets, labeled, at, at) is none { ticks.push(tick) }
    previous = tick
  }

  ticks
}
