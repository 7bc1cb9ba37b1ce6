// Subdivides the room between labeled ticks.
part proofs/spacing

import ./boundaries { is_tick }
import ./calendar { Weekday }
import ./grid { Grid }
import ./labels { LabeledTick, are_in_order, has_ticks }
import ./offsets { Instant, Offsets }
import ./scale { Scale, Tick, later_is_further }
import ./units { Unit, grid_of }

// Returns the finest unit that subdivides the labeled one and has room, along with those of its
// ticks that have no label.
pub fn subdivide(
  scale: Scale,
  offsets: Offsets,
  row: [LabeledTick],
  labeled: Unit,
  week_start: Weekday,
  spacing: F64,
) -> (Unit?, List<Tick>) {
  proved require scale.is_valid(), is_row(row, scale, offsets, grid_of(labeled, week_start))

  spec labeled_grid = grid_of(labeled, week_start)
  claim keep_spacing(result.1, row, spacing)
  claim match result.0 {
    some(unit) => units.subdivides(unit, labeled)
      and are_minor(result.1, scale, offsets, grid_of(unit, week_start), labeled_grid)
      and has_room(scale, offsets, grid_of(unit, week_start), labeled_grid, spacing)
    none => result.1.is_empty()
  }

  claim every finer: Unit {
    if units.subdivides(finer, labeled)
        and has_room(scale, offsets, grid_of(finer, week_start), labeled_grid, spacing) {
      result.0 is some(unit) and Int(unit) <= Int(finer)
    }
  }

  for tried, unit in Unit.all {
    invariant every finer: Unit {
      if Int(finer) < tried and units.subdivides(finer, labeled) {
        not has_room(scale, offsets, grid_of(finer, week_start), labeled_grid, spacing)
      }
    }

    if not units.subdivides(unit, labeled) { continue }
    ticks = spaced_ticks(
      scale,
      offsets,
      grid_of(unit, week_start),
      row,
      grid_of(labeled, week_start),
      spacing,
    ) else continue
    proof room_is_kept(ticks, row, scale, offsets, grid_of(unit, week_start), labeled_grid, spacing)
    return (unit, ticks)
  }

  (none, [])
}

// Says whether the row has the grid's ticks in the span, in order and in their places.
spec fn is_row(row: [LabeledTick], scale: Scale, offsets: Offsets, grid: Grid) -> Bool {
  has_ticks(row, offsets, grid, scale.start, scale.end + 1)
    and are_in_order(row)
    and every each in row { scale.places(offsets, each.tick) }
}

// Says whether these are all of the grid's ticks in the span that have no label, and no others,
// in order and in their places.
pub spec fn are_minor(
  ticks: [Tick],
  scale: Scale,
  offsets: Offsets,
  grid: Grid,
  labeled: Grid,
) -> Bool {
  has_unlabeled(ticks, scale, offsets, grid, labeled, scale.end + 1)
    and (every later in 0..ticks.size {
      every earlier in 0..later { ticks[earlier].at < ticks[later].at }
    })
    and every tick in ticks { scale.places(offsets, tick) }
}

spec fn has_unlabeled(
  ticks: [Tick],
  scale: Scale,
  offsets: Offsets,
  grid: Grid,
  labeled: Grid,
  end: Int,
) -> Bool {
  every at: Instant {
    (any tick in ticks { tick.at.micros() == at })
      == (at < end and scale.has_tick(offsets, grid, at) and not is_tick(offsets, labeled, at))
  }
}

// Says whether each minor tick is at least the spacing from every other tick, labeled or minor.
pub spec fn keep_spacing(ticks: [Tick], row: [LabeledTick], spacing: F64) -> Bool {
  opaque
  every tick in ticks {
    (every each in row { are_spaced(tick, each.tick, spacing) })
      and every other in ticks { other.at == tick.at or are_spaced(tick, other, spacing) }
  }
}

// Says whether one of the ticks is at least the spacing further along than the other.
spec fn are_spaced(one: Tick, other: Tick, spacing: F64) -> Bool {
  one.position - other.position >= spacing or other.position - one.position >= spacing
}

// Says whether the grid's ticks in the span and the labeled ones, taken together, all keep the
// spacing.
pub spec fn has_room(
  scale: Scale,
  offsets: Offsets,
  grid: Grid,
  labeled: Grid,
  spacing: F64,
) -> Bool {
  opaque
  has_room_before(scale, offsets, grid, labeled, spacing, scale.end + 1)
}

spec fn has_room_before(
  scale: Scale,
  offsets: Offsets,
  grid: Grid,
  labeled: Grid,
  spacing: F64,
  end: Int,
) -> Bool {
  every later: Instant {
    every earlier: Instant {
      if earlier < later < end
          and has_either(scale, offsets, grid, labeled, earlier)
          and has_either(scale, offsets, grid, labeled, later) {
        scale.position(later) - scale.position(earlier) >= spacing
      }
    }
  }
}

spec fn has_either(scale: Scale, offsets: Offsets, grid: Grid, labeled: Grid, at: Instant) -> Bool {
  scale.has_tick(offsets, grid, at) or scale.has_tick(offsets, labeled, at)
}

// Returns the grid's ticks that have no label, or none if any two ticks are too close. It walks
// the row too, since a day that starts at a jump has a tick that may not be on the finer grid.
fn spaced_ticks(
  scale: Scale,
  offsets: Offsets,
  grid: Grid,
  row: [LabeledTick],
  labeled: Grid,
  spacing: F64,
) -> List<Tick>? {
  proved require scale.is_valid(), is_row(row, scale, offsets, labeled)
  claim if result is some(ticks) { are_minor(ticks, scale, offsets, grid, labeled) }
  claim (result is not none) == has_room(scale, offsets, grid, labeled, spacing)

  var ticks = List<Tick>(), previous: Tick? = none, passed = 0
  while sooner(row.get(passed)?.tick, scale.tick_after(offsets, grid, previous)) is some(tick) {
    spec reached = (previous?.at.micros() else scale.start - 1) + 1

    invariant if previous is some(before) {
      has_either(scale, offsets, grid, labeled, before.at.micros())
        and scale.places(offsets, before)
    }

    invariant 0 <= passed <= row.size
    invariant every i in 0..row.size { (i < passed) == (row[i].tick.at.micros() < reached) }
    invariant has_unlabeled(ticks, scale, offsets, grid, labeled, reached)
    invariant has_room_before(scale, offsets, grid, labeled, spacing, reached)
    decreases scale.end - (previous?.at.micros() else scale.start - 1)

    if previous is some(before) {
      if not (tick.position - before.position >= spacing) { return none }
      proof clears_all(scale, before.at.micros(), tick.at.micros(), spacing)
    }

    if row.get(passed)?.tick.at == tick.at { passed += 1 } else { ticks.push(tick) }
    previous = tick
  }

  ticks
}

fn sooner(one: Tick?, other: Tick?) -> Tick? {
  first = one else return other
  if other is some(second) and second.at < first.at { second } else { first }
}
