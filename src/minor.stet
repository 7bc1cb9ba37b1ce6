// Subdivides the room between labeled ticks.
part specs/minor, proofs/spacing

import ./boundaries { is_tick }
import ./calendar { Weekday }
import ./grid { Grid }
import ./offsets { Instant, Offsets }
import ./scale { Scale, Tick, later_is_further }
import ./tick_row { LabeledTick, are_in_order, lists_every_tick }
import ./units { Unit, grid_of }

// Returns the finest unit that subdivides the labeled one and has room, along with those of its
// ticks that have no label.
pub fn subdivide(
  scale: Scale,
  offsets: Offsets,
  row: [LabeledTick],
  labeled_unit: Unit,
  week_start: Weekday,
  spacing: F64,
) -> (Unit?, List<Tick>) {
  proved require scale.is_valid(), is_row(row, scale, offsets, grid_of(labeled_unit, week_start))

  spec labeled_grid = grid_of(labeled_unit, week_start)
  claim ticks_keep_spacing(result.1, row, spacing)
  claim match result.0 {
    some(unit) => units.subdivides(unit, labeled_unit)
      and are_minor(result.1, scale, offsets, grid_of(unit, week_start), labeled_grid)
      and grids_keep_spacing(scale, offsets, grid_of(unit, week_start), labeled_grid, spacing)
    none => result.1.is_empty()
  }

  claim every finer: Unit {
    if units.subdivides(finer, labeled_unit)
        and grids_keep_spacing(scale, offsets, grid_of(finer, week_start), labeled_grid, spacing) {
      result.0 is some(unit) and Int(unit) <= Int(finer)
    }
  }

  for tried, unit in Unit.all {
    invariant every finer: Unit {
      if Int(finer) < tried and units.subdivides(finer, labeled_unit) {
        not grids_keep_spacing(scale, offsets, grid_of(finer, week_start), labeled_grid, spacing)
      }
    }

    if not units.subdivides(unit, labeled_unit) { continue }
    grid = grid_of(unit, week_start)
    ticks = spaced_ticks(scale, offsets, grid, row, grid_of(labeled_unit, week_start), spacing)
      else continue
    proof spacing_is_kept(ticks, row, scale, offsets, grid, labeled_grid, spacing)
    return (unit, ticks)
  }

  (none, [])
}

// Returns the grid's ticks that have no label, or none if any two ticks are too close. It walks
// the row too, since a day that starts at a jump has a tick that may not be on the finer grid.
fn spaced_ticks(
  scale: Scale,
  offsets: Offsets,
  grid: Grid,
  row: [LabeledTick],
  labeled_grid: Grid,
  spacing: F64,
) -> List<Tick>? {
  proved require scale.is_valid(), is_row(row, scale, offsets, labeled_grid)
  claim if result is some(ticks) { are_minor(ticks, scale, offsets, grid, labeled_grid) }
  claim (result is not none) == grids_keep_spacing(scale, offsets, grid, labeled_grid, spacing)

  var ticks = List<Tick>(), previous: Tick? = none, passed = 0
  while sooner(row.get(passed)?.tick, scale.tick_after(offsets, grid, previous)) is some(tick) {
    spec reached = (previous?.at.micros() else scale.start - 1) + 1

    invariant if previous is some(before) {
      has_either(scale, offsets, grid, labeled_grid, before.at.micros())
        and scale.places(offsets, before)
    }

    invariant 0 <= passed <= row.size
    invariant every i in 0..row.size { (i < passed) == (row[i].tick.at.micros() < reached) }
    invariant has_unlabeled(ticks, scale, offsets, grid, labeled_grid, reached)
    invariant grids_keep_spacing_before(scale, offsets, grid, labeled_grid, spacing, reached)
    decreases scale.end - (previous?.at.micros() else scale.start - 1)

    if previous is some(before) {
      if not (tick.position - before.position >= spacing) { return none }
      proof clears_all(scale, before.at.micros(), tick.at.micros(), spacing)
    }

    if row.get(passed)?.tick.at == tick.at { passed += 1 } else { ticks.push(tick) }
    previous = tick
  }

  ticks
}

fn sooner(one: Tick?, other: Tick?) -> Tick? {
  first = one else return other
  if other is some(second) and second.at < first.at { second } else { first }
}
