// Subdivides the room between labeled ticks.
import ./boundaries { is_tick, next_tick }
import ./calendar { Weekday }
import ./grid { Grid }
import ./offsets { Offsets }
import ./scale { Scale, Tick }
import ./units { Unit, grid_of }

// Returns the finest unit that subdivides the labeled one and has room, along with those of its
// ticks that have no label.
pub fn subdivide(
  scale: Scale,
  offsets: Offsets,
  labeled: Unit,
  week_start: Weekday,
  spacing: F64,
) -> (Unit?, List<Tick>) {
  claim every tick in result.1 {
    result.0 is some(unit)
      and is_minor(scale, offsets, grid_of(unit, week_start), grid_of(labeled, week_start), tick)
  }

  for unit in Unit.all {
    if not units.subdivides(unit, labeled) { continue }
    ticks = spaced_ticks(
      scale,
      offsets,
      grid_of(unit, week_start),
      grid_of(labeled, week_start),
      spacing,
    ) else continue
    return (unit, ticks)
  }

  (none, [])
}

pub spec fn is_minor(
  scale: Scale,
  offsets: Offsets,
  grid: Grid,
  labeled: Grid,
  tick: Tick,
) -> Bool {
  at = tick.at.micros()
  scale.start <= at <= scale.end
    and is_tick(offsets, grid, at)
    and not is_tick(offsets, labeled, at)
}

// Returns the grid's ticks that have no label, or none if two of the grid's ticks are too close.
fn spaced_ticks(
  scale: Scale,
  offsets: Offsets,
  grid: Grid,
  labeled: Grid,
  spacing: F64,
) -> List<Tick>? {
  claim if result is some(ticks) {
    every tick in ticks { is_minor(scale, offsets, grid, labeled, tick) }
  }

  var ticks = List<Tick>(), previous: Tick? = none
  while scale.tick_after(offsets, grid, previous) is some(tick) {
    invariant if previous is some(before) { scale.start <= before.at.micros() }
    decreases scale.end - (previous?.at.micros() else scale.start - 1)

    if previous is some(before) and tick.position - before.position < spacing { return none }
    at = tick.at.micros()
    if next_tick(offsets, labeled, at, at) is none { ticks.push(tick) }
    previous = tick
  }

  ticks
}
