// What it means for minor ticks to be the right ones, and to keep their spacing.
part of minor

// Says whether the row has the grid's ticks in the span, in order and in their places.
spec fn is_row(row: [LabeledTick], scale: Scale, offsets: Offsets, grid: Grid) -> Bool {
  lists_every_tick(row, offsets, grid, scale.start, scale.end + 1)
    and are_in_order(row)
    and every each in row { scale.places(offsets, each.tick) }
}

// Says whether these are all of the grid's ticks in the span that have no label, and no others,
// in order and in their places.
pub spec fn are_minor(
  ticks: [Tick],
  scale: Scale,
  offsets: Offsets,
  grid: Grid,
  labeled_grid: Grid,
) -> Bool {
  has_unlabeled(ticks, scale, offsets, grid, labeled_grid, scale.end + 1)
    and (every later in 0..ticks.size {
      every earlier in 0..later { ticks[earlier].at < ticks[later].at }
    })
    and every tick in ticks { scale.places(offsets, tick) }
}

spec fn has_unlabeled(
  ticks: [Tick],
  scale: Scale,
  offsets: Offsets,
  grid: Grid,
  labeled_grid: Grid,
  end: Int,
) -> Bool {
  every at: Instant {
    (any tick in ticks { tick.at.micros() == at })
      == (at < end
        and scale.has_tick_at(offsets, grid, at)
        and not is_tick(offsets, labeled_grid, at))
  }
}

// Says whether each minor tick is at least the spacing from every other tick, labeled or minor.
pub spec fn ticks_keep_spacing(ticks: [Tick], row: [LabeledTick], spacing: F64) -> Bool {
  opaque
  every tick in ticks {
    (every each in row { are_spaced(tick, each.tick, spacing) })
      and every other in ticks { other.at == tick.at or are_spaced(tick, other, spacing) }
  }
}

// Says whether one of the ticks is at least the spacing further along than the other.
spec fn are_spaced(one: Tick, other: Tick, spacing: F64) -> Bool {
  one.position - other.position >= spacing or other.position - one.position >= spacing
}

// Says whether the grid's ticks in the span and the labeled ones, taken together, all keep the
// spacing.
pub spec fn grids_keep_spacing(
  scale: Scale,
  offsets: Offsets,
  grid: Grid,
  labeled_grid: Grid,
  spacing: F64,
) -> Bool {
  opaque
  grids_keep_spacing_before(scale, offsets, grid, labeled_grid, spacing, scale.end + 1)
}

spec fn grids_keep_spacing_before(
  scale: Scale,
  offsets: Offsets,
  grid: Grid,
  labeled_grid: Grid,
  spacing: F64,
  end: Int,
) -> Bool {
  every later: Instant {
    every earlier: Instant {
      if earlier < later < end
          and has_either(scale, offsets, grid, labeled_grid, earlier)
          and has_either(scale, offsets, grid, labeled_grid, later) {
        scale.position(later) - scale.position(earlier) >= spacing
      }
    }
  }
}

spec fn has_either(
  scale: Scale,
  offsets: Offsets,
  grid: Grid,
  labeled_grid: Grid,
  at: Instant,
) -> Bool {
  scale.has_tick_at(offsets, grid, at) or scale.has_tick_at(offsets, labeled_grid, at)
}
