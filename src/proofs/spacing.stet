// Proves that ticks that keep the spacing from their neighbors keep it from every other tick.
part of minor

// A tick that's far enough from the one before it is far enough from all that are earlier.
proof fn clears_all(scale: Scale, before: Instant, at: Instant, spacing: F64) {
  require scale.is_valid(), scale.start <= before <= at <= scale.end
  require scale.position(at) - scale.position(before) >= spacing
  claim every earlier: Instant {
    if scale.start <= earlier <= before { scale.position(at) - scale.position(earlier) >= spacing }
  } by {
    later_is_further(scale, earlier, before)
    further_is_wider(scale.position(earlier), scale.position(before), scale.position(at))
  }
}

proof fn further_is_wider(earlier: F64, before: F64, at: F64) {
  require 0.0 <= earlier <= before < F64.infinity(), 0.0 <= at < F64.infinity()
  claim at - earlier >= at - before
}

proof fn spacing_is_kept(
  ticks: [Tick],
  row: [LabeledTick],
  scale: Scale,
  offsets: Offsets,
  grid: Grid,
  labeled_grid: Grid,
  spacing: F64,
) {
  require are_minor(ticks, scale, offsets, grid, labeled_grid)
  require grids_keep_spacing(scale, offsets, grid, labeled_grid, spacing)
  require is_row(row, scale, offsets, labeled_grid)
  claim ticks_keep_spacing(ticks, row, spacing)

  prove every tick in ticks {
    scale.has_tick_at(offsets, grid, tick.at.micros())
      and not is_tick(offsets, labeled_grid, tick.at.micros())
  }

  prove every each in row {
    scale.has_tick_at(offsets, labeled_grid, each.tick.at.micros())
  }

  prove grids_keep_spacing_before(scale, offsets, grid, labeled_grid, spacing, scale.end + 1)
}
