// Proves that ticks that keep the spacing from their neighbors keep it from every other tick.
part of minor

// A tick that's far enough from the one before it is far enough from all that are earlier.
proof fn clears_all(scale: Scale, before: Instant, at: Instant, spacing: F64) {
  require scale.is_valid(), scale.start <= before <= at <= scale.end
  require scale.position(at) - scale.position(before) >= spacing
  claim every earlier: Instant {
    if scale.start <= earlier <= before { scale.position(at) - scale.position(earlier) >= spacing }
  } by {
    later_is_further(scale, earlier, before)
    further_is_wider(scale.position(earlier), scale.position(before), scale.position(at))
  }
}

proof fn further_is_wider(earlier: F64, before: F64, at: F64) {
  require 0.0 <= earlier <= before < F64.infinity(), 0.0 <= at < F64.infinity()
  claim at - earlier >= at - before
}

proof fn room_is_kept(
  ticks: [Tick],
  row: [LabeledTick],
  scale: Scale,
  offsets: Offsets,
  grid: Grid,
  labeled: Grid,
  spacing: F64,
) {
  require are_minor(ticks, scale, offsets, grid, labeled)
  require has_room(scale, offsets, grid, labeled, spacing)
  require is_row(row, scale, offsets, labeled)
  claim keep_spacing(ticks, row, spacing)

  prove every tick in ticks {
    scale.has_tick(offsets, grid, tick.at.micros())
      and not is_tick(offsets, labeled, tick.at.micros())
  }

  prove every each in row { scale.has_tick(offsets, labeled, each.tick.at.micros()) }
  prove has_room_before(scale, offsets, grid, labeled, spacing, scale.end + 1)
}
