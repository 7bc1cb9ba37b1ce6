// Defines the ticks on each side of an instant, for claims, by looking at every microsecond.
part of scale

// Returns the span's last tick before an instant.
pub spec fn last_tick_before(scale: Scale, offsets: Offsets, grid: Grid, at: Instant) -> Instant? {
  opaque

  decreases at - scale.start
  claim if result is some(tick) { tick < at and scale.has_tick_at(offsets, grid, tick) }
  claim every other: Instant {
    if (result else scale.start - 1) < other < at { not scale.has_tick_at(offsets, grid, other) }
  }

  if at <= scale.start { return none }
  if scale.has_tick_at(offsets, grid, at - 1) { return at - 1 }
  last_tick_before(scale, offsets, grid, at - 1)
}

// Returns the span's first tick after an instant.
pub spec fn first_tick_after(scale: Scale, offsets: Offsets, grid: Grid, at: Instant) -> Instant? {
  opaque

  decreases scale.end - at
  claim if result is some(tick) { at < tick and scale.has_tick_at(offsets, grid, tick) }
  claim every other: Instant {
    if at < other < (result else scale.end + 1) { not scale.has_tick_at(offsets, grid, other) }
  }

  if at >= scale.end { return none }
  if scale.has_tick_at(offsets, grid, at + 1) { return at + 1 }
  first_tick_after(scale, offsets, grid, at + 1)
}
