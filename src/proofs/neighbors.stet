// Proves that a tick with no other between it and an instant is that instant's neighbor.
part of scale

pub proof fn is_last_tick_before(
  scale: Scale,
  offsets: Offsets,
  grid: Grid,
  previous: Instant?,
  at: Instant,
) {
  require at <= scale.end
  require if previous is some(tick) { tick < at and scale.has_tick_at(offsets, grid, tick) }
  require every other: Instant {
    if (previous else scale.start - 1) < other < at { not is_tick(offsets, grid, other) }
  }

  claim previous == last_tick_before(scale, offsets, grid, at)

  last = last_tick_before(scale, offsets, grid, at)
  if previous is some(tick) { prove (last else scale.start - 1) >= tick }
  if last is some(tick) {
    prove scale.start <= tick < at and is_tick(offsets, grid, tick)
    prove (previous else scale.start - 1) >= tick
  }
}

pub proof fn is_first_tick_after(
  scale: Scale,
  offsets: Offsets,
  grid: Grid,
  at: Instant,
  next: Instant?,
) {
  require scale.start <= at
  require if next is some(tick) { at < tick <= scale.end and is_tick(offsets, grid, tick) }
  require every other: Instant {
    if at < other < (next else scale.end + 1) { not is_tick(offsets, grid, other) }
  }

  claim next == first_tick_after(scale, offsets, grid, at)

  first = first_tick_after(scale, offsets, grid, at)
  if next is some(tick) {
    prove scale.has_tick_at(offsets, grid, tick)
    prove (first else scale.end + 1) <= tick
  }

  if first is some(tick) {
    prove at < tick <= scale.end and is_tick(offsets, grid, tick)
    prove (next else scale.end + 1) <= tick
  }
}
