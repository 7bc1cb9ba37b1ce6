// What it means for labels to fit. This speaks of every instant in the span, and doesn't follow the
// walk that `label_ticks` makes.
part of labels

// Says whether the span has a tick, no label is wider than the axis, and every two keep the gap.
pub spec fn fits(scale: Scale, offsets: Offsets, style: Style, measure: fn(Str) -> F64) -> Bool {
  opaque
  (any at: Instant { scale.has_tick(offsets, style.grid, at) })
    and (every at: Instant {
      if scale.has_tick(offsets, style.grid, at) {
        not (measure(label_at(scale, offsets, style, at, measure).text) > scale.length)
      }
    })
    and every earlier: Instant {
      every later: Instant {
        if earlier < later
            and scale.has_tick(offsets, style.grid, earlier)
            and scale.has_tick(offsets, style.grid, later) {
          label_at(scale, offsets, style, earlier, measure).right + style.gap
            <= label_at(scale, offsets, style, later, measure).left
        }
      }
    }
}

// Returns the label for a tick, whose text can depend on the ticks beside it.
pub spec fn label_at(
  scale: Scale,
  offsets: Offsets,
  style: Style,
  at: Instant,
  measure: fn(Str) -> F64,
) -> Label {
  opaque
  before = tick_before(scale, offsets, style.grid, at)
  text = label_text(offsets, style, before, at, tick_after(scale, offsets, style.grid, at))
  half = measure(text) / 2.0
  Label { text, left: scale.position(at) - half, right: scale.position(at) + half }
}

// Says whether the row has the very labels that `fits` is about.
pub spec fn has_labels(
  row: [LabeledTick],
  scale: Scale,
  offsets: Offsets,
  style: Style,
  measure: fn(Str) -> F64,
) -> Bool {
  every each in row {
    identical(each.label, label_at(scale, offsets, style, each.tick.at.micros(), measure))
  }
}

// Returns the span's last tick before an instant.
spec fn tick_before(scale: Scale, offsets: Offsets, grid: Grid, at: Instant) -> Instant? {
  opaque

  decreases at - scale.start
  claim if result is some(tick) { tick < at and scale.has_tick(offsets, grid, tick) }
  claim every other: Instant {
    if (result else scale.start - 1) < other < at { not scale.has_tick(offsets, grid, other) }
  }

  if at <= scale.start { return none }
  if scale.has_tick(offsets, grid, at - 1) { return at - 1 }
  tick_before(scale, offsets, grid, at - 1)
}

// Returns the span's first tick after an instant.
spec fn tick_after(scale: Scale, offsets: Offsets, grid: Grid, at: Instant) -> Instant? {
  opaque

  decreases scale.end - at
  claim if result is some(tick) { at < tick and scale.has_tick(offsets, grid, tick) }
  claim every other: Instant {
    if at < other < (result else scale.end + 1) { not scale.has_tick(offsets, grid, other) }
  }

  if at >= scale.end { return none }
  if scale.has_tick(offsets, grid, at + 1) { return at + 1 }
  tick_after(scale, offsets, grid, at + 1)
}

proof fn last_is_before(
  row: [LabeledTick],
  scale: Scale,
  offsets: Offsets,
  grid: Grid,
  at: Instant,
) {
  require at <= scale.end, are_in_order(row), has_ticks(row, offsets, grid, scale.start, at)
  claim row.last()?.tick.at.micros() == tick_before(scale, offsets, grid, at)
}

proof fn next_is_after(scale: Scale, offsets: Offsets, grid: Grid, at: Instant, next: Instant?) {
  require scale.start <= at
  require if next is some(tick) { at < tick <= scale.end and is_tick(offsets, grid, tick) }
  require every other: Instant {
    if at < other < (next else scale.end + 1) { not is_tick(offsets, grid, other) }
  }

  claim next == tick_after(scale, offsets, grid, at)

  first = tick_after(scale, offsets, grid, at)
  if next is some(tick) {
    prove scale.has_tick(offsets, grid, tick)
    prove (first else scale.end + 1) <= tick
  }

  if first is some(tick) {
    prove at < tick <= scale.end and is_tick(offsets, grid, tick)
    prove (next else scale.end + 1) <= tick
  }
}

proof fn whole_row_fits(
  row: [LabeledTick],
  scale: Scale,
  offsets: Offsets,
  style: Style,
  measure: fn(Str) -> F64,
) {
  require row.size > 0, are_in_order(row), are_apart(row, style.gap)
  require has_ticks(row, offsets, style.grid, scale.start, scale.end + 1)
  require has_labels(row, scale, offsets, style, measure)
  require every each in row { not (measure(each.label.text) > scale.length) }
  claim fits(scale, offsets, style, measure)

  unfold fits(scale, offsets, style, measure)
  prove scale.has_tick(offsets, style.grid, row[0].tick.at.micros())
}
