// Proves that a row that was checked one label at a time fits as a whole.
part of tick_row

// A label that clears the last one in the row clears them all.
proof fn keeps_gap_from_row(row: [LabeledTick], next: LabeledTick, gap: F64) {
  require gap >= 0.0, are_apart(row, gap)
  require if row.last() is some(last) {
    not (last.label.right < last.label.left) and last.label.right + gap <= next.label.left
  }

  claim are_apart(row + [next], gap)

  if row.last() is some(last) {
    prove every each in row { each.label.right + gap <= next.label.left }
  }
}

proof fn row_ends_at_last_tick(
  row: [LabeledTick],
  scale: Scale,
  offsets: Offsets,
  grid: Grid,
  at: Instant,
) {
  require at <= scale.end, are_in_order(row), lists_every_tick(row, offsets, grid, scale.start, at)
  claim row.last()?.tick.at.micros() == last_tick_before(scale, offsets, grid, at)

  is_last_tick_before(scale, offsets, grid, row.last()?.tick.at.micros(), at)
}

proof fn whole_row_fits(
  row: [LabeledTick],
  scale: Scale,
  offsets: Offsets,
  style: Style,
  measure: fn(Str) -> F64,
) {
  require row.size > 0, are_in_order(row), are_apart(row, style.gap)
  require lists_every_tick(row, offsets, style.grid, scale.start, scale.end + 1)
  require has_labels(row, scale, offsets, style, measure)
  require every each in row { not (measure(each.label.text) > scale.length) }
  claim fits(scale, offsets, style, measure)

  prove scale.has_tick_at(offsets, style.grid, row[0].tick.at.micros())
}
