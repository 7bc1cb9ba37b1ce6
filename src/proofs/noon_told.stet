// Proves that a row on the 12-hour clock says whether each tick is before noon.
part of tick_row

// Says whether a label does its part, given the ticks on each side of it.
spec fn helps_with_noon(
  text: [u8],
  offsets: Offsets,
  style: Style,
  before: Instant?,
  at: Instant,
  after: Instant?,
) -> Bool {
  opaque
  if not needs_half(style) or says_half(text, offsets, style, at) { return true }
  if before is some(previous) {
    return continues(offsets, style, previous, at) and share_half(offsets, previous, at)
  }

  after is some(following)
    and not continues(offsets, style, at, following)
    and are_adjacent(offsets, style.grid, at, following)
}

spec fn helps_in_span(each: LabeledTick, scale: Scale, offsets: Offsets, style: Style) -> Bool {
  opaque
  at = each.tick.at.micros()
  before = last_tick_before(scale, offsets, style.grid, at)
  after = first_tick_after(scale, offsets, style.grid, at)
  helps_with_noon(each.label.text, offsets, style, before, at, after)
}

proof fn row_tells_noon(row: [LabeledTick], scale: Scale, offsets: Offsets, style: Style) {
  require are_in_order(row), lists_every_tick(row, offsets, style.grid, scale.start, scale.end + 1)
  require every each in row { helps_in_span(each, scale, offsets, style) }
  claim tell_noon(row, offsets, style)

  if needs_half(style) {
    prove every i in 0..row.size { is_half_known(row, i, offsets, style) } by {
      helps_in_row(row, i, scale, offsets, style)
      if i == 0
          and row.size > 1
          and not says_half(row[0].label.text, offsets, style, row[0].tick.at.micros()) {
        // The second label can't lean on the first, since it starts something new.
        helps_in_row(row, 1, scale, offsets, style)
      }
    }
  }
}

// The ticks on each side of one in the span are the ones beside it in the row.
proof fn helps_in_row(row: [LabeledTick], i: Int, scale: Scale, offsets: Offsets, style: Style) {
  require 0 <= i < row.size, helps_in_span(row[i], scale, offsets, style)
  require are_in_order(row), lists_every_tick(row, offsets, style.grid, scale.start, scale.end + 1)

  spec at = row[i].tick.at.micros()
  spec before = row.get(i - 1)?.tick.at.micros()
  spec after = row.get(i + 1)?.tick.at.micros()
  claim helps_with_noon(row[i].label.text, offsets, style, before, at, after)

  is_last_tick_before(scale, offsets, style.grid, before, at)
  is_first_tick_after(scale, offsets, style.grid, at, after)
}

// A time that's spelled out still says its half of the day with a mark after it.
proof fn keeps_half(text: [u8], mark: [u8], offsets: Offsets, style: Style, at: Instant) {
  require needs_half(style), has_half(text, :short, style.locale.clock, offsets.reading(at))
  claim says_half(text + mark, offsets, style, at)
}
