// What it means for a row on the 12-hour clock to say whether each tick is before noon.
part of tick_row

// A label has the text for its half of the day, or else it's in the same half as the tick before
// it. A first label that has no such text is at the very last boundary before one that does.
pub spec fn tell_noon(row: [LabeledTick], offsets: Offsets, style: Style) -> Bool {
  opaque
  not needs_half(style) or every i in 0..row.size { is_half_known(row, i, offsets, style) }
}

spec fn needs_half(style: Style) -> Bool {
  style.locale.clock is :twelve_hour(_) and is_time_of_day(style.kind)
}

spec fn is_half_known(row: [LabeledTick], i: Int, offsets: Offsets, style: Style) -> Bool {
  require 0 <= i < row.size

  at = row[i].tick.at.micros()
  if says_half(row[i].label.text, offsets, style, at) { return true }
  if i > 0 { return share_half(offsets, row[i - 1].tick.at.micros(), at) }
  row.size > 1
    and says_half(row[1].label.text, offsets, style, row[1].tick.at.micros())
    and are_adjacent(offsets, style.grid, at, row[1].tick.at.micros())
}

spec fn says_half(text: [u8], offsets: Offsets, style: Style, at: Instant) -> Bool {
  opaque
  :twelve_hour(halves) = style.locale.clock else return false
  is_morning = offsets.reading(at).floor_div(12 * hour).floor_mod(2) == 0
  half = if is_morning { halves.before_noon } else { halves.from_noon }
  if halves.is_before_time { text.starts_with(half) } else { text.contains(half) }
}

spec fn share_half(offsets: Offsets, one: Instant, other: Instant) -> Bool {
  offsets.reading(one).floor_div(12 * hour) == offsets.reading(other).floor_div(12 * hour)
}

spec fn are_adjacent(offsets: Offsets, grid: Grid, one: Instant, other: Instant) -> Bool {
  opaque
  grid.period(offsets.reading(one)).end == grid.period(offsets.reading(other)).start
}
