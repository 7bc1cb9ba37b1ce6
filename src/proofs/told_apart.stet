// Proves that a row's labels differ wherever the clock shows the same.
part of tick_row

// Says whether the text of a time of day ends in that instant's mark.
spec fn is_marked(text: [u8], offsets: Offsets, style: Style, at: Instant) -> Bool {
  opaque
  style.grid is :dates(_)
    or is_worded(text, offsets, style, style.wording, at)
    or (style.wording == :terse and is_worded(text, offsets, style, :short, at))
}

spec fn is_worded(
  text: [u8],
  offsets: Offsets,
  style: Style,
  wording: Wording,
  at: Instant,
) -> Bool {
  repeats.mark(offsets, at, wording, style.locale.clock) returns _
    and text
      == tick_text(style.kind, wording, style.locale, offsets.reading(at))
        + repeats.mark(offsets, at, wording, style.locale.clock)
}

proof fn row_is_told_apart(row: [LabeledTick], offsets: Offsets, style: Style) {
  require are_in_order(row)
  require every each in row { is_tick(offsets, style.grid, each.tick.at.micros()) }
  require every each in row {
    is_marked(each.label.text, offsets, style, each.tick.at.micros())
  }

  claim are_told_apart(row, offsets)

  prove every later in 0..row.size {
    every earlier in 0..later {
      offsets.reading(row[earlier].tick.at.micros()) != offsets.reading(row[later].tick.at.micros())
        or row[earlier].label.text != row[later].label.text
    }
  } by {
    showings_differ(
      offsets,
      style,
      row[earlier].tick.at.micros(),
      row[earlier].label.text,
      row[later].tick.at.micros(),
      row[later].label.text,
    )
  }
}

// A time of day is told apart by its mark, and a day never has a second tick.
proof fn showings_differ(
  offsets: Offsets,
  style: Style,
  one: Instant,
  one_text: [u8],
  other: Instant,
  other_text: [u8],
) {
  require one < other, is_tick(offsets, style.grid, other)
  require is_marked(one_text, offsets, style, one), is_marked(other_text, offsets, style, other)
  claim offsets.reading(one) != offsets.reading(other) or one_text != other_text

  reading = offsets.reading(one)
  if style.grid is :clock(_) and reading == offsets.reading(other) {
    one_wording: Wording = if is_worded(one_text, offsets, style, style.wording, one) {
      style.wording
    } else {
      :short
    }

    other_wording: Wording = if is_worded(other_text, offsets, style, style.wording, other) {
      style.wording
    } else {
      :short
    }

    repeats.marks_differ(
      offsets,
      style.locale.clock,
      one,
      one_wording,
      tick_text(style.kind, one_wording, style.locale, reading),
      other,
      other_wording,
      tick_text(style.kind, other_wording, style.locale, reading),
    )
  }
}
