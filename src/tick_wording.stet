// Chooses the text of a tick's label, which can depend on the ticks beside it.
part of tick_row

fn label_text(
  offsets: Offsets,
  style: Style,
  before: Instant?,
  at: Instant,
  after: Instant?,
) -> Text {
  claim is_marked(result, offsets, style, at)
  claim helps_with_noon(result, offsets, style, before, at, after)

  // A terse row spells out each tick that starts a new month, half day, hour, minute or second. It
  // spells out its first tick too, unless it's about to spell out the second, which would crowd it.
  // The reader then counts back from the second, which only works if the clock didn't jump in
  // between.
  is_spelled_out = if before is some(previous) {
    not continues(offsets, style, previous, at)
  } else if after is some(following) {
    continues(offsets, style, at, following) or not comes_next(offsets, style.grid, at, following)
  } else {
    true
  }

  wording: Wording = if style.wording == :terse and is_spelled_out { :short } else { style.wording }
  text = tick_text(style.kind, wording, style.locale, offsets.reading(at))

  // A time that's spelled out says its half of the day, with or without a mark.
  proof if needs_half(style) and wording != :terse {
    keeps_half(text, [], offsets, style, at)
    if style.grid is :clock(_)
        and repeats.mark(offsets, at, wording, style.locale.clock) returns mark {
      keeps_half(text, mark, offsets, style, at)
    }
  }

  match style.grid {
    :clock(_) => text + repeats.mark(offsets, at, wording, style.locale.clock)
    :dates(_) => text  // A day has only one tick.
  }
}

fn continues(offsets: Offsets, style: Style, one: Instant, other: Instant) -> Bool {
  leave_out_the_same(style.kind, style.locale.clock, offsets.reading(one), offsets.reading(other))
}

// Says whether the clock shows the very next period at the other instant.
fn comes_next(offsets: Offsets, grid: Grid, one: Instant, other: Instant) -> Bool {
  grid.period(offsets.reading(one)).end == grid.period(offsets.reading(other)).start
}
