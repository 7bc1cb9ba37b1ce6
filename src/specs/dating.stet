// What it means for the bands to tell a reader the day or year of a labeled tick.
part of bands

// Says whether a labeled tick is in a band that has a label, or else the span is all in one day or
// year, so that there's no other to mistake it for.
pub spec fn dates_a_tick(
  bands: [Band],
  row: [LabeledTick],
  scale: Scale,
  offsets: Offsets,
  context: Context,
) -> Bool {
  stays_in_one(scale, offsets, context) or any band in bands {
    band.label is not none and holds_tick(band, row, offsets, context)
  }
}

spec fn holds_tick(band: Band, row: [LabeledTick], offsets: Offsets, context: Context) -> Bool {
  any each in row { is_in(each.tick.at.micros(), band, offsets, context) }
}

// Says the same of a grid's ticks. This speaks of every band that the span has, so it applies to a
// unit that wasn't chosen too.
pub spec fn can_date(
  scale: Scale,
  offsets: Offsets,
  grid: Grid,
  context: Context,
  locale: Locale,
  gap: F64,
  measure: fn(Str) -> F64,
) -> Bool {
  opaque
  stays_in_one(scale, offsets, context) or any band: Band {
    would_date(band, scale, offsets, grid, context, locale, gap, measure)
  }
}

spec fn would_date(
  band: Band,
  scale: Scale,
  offsets: Offsets,
  grid: Grid,
  context: Context,
  locale: Locale,
  gap: F64,
  measure: fn(Str) -> F64,
) -> Bool {
  opaque
  is_band(band, scale, offsets, context)
    and can_be_named(band, offsets, context, locale, gap, measure)
    and has_tick(band, scale, offsets, grid, context)
}

spec fn has_tick(band: Band, scale: Scale, offsets: Offsets, grid: Grid, context: Context) -> Bool {
  opaque
  any at: Instant {
    scale.has_tick(offsets, grid, at) and is_in(at, band, offsets, context)
  }
}

// Says whether the whole span, including its end, is in one day or year.
spec fn stays_in_one(scale: Scale, offsets: Offsets, context: Context) -> Bool {
  period = grid_of(context).period(offsets.reading(scale.start))
  every at: Instant {
    if scale.start <= at <= scale.end { period.has(offsets.reading(at)) }
  }
}

// Says whether an instant is on the band, and in its day or year. So a band's end is in it only if
// that's the span's end too, and the clock hasn't left that day or year.
spec fn is_in(at: Instant, band: Band, offsets: Offsets, context: Context) -> Bool {
  band.start.micros() <= at <= band.end.micros()
    and grid_of(context).period(offsets.reading(band.start.micros())).has(offsets.reading(at))
}

// Says whether the band is in one day or year, and would leave that or the span if it were longer.
spec fn is_band(band: Band, scale: Scale, offsets: Offsets, context: Context) -> Bool {
  opaque
  start = band.start.micros()
  is_in_one(band, offsets, context)
    and is_placed(band, scale, offsets, context)
    and (start == scale.start
      or not grid_of(context).period(offsets.reading(start)).has(offsets.reading(start - 1)))
}

spec fn are_bands(bands: [Band], scale: Scale, offsets: Offsets, context: Context) -> Bool {
  cover(bands, scale.start, scale.end) and every band in bands {
    is_in_one(band, offsets, context) and is_placed(band, scale, offsets, context)
  }
}
