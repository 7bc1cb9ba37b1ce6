// The rule about dates: the bands have to tell a reader the day or year of some labeled tick.
// `row_is_dated` says that of a row that was laid out, and `grid_is_dated` of any grid's ticks.
part of bands

// Says whether a labeled tick is in a band that has a label, or else the span is all in one day or
// year, so that there's no other to mistake it for.
pub spec fn row_is_dated(
  bands: [Band],
  row: [LabeledTick],
  scale: Scale,
  offsets: Offsets,
  band_unit: BandUnit,
) -> Bool {
  stays_in_one(scale, offsets, band_unit) or any band in bands {
    band.label is not none and band_has_row_tick(band, row, offsets, band_unit)
  }
}

spec fn band_has_row_tick(
  band: Band,
  row: [LabeledTick],
  offsets: Offsets,
  band_unit: BandUnit,
) -> Bool {
  any each in row { is_in(each.tick.at.micros(), band, offsets, band_unit) }
}

// Says the same of a grid's ticks. This speaks of every band that the span has, so it applies to a
// unit that wasn't chosen too.
pub spec fn grid_is_dated(
  scale: Scale,
  offsets: Offsets,
  grid: Grid,
  band_unit: BandUnit,
  locale: Locale,
  gap: F64,
  measure: fn(Str) -> F64,
) -> Bool {
  opaque
  stays_in_one(scale, offsets, band_unit) or any band: Band {
    grid_is_dated_by(band, scale, offsets, grid, band_unit, locale, gap, measure)
  }
}

// Says whether this is one of the span's bands, with room for a label and one of the grid's ticks.
spec fn grid_is_dated_by(
  band: Band,
  scale: Scale,
  offsets: Offsets,
  grid: Grid,
  band_unit: BandUnit,
  locale: Locale,
  gap: F64,
  measure: fn(Str) -> F64,
) -> Bool {
  opaque
  is_band(band, scale, offsets, band_unit)
    and can_be_named(band, offsets, band_unit, locale, gap, measure)
    and band_has_grid_tick(band, scale, offsets, grid, band_unit)
}

spec fn band_has_grid_tick(
  band: Band,
  scale: Scale,
  offsets: Offsets,
  grid: Grid,
  band_unit: BandUnit,
) -> Bool {
  opaque
  any at: Instant {
    scale.has_tick_at(offsets, grid, at) and is_in(at, band, offsets, band_unit)
  }
}

// Says whether the whole span, including its end, is in one day or year.
spec fn stays_in_one(scale: Scale, offsets: Offsets, band_unit: BandUnit) -> Bool {
  period = band_unit.grid.period(offsets.reading(scale.start))
  every at: Instant {
    if scale.start <= at <= scale.end { period.has(offsets.reading(at)) }
  }
}

// Says whether an instant is on the band, and in its day or year. So a band's end is in it only if
// that's the span's end too, and the clock hasn't left that day or year.
spec fn is_in(at: Instant, band: Band, offsets: Offsets, band_unit: BandUnit) -> Bool {
  band.start.micros() <= at <= band.end.micros()
    and band_unit.grid.period(offsets.reading(band.start.micros())).has(offsets.reading(at))
}

// Says whether the band is in one day or year, and would leave that or the span if it were longer.
spec fn is_band(band: Band, scale: Scale, offsets: Offsets, band_unit: BandUnit) -> Bool {
  opaque
  start = band.start.micros()
  is_in_one(band, offsets, band_unit)
    and is_placed(band, scale, offsets, band_unit)
    and (start == scale.start
      or not band_unit.grid.period(offsets.reading(start)).has(offsets.reading(start - 1)))
}

spec fn are_bands(bands: [Band], scale: Scale, offsets: Offsets, band_unit: BandUnit) -> Bool {
  cover(bands, scale.start, scale.end) and every band in bands {
    is_in_one(band, offsets, band_unit) and is_placed(band, scale, offsets, band_unit)
  }
}
