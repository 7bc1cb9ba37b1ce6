// Proves that the bands that were laid out settle whether a unit's ticks can be dated.
part of bands

pub proof fn row_is_dated_as_grid_is(
  bands: [Band],
  row: [LabeledTick],
  scale: Scale,
  offsets: Offsets,
  grid: Grid,
  band_unit: BandUnit,
  locale: Locale,
  gap: F64,
  measure: fn(Str) -> F64,
) {
  require are_bands(bands, scale, offsets, band_unit)
  require tick_row.lists_every_tick(row, offsets, grid, scale.start, scale.end + 1)
  require every band in bands {
    (band.label is not none) == can_be_named(band, offsets, band_unit, locale, gap, measure)
  }

  claim grid_is_dated(scale, offsets, grid, band_unit, locale, gap, measure)
    == row_is_dated(bands, row, scale, offsets, band_unit)

  // Each band that was laid out is one of the span's.
  prove every i in 0..bands.size {
    if bands[i].label is not none and band_has_row_tick(bands[i], row, offsets, band_unit) {
      grid_is_dated_by(bands[i], scale, offsets, grid, band_unit, locale, gap, measure)
    }
  } by {
    starts_anew(bands, i, scale, offsets, band_unit)
    same_ticks(bands[i], row, scale, offsets, grid, band_unit)
    unfold grid_is_dated_by(bands[i], scale, offsets, grid, band_unit, locale, gap, measure)
  }

  // Each of the span's bands was laid out.
  prove every band: Band {
    if grid_is_dated_by(band, scale, offsets, grid, band_unit, locale, gap, measure) {
      row_is_dated(bands, row, scale, offsets, band_unit)
    }
  } by {
    unfold grid_is_dated_by(band, scale, offsets, grid, band_unit, locale, gap, measure)
    if is_band(band, scale, offsets, band_unit) {
      is_listed(band, bands, scale, offsets, band_unit)
      same_ticks(band, row, scale, offsets, grid, band_unit)
      listed = bands[index_at(bands, band.start)]
      prove can_be_named(listed, offsets, band_unit, locale, gap, measure)
        == can_be_named(band, offsets, band_unit, locale, gap, measure)
      prove band_has_row_tick(listed, row, offsets, band_unit)
        == band_has_row_tick(band, row, offsets, band_unit)
    }
  }
}

proof fn same_ticks(
  band: Band,
  row: [LabeledTick],
  scale: Scale,
  offsets: Offsets,
  grid: Grid,
  band_unit: BandUnit,
) {
  require tick_row.lists_every_tick(row, offsets, grid, scale.start, scale.end + 1)
  claim band_has_grid_tick(band, scale, offsets, grid, band_unit)
    == band_has_row_tick(band, row, offsets, band_unit)
}

spec fn index_at(bands: [Band], at: Moment) -> Int {
  bands.find_last_where(band => band.start <= at) else 0
}

// A band starts where the one before it ends, which is where the clock leaves that one's period.
proof fn starts_anew(bands: [Band], i: Int, scale: Scale, offsets: Offsets, band_unit: BandUnit) {
  require are_bands(bands, scale, offsets, band_unit), 0 <= i < bands.size
  claim is_band(bands[i], scale, offsets, band_unit)

  if i > 0 {
    start = bands[i].start.micros()
    grid = band_unit.grid
    same_period(grid, offsets.reading(bands[i - 1].start.micros()), offsets.reading(start - 1))
    same_period(grid, offsets.reading(start), offsets.reading(start - 1))
  }
}

// Two bands that overlap are the same one.
proof fn is_listed(band: Band, bands: [Band], scale: Scale, offsets: Offsets, band_unit: BandUnit) {
  require are_bands(bands, scale, offsets, band_unit), is_band(band, scale, offsets, band_unit)

  spec i = index_at(bands, band.start)
  claim 0 <= i < bands.size and identical(bands[i], Band { ..band, label: bands[i].label })

  prove bands[i].start <= band.start < bands[i].end
  same_period(
    band_unit.grid,
    offsets.reading(bands[i].start.micros()),
    offsets.reading(band.start.micros()),
  )

  // Neither can start inside the other, since the clock would have to leave the period there.
  prove bands[i].start == band.start

  // The same goes for the end.
  prove bands[i].end == band.end
}

proof fn same_period(grid: Grid, one: Reading, other: Reading) {
  claim if grid.period(one).has(other) { grid.period(other) == grid.period(one) }
}
