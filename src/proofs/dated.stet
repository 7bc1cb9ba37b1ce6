// Proves that the bands that were laid out settle whether a unit's ticks can be dated.
part of bands

pub proof fn row_is_dated_as_grid_is(
  banding: Banding,
  bands: [Band],
  row: [LabeledTick],
  grid: Grid,
  measure: fn(Str) -> F64,
) {
  require banding.are_bands(bands), banding.are_blank_only_if_narrow(bands, measure)
  require lists_every_tick(row, banding.offsets, grid, banding.scale.start, banding.scale.end + 1)
  claim banding.grid_is_dated(grid, measure) == banding.row_is_dated(bands, row)

  // Each band that was laid out is one of the span's.
  prove every i in 0..bands.size {
    if bands[i].label is not none and banding.band_has_row_tick(bands[i], row) {
      banding.grid_is_dated_by(bands[i], grid, measure)
    }
  } by {
    starts_anew(banding, bands, i)
    same_ticks(banding, bands[i], row, grid)
    unfold banding.grid_is_dated_by(bands[i], grid, measure)
  }

  // Each of the span's bands was laid out.
  prove every band: Band {
    if banding.grid_is_dated_by(band, grid, measure) { banding.row_is_dated(bands, row) }
  } by {
    unfold banding.grid_is_dated_by(band, grid, measure)
    if banding.is_band(band) {
      is_listed(banding, band, bands)
      same_ticks(banding, band, row, grid)
      listed = bands[index_at(bands, band.start)]
      prove banding.can_be_named(listed, measure) == banding.can_be_named(band, measure)
      prove banding.band_has_row_tick(listed, row) == banding.band_has_row_tick(band, row)
    }
  }
}

proof fn same_ticks(banding: Banding, band: Band, row: [LabeledTick], grid: Grid) {
  require lists_every_tick(row, banding.offsets, grid, banding.scale.start, banding.scale.end + 1)
  claim banding.band_has_grid_tick(band, grid) == banding.band_has_row_tick(band, row)
}

spec fn index_at(bands: [Band], at: Moment) -> Int {
  bands.find_last_where(band => band.start <= at) else 0
}

// A band starts where the one before it ends, which is where the clock leaves that one's period.
proof fn starts_anew(banding: Banding, bands: [Band], i: Int) {
  require banding.are_bands(bands), 0 <= i < bands.size
  claim banding.is_band(bands[i])

  if i > 0 {
    start = bands[i].start.micros()
    same_period(banding, bands[i - 1].start.micros(), start - 1)
    same_period(banding, start, start - 1)
  }
}

// Two bands that overlap are the same one.
proof fn is_listed(banding: Banding, band: Band, bands: [Band]) {
  require banding.are_bands(bands), banding.is_band(band)

  spec i = index_at(bands, band.start)
  claim 0 <= i < bands.size and identical(bands[i], Band { ..band, label: bands[i].label })

  prove bands[i].start <= band.start < bands[i].end
  same_period(banding, bands[i].start.micros(), band.start.micros())

  // Neither can start inside the other, since the clock would have to leave the period there.
  prove bands[i].start == band.start

  // The same goes for the end.
  prove bands[i].end == band.end
}

proof fn same_period(banding: Banding, one: Instant, other: NearInstant) {
  claim if banding.share_a_period(one, other) {
    banding.period_around(other) == banding.period_around(one)
  }
}
