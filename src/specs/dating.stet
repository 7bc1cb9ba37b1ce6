// The rule about dates: the bands have to tell a reader the day or year of some labeled tick.
// `row_is_dated` says that of a row that was laid out, and `grid_is_dated` of any grid's ticks.
part of bands

// Says whether a labeled tick is in a band that has a label, or else the span is all in one day or
// year, so that there's no other to mistake it for.
pub spec fn Banding.row_is_dated(self, bands: [Band], row: [LabeledTick]) -> Bool {
  @stays_in_one() or any band in bands { band.label is not none and @band_has_row_tick(band, row) }
}

spec fn Banding.band_has_row_tick(self, band: Band, row: [LabeledTick]) -> Bool {
  any each in row { @is_in(each.tick.at.micros(), band) }
}

// Says the same of a grid's ticks. This speaks of every band that the span has, so it applies to a
// unit that wasn't chosen too.
pub spec fn Banding.grid_is_dated(self, grid: Grid, measure: fn(Str) -> F64) -> Bool {
  opaque
  @stays_in_one() or any band: Band { @grid_is_dated_by(band, grid, measure) }
}

// Says whether this is one of the span's bands, with room for a label and one of the grid's ticks.
spec fn Banding.grid_is_dated_by(self, band: Band, grid: Grid, measure: fn(Str) -> F64) -> Bool {
  opaque
  @is_band(band) and @can_be_named(band, measure) and @band_has_grid_tick(band, grid)
}

spec fn Banding.band_has_grid_tick(self, band: Band, grid: Grid) -> Bool {
  opaque
  any at: Instant { @scale.has_tick_at(@offsets, grid, at) and @is_in(at, band) }
}

// Says whether the whole span, including its end, is in one day or year.
spec fn Banding.stays_in_one(self) -> Bool {
  every at: Instant {
    if @scale.start <= at <= @scale.end { @share_a_period(@scale.start, at) }
  }
}

// Says whether an instant is on the band, and in its day or year. So a band's end is in it only if
// that's the span's end too, and the clock hasn't left that day or year.
spec fn Banding.is_in(self, at: Instant, band: Band) -> Bool {
  band.start.micros() <= at <= band.end.micros() and @share_a_period(band.start.micros(), at)
}

// Says whether the band is in one day or year, and would leave that or the span if it were longer.
spec fn Banding.is_band(self, band: Band) -> Bool {
  opaque
  start = band.start.micros()
  @is_in_one(band)
    and @is_placed(band)
    and (start == @scale.start or not @share_a_period(start, start - 1))
}
