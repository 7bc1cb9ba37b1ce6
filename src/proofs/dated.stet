// Proves that the bands that were laid out settle whether a unit's ticks can be dated.
part of bands

pub proof fn bands_decide(
  bands: [Band],
  row: [LabeledTick],
  scale: Scale,
  offsets: Offsets,
  grid: Grid,
  context: Context,
  locale: Locale,
  gap: F64,
  measure: fn(Str) -> F64,
) {
  require are_bands(bands, scale, offsets, context)
  require tick_row.has_ticks(row, offsets, grid, scale.start, scale.end + 1)
  require every band in bands {
    (band.label is not none) == can_be_named(band, offsets, context, locale, gap, measure)
  }

  claim can_date(scale, offsets, grid, context, locale, gap, measure)
    == dates_a_tick(bands, row, scale, offsets, context)

  // Each band that was laid out is one of the span's.
  prove every i in 0..bands.size {
    if bands[i].label is not none and holds_tick(bands[i], row, offsets, context) {
      would_date(bands[i], scale, offsets, grid, context, locale, gap, measure)
    }
  } by {
    starts_anew(bands, i, scale, offsets, context)
    same_ticks(bands[i], row, scale, offsets, grid, context)
    unfold would_date(bands[i], scale, offsets, grid, context, locale, gap, measure)
  }

  // Each of the span's bands was laid out.
  prove every band: Band {
    if would_date(band, scale, offsets, grid, context, locale, gap, measure) {
      dates_a_tick(bands, row, scale, offsets, context)
    }
  } by {
    unfold would_date(band, scale, offsets, grid, context, locale, gap, measure)
    if is_band(band, scale, offsets, context) {
      is_listed(band, bands, scale, offsets, context)
      same_ticks(band, row, scale, offsets, grid, context)
      listed = bands[index_at(bands, band.start)]
      prove can_be_named(listed, offsets, context, locale, gap, measure)
        == can_be_named(band, offsets, context, locale, gap, measure)
      prove holds_tick(listed, row, offsets, context) == holds_tick(band, row, offsets, context)
    }
  }
}

proof fn same_ticks(
  band: Band,
  row: [LabeledTick],
  scale: Scale,
  offsets: Offsets,
  grid: Grid,
  context: Context,
) {
  require tick_row.has_ticks(row, offsets, grid, scale.start, scale.end + 1)
  claim has_tick(band, scale, offsets, grid, context) == holds_tick(band, row, offsets, context)
}

spec fn index_at(bands: [Band], at: Moment) -> Int {
  bands.find_last_where(band => band.start <= at) else 0
}

// A band starts where the one before it ends, which is where the clock leaves that one's period.
proof fn starts_anew(bands: [Band], i: Int, scale: Scale, offsets: Offsets, context: Context) {
  require are_bands(bands, scale, offsets, context), 0 <= i < bands.size
  claim is_band(bands[i], scale, offsets, context)

  if i > 0 {
    start = bands[i].start.micros()
    grid = grid_of(context)
    same_period(grid, offsets.reading(bands[i - 1].start.micros()), offsets.reading(start - 1))
    same_period(grid, offsets.reading(start), offsets.reading(start - 1))
  }
}

// Two bands that overlap are the same one.
proof fn is_listed(band: Band, bands: [Band], scale: Scale, offsets: Offsets, context: Context) {
  require are_bands(bands, scale, offsets, context), is_band(band, scale, offsets, context)

  spec i = index_at(bands, band.start)
  claim 0 <= i < bands.size and identical(bands[i], Band { ..band, label: bands[i].label })

  prove bands[i].start <= band.start < bands[i].end
  same_period(
    grid_of(context),
    offsets.reading(bands[i].start.micros()),
    offsets.reading(band.start.micros()),
  )

  // Neither can start inside the other, since the clock would have to leave the period there.
  prove bands[i].start == band.start

  // The same goes for the end.
  prove bands[i].end == band.end
}

proof fn same_period(grid: Grid, one: Reading, other: Reading) {
  claim if grid.period(one).has(other) { grid.period(other) == grid.period(one) }
}
