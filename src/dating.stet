// Whether the bands tell a reader the day or year of any labeled tick.
part of bands

// Says whether a labeled tick is in a band that has a label, or else the span is all in one day or
// year, so that there's no other to mistake it for.
pub spec fn dates_a_tick(
  bands: [Band],
  row: [LabeledTick],
  scale: Scale,
  offsets: Offsets,
  context: Context,
) -> Bool {
  stays_in_one(scale, offsets, context) or any band in bands {
    band.label is not none and any each in row { is_in(each.tick.at.micros(), band, offsets, context) }
  }
}

// Says whether the whole span, including its end, is in one day or year.
spec fn stays_in_one(scale: Scale, offsets: Offsets, context: Context) -> Bool {
  period = grid_of(context).period(offsets.reading(scale.start))
  every at: Instant {
    if scale.start <= at <= scale.end { period.has(offsets.reading(at)) }
  }
}

// Says whether an instant is on the band, and in its day or year. So a band's end is in it only if
// that's the span's end too, and the clock hasn't left that day or year.
spec fn is_in(at: Instant, band: Band, offsets: Offsets, context: Context) -> Bool {
  band.start.micros() <= at <= band.end.micros()
    and grid_of(context).period(offsets.reading(band.start.micros())).has(offsets.reading(at))
}
