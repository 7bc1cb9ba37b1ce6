// Whether the bands tell a reader the day or year of any labeled tick.
part of bands

// Says whether a row may go with these bands. Only the first tick from a band's start need be
// tried, since if any is in the band then that one is.
pub fn are_enough(
  bands: [Band],
  row: [LabeledTick],
  scale: Scale,
  offsets: Offsets,
  context: Context,
) -> Bool {
  proved require are_bands(bands, scale, offsets, context), tick_row.are_in_order(row)
  proved require every each in row { each.tick.at.micros() <= scale.end }
  claim result == dates_a_tick(bands, row, scale, offsets, context)

  for band in bands {
    period = grid_of(context).period(offsets.reading(band.start.micros()))
    has_end = band.end.micros() == scale.end and period.has(offsets.reading(scale.end))
    if has_end and bands.size == 1 { return true }
    if band.label is none { continue }
    first = row.get(row.partition_point(each => each.tick.at < band.start)) else continue
    if first.tick.at < band.end or has_end { return true }
  }

  false
}
