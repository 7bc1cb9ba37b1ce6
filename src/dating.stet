// Decides whether the bands tell a reader the day or year of any labeled tick.
part of bands

// Says whether a row may go with these bands. Only the first tick from a band's start need be
// tried, since if any is in the band then that one is.
pub fn Banding.decide_row_is_dated(self, bands: [Band], row: [LabeledTick]) -> Bool {
  proved require @are_bands(bands), are_in_order(row)
  proved require every each in row { each.tick.at.micros() <= @scale.end }
  claim result == @row_is_dated(bands, row)

  for band in bands {
    has_end = band.end.micros() == @scale.end
      and @period_at(band.start.micros()).has(@offsets.reading(@scale.end))
    if has_end and bands.size == 1 { return true }
    if band.label is none { continue }
    first = row.get(row.partition_point(each => each.tick.at < band.start)) else continue
    if first.tick.at < band.end or has_end { return true }
  }

  false
}
