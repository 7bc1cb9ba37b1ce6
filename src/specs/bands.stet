// What it means for the bands and their labels to be in the right places.
part of bands

// Says whether the bands follow each other with no gap, from the start of the span to `end`.
pub spec fn cover(bands: [Band], start: Int, end: Int) -> Bool {
  if bands.size == 0 { return start == end }
  bands[0].start.micros() == start
    and bands[bands.size - 1].end.micros() == end
    and every i in 1..bands.size { bands[i - 1].end == bands[i].start }
}

// Says whether the clock stays in one day or year for the whole band.
pub spec fn is_in_one(band: Band, offsets: Offsets, band_unit: BandUnit) -> Bool {
  period = band_unit.grid.period(offsets.reading(band.start.micros()))
  band.start < band.end and every at: Instant {
    if band.start.micros() <= at < band.end.micros() { period.has(offsets.reading(at)) }
  }
}

// Says whether the band lasts as long as the clock stays in its day or year, and its edges are at
// its own instants.
pub spec fn is_placed(band: Band, scale: Scale, offsets: Offsets, band_unit: BandUnit) -> Bool {
  start = band.start.micros()
  end = band.end.micros()
  scale.start <= start < end <= scale.end
    and (end == scale.end
      or not band_unit.grid.period(offsets.reading(start)).has(offsets.reading(end)))
    and identical(band.left, scale.position(start))
    and identical(band.right, scale.position(end))
}

// Says whether the band's label, if it has one, names the band's own day or year.
pub spec fn is_named(band: Band, offsets: Offsets, band_unit: BandUnit, locale: Locale) -> Bool {
  band.label is none or any wording: Wording {
    band.label?.text == band_text(band_unit, wording, locale, offsets.reading(band.start.micros()))
  }
}

// Says whether the band's label, if it has one, is in the middle, at its measured width.
pub spec fn centers_label(band: Band, measure: fn(Str) -> F64) -> Bool {
  if band.label is some(label) {
    is_centered(label, (band.left + band.right) / 2.0, measure)
  } else {
    true
  }
}

// Says whether the band's label, if it has one, keeps half the gap from each of its edges.
pub spec fn holds_label(band: Band, gap: F64) -> Bool {
  if band.label is some(label) {
    band.left + gap / 2.0 <= label.left and label.right + gap / 2.0 <= band.right
  } else {
    true
  }
}

// Says whether the band's label, if it has one, passes neither end of the axis.
pub spec fn is_label_inside(band: Band, length: F64) -> Bool {
  opaque
  if band.label is some(label) { 0.0 <= label.left and label.right <= length } else { true }
}

// Says whether no band's label reaches past the start of a later one's.
pub spec fn labels_are_apart(bands: [Band]) -> Bool {
  every later in 0..bands.size {
    every earlier in 0..later {
      if bands[earlier].label is some(one) and bands[later].label is some(other) {
        one.right <= other.left
      }
    }
  }
}
