// What it means for the bands and their labels to be in the right places.
part of bands

// Says whether these are the span's bands, in order and in their places.
pub spec fn Banding.are_bands(self, bands: [Band]) -> Bool {
  cover(bands, @scale.start, @scale.end)
    and every band in bands { @is_in_one(band) and @is_placed(band) }
}

// Says whether the bands follow each other with no gap, from the start of the span to `end`.
spec fn cover(bands: [Band], start: Int, end: Int) -> Bool {
  if bands.size == 0 { return start == end }
  bands[0].start.micros() == start
    and bands[bands.size - 1].end.micros() == end
    and every i in 1..bands.size { bands[i - 1].end == bands[i].start }
}

// Says whether the clock stays in one day or year for the whole band.
spec fn Banding.is_in_one(self, band: Band) -> Bool {
  band.start < band.end and every at: Instant {
    if band.start.micros() <= at < band.end.micros() { @share_a_period(band.start.micros(), at) }
  }
}

// Says whether the band lasts as long as the clock stays in its day or year, and its edges are at
// its own instants.
spec fn Banding.is_placed(self, band: Band) -> Bool {
  start = band.start.micros()
  end = band.end.micros()
  @scale.start <= start < end <= @scale.end
    and (end == @scale.end or not @share_a_period(start, end))
    and identical(band.left, @scale.position(start))
    and identical(band.right, @scale.position(end))
}

// Says whether the clock is in the same day or year at both instants.
spec fn Banding.share_a_period(self, one: Instant, other: NearInstant) -> Bool {
  @period_around(one).has(@offsets.reading(other))
}

// This is kept apart from the code's `period_at`, so that one slip can't change both.
spec fn Banding.period_around(self, at: NearInstant) -> Period {
  @unit.grid.period(@offsets.reading(at))
}

// Says whether the band's label, if it has one, is in the middle, at its measured width.
pub spec fn centers_label(band: Band, measure: fn(Str) -> F64) -> Bool {
  if band.label is some(label) {
    is_centered(label, (band.left + band.right) / 2.0, measure)
  } else {
    true
  }
}

// Says whether the band's label, if it has one, keeps half the gap from each of its edges.
pub spec fn holds_label(band: Band, gap: F64) -> Bool {
  if band.label is some(label) {
    band.left + gap / 2.0 <= label.left and label.right + gap / 2.0 <= band.right
  } else {
    true
  }
}

// Says whether the band's label, if it has one, passes neither end of the axis.
pub spec fn is_label_inside(band: Band, length: F64) -> Bool {
  opaque
  if band.label is some(label) { 0.0 <= label.left and label.right <= length } else { true }
}

// Says whether no band's label reaches past the start of a later one's.
pub spec fn labels_are_apart(bands: [Band]) -> Bool {
  every later in 0..bands.size {
    every earlier in 0..later {
      if bands[earlier].label is some(one) and bands[later].label is some(other) {
        one.right <= other.left
      }
    }
  }
}
