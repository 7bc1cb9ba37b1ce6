// Proves that the bands' labels don't overlap, and are inside the axis.
part of bands

// Each label is inside its band, and the bands are in order.
proof fn band_labels_stay_apart(banding: Banding, bands: [Band]) {
  spec scale = banding.scale
  spec gap = banding.gap

  require scale.is_valid(), gap >= 0.0, banding.are_bands(bands)
  require every band in bands { holds_label(band, gap) }

  claim labels_are_apart(bands)
  claim every band in bands { is_label_inside(band, scale.length) } by {
    stays_inside(band, scale.length, gap)
  }

  prove every later in 0..bands.size {
    every earlier in 0..later {
      if bands[earlier].label is some(one) and bands[later].label is some(other) {
        one.right <= other.left
      }
    }
  } by {
    later_is_further(scale, bands[earlier].end.micros(), bands[later].start.micros())
    two_stay_apart(bands[earlier], bands[later], gap)
  }
}

proof fn stays_inside(band: Band, length: F64, gap: F64) {
  require gap >= 0.0, 0.0 <= band.left, band.right <= length, holds_label(band, gap)
  claim is_label_inside(band, length)
}

proof fn two_stay_apart(earlier: Band, later: Band, gap: F64) {
  require gap >= 0.0,
    earlier.right <= later.left,
    holds_label(earlier, gap),
    holds_label(later, gap)
  claim if earlier.label is some(one) and later.label is some(other) { one.right <= other.left }
}
