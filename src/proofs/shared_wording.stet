// Proves that the whole days get the wording that was chosen for them.
part of bands

// Labeling the bands doesn't change which wordings suit them.
proof fn same_wordings_suit(
  blank: [Band],
  bands: [Band],
  offsets: Offsets,
  band_unit: BandUnit,
  locale: Locale,
  gap: F64,
  measure: fn(Str) -> F64,
) {
  require bands.size == blank.size
  require every i in 0..bands.size {
    identical(bands[i], Band { ..blank[i], label: bands[i].label })
  }

  claim every wording: Wording {
    suits_whole_bands(bands, wording, offsets, band_unit, locale, gap, measure)
      == suits_whole_bands(blank, wording, offsets, band_unit, locale, gap, measure)
  }

  prove every i in 0..bands.size {
    every wording: Wording {
      wording_fits(bands[i], wording, offsets, band_unit, locale, gap, measure)
        == wording_fits(blank[i], wording, offsets, band_unit, locale, gap, measure)
    }
  }

  prove every i in 0..bands.size {
    has_a_say(bands[i], offsets, band_unit, locale, gap, measure)
      == has_a_say(blank[i], offsets, band_unit, locale, gap, measure)
  }
}

proof fn is_shared(
  shared: Wording,
  bands: [Band],
  offsets: Offsets,
  band_unit: BandUnit,
  locale: Locale,
  gap: F64,
  measure: fn(Str) -> F64,
) {
  require every wording: Wording {
    if suits_whole_bands(bands, wording, offsets, band_unit, locale, gap, measure) {
      suits_whole_bands(bands, shared, offsets, band_unit, locale, gap, measure)
    }
  }

  require every band in bands {
    if wording_fits(band, shared, offsets, band_unit, locale, gap, measure) {
      band.label?.text == band_text(band_unit, shared, locale, offsets.reading(band.start.micros()))
    }
  }

  claim share_a_wording(bands, offsets, band_unit, locale, gap, measure)

  if suits_whole_bands(bands, shared, offsets, band_unit, locale, gap, measure) {
    prove whole_bands_use(bands, shared, offsets, band_unit, locale, gap, measure) by {
      unfold suits_whole_bands(bands, shared, offsets, band_unit, locale, gap, measure)
    }
  }
}
