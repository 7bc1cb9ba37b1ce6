// Proves that the whole days get the wording that was chosen for them.
part of bands

// Labeling the bands doesn't change which wordings suit them.
proof fn same_wordings_suit(
  blank: [Band],
  bands: [Band],
  offsets: Offsets,
  context: Context,
  locale: Locale,
  gap: F64,
  measure: fn(Str) -> F64,
) {
  require bands.size == blank.size
  require every i in 0..bands.size {
    identical(bands[i], Band { ..blank[i], label: bands[i].label })
  }

  claim every wording: Wording {
    suits_whole_bands(bands, wording, offsets, context, locale, gap, measure)
      == suits_whole_bands(blank, wording, offsets, context, locale, gap, measure)
  }

  prove every i in 0..bands.size {
    every wording: Wording {
      has_room(bands[i], wording, offsets, context, locale, gap, measure)
        == has_room(blank[i], wording, offsets, context, locale, gap, measure)
    }
  }

  prove every i in 0..bands.size {
    has_a_say(bands[i], offsets, context, locale, gap, measure)
      == has_a_say(blank[i], offsets, context, locale, gap, measure)
  }
}

proof fn is_shared(
  shared: Wording,
  bands: [Band],
  offsets: Offsets,
  context: Context,
  locale: Locale,
  gap: F64,
  measure: fn(Str) -> F64,
) {
  require every wording: Wording {
    if suits_whole_bands(bands, wording, offsets, context, locale, gap, measure) {
      suits_whole_bands(bands, shared, offsets, context, locale, gap, measure)
    }
  }

  require every band in bands {
    if has_room(band, shared, offsets, context, locale, gap, measure) {
      band.label?.text == band_text(context, shared, locale, offsets.reading(band.start.micros()))
    }
  }

  claim share_a_wording(bands, offsets, context, locale, gap, measure)

  if suits_whole_bands(bands, shared, offsets, context, locale, gap, measure) {
    prove whole_bands_use(bands, shared, offsets, context, locale, gap, measure) by {
      unfold suits_whole_bands(bands, shared, offsets, context, locale, gap, measure)
    }
  }
}
