// Proves that the whole days get the wording that was chosen for them.
part of bands

// Labeling the bands doesn't change which wordings suit them.
proof fn same_wordings_suit(
  banding: Banding,
  blank: [Band],
  bands: [Band],
  measure: fn(Str) -> F64,
) {
  require bands.size == blank.size
  require every i in 0..bands.size {
    identical(bands[i], Band { ..blank[i], label: bands[i].label })
  }

  claim every wording: Wording {
    banding.suits_whole_bands(bands, wording, measure)
      == banding.suits_whole_bands(blank, wording, measure)
  }

  prove every i in 0..bands.size {
    every wording: Wording {
      banding.wording_fits(bands[i], wording, measure)
        == banding.wording_fits(blank[i], wording, measure)
    }
  }

  prove every i in 0..bands.size {
    banding.has_a_say(bands[i], measure) == banding.has_a_say(blank[i], measure)
  }
}

proof fn is_shared(banding: Banding, shared: Wording, bands: [Band], measure: fn(Str) -> F64) {
  require every wording: Wording {
    if banding.suits_whole_bands(bands, wording, measure) {
      banding.suits_whole_bands(bands, shared, measure)
    }
  }

  require every band in bands {
    if banding.wording_fits(band, shared, measure) {
      band.label?.text == banding.text_at(band.start, shared)
    }
  }

  claim banding.share_a_wording(bands, measure)

  if banding.suits_whole_bands(bands, shared, measure) {
    prove banding.whole_bands_use(bands, shared, measure)
  }
}
