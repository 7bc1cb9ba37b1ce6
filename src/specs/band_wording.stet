// What it means for the bands to have the fullest wording that fits.
part of bands

// If a wording suits the whole days or years, then every band that has room for it gets that
// wording or a fuller one.
pub spec fn are_fully_worded(
  bands: [Band],
  offsets: Offsets,
  band_unit: BandUnit,
  locale: Locale,
  gap: F64,
  measure: fn(Str) -> F64,
) -> Bool {
  every wording: Wording {
    if suits_whole_bands(bands, wording, offsets, band_unit, locale, gap, measure) {
      every band in bands {
        if wording_fits(band, wording, offsets, band_unit, locale, gap, measure) {
          is_at_least(band, wording, offsets, band_unit, locale)
        }
      }
    }
  }
}

// If any wording suits the whole days or years, then they all get the same one.
pub spec fn share_a_wording(
  bands: [Band],
  offsets: Offsets,
  band_unit: BandUnit,
  locale: Locale,
  gap: F64,
  measure: fn(Str) -> F64,
) -> Bool {
  no_wording_suits(bands, offsets, band_unit, locale, gap, measure) or any shared: Wording {
    whole_bands_use(bands, shared, offsets, band_unit, locale, gap, measure)
  }
}

spec fn whole_bands_use(
  bands: [Band],
  wording: Wording,
  offsets: Offsets,
  band_unit: BandUnit,
  locale: Locale,
  gap: F64,
  measure: fn(Str) -> F64,
) -> Bool {
  opaque
  every band in bands {
    if has_a_say(band, offsets, band_unit, locale, gap, measure) {
      band.label?.text
        == band_text(band_unit, wording, locale, offsets.reading(band.start.micros()))
    }
  }
}

// If no wording suits the whole days or years, then each band gets the fullest that it has room
// for.
pub spec fn are_worded_alone(
  bands: [Band],
  offsets: Offsets,
  band_unit: BandUnit,
  locale: Locale,
  gap: F64,
  measure: fn(Str) -> F64,
) -> Bool {
  if no_wording_suits(bands, offsets, band_unit, locale, gap, measure) {
    every band in bands {
      every wording: Wording {
        if wording_fits(band, wording, offsets, band_unit, locale, gap, measure) {
          is_at_least(band, wording, offsets, band_unit, locale)
        }
      }
    }
  } else {
    true
  }
}

spec fn no_wording_suits(
  bands: [Band],
  offsets: Offsets,
  band_unit: BandUnit,
  locale: Locale,
  gap: F64,
  measure: fn(Str) -> F64,
) -> Bool {
  every wording: Wording {
    not suits_whole_bands(bands, wording, offsets, band_unit, locale, gap, measure)
  }
}

spec fn suits_whole_bands(
  bands: [Band],
  wording: Wording,
  offsets: Offsets,
  band_unit: BandUnit,
  locale: Locale,
  gap: F64,
  measure: fn(Str) -> F64,
) -> Bool {
  opaque
  every band in bands {
    if has_a_say(band, offsets, band_unit, locale, gap, measure) {
      wording_fits(band, wording, offsets, band_unit, locale, gap, measure)
    }
  }
}

// A band that's cut short, or that's too narrow for any wording, doesn't hold the others back.
spec fn has_a_say(
  band: Band,
  offsets: Offsets,
  band_unit: BandUnit,
  locale: Locale,
  gap: F64,
  measure: fn(Str) -> F64,
) -> Bool {
  runs_through(band, offsets, band_unit)
    and can_be_named(band, offsets, band_unit, locale, gap, measure)
}

// Says whether the band has room for a label in any wording.
pub spec fn can_be_named(
  band: Band,
  offsets: Offsets,
  band_unit: BandUnit,
  locale: Locale,
  gap: F64,
  measure: fn(Str) -> F64,
) -> Bool {
  any wording: Wording {
    wording_fits(band, wording, offsets, band_unit, locale, gap, measure)
  }
}

// Says whether the band is a whole day or year.
spec fn runs_through(band: Band, offsets: Offsets, band_unit: BandUnit) -> Bool {
  period = band_unit.grid.period(offsets.reading(band.start.micros()))
  offsets.reading(band.start.micros() - 1) < period.start
    and period.end <= offsets.reading(band.end.micros())
}

spec fn wording_fits(
  band: Band,
  wording: Wording,
  offsets: Offsets,
  band_unit: BandUnit,
  locale: Locale,
  gap: F64,
  measure: fn(Str) -> F64,
) -> Bool {
  middle = (band.left + band.right) / 2.0
  half = measure(band_text(band_unit, wording, locale, offsets.reading(band.start.micros()))) / 2.0
  band.left + gap / 2.0 <= middle - half and middle + half + gap / 2.0 <= band.right
}

spec fn is_at_least(
  band: Band,
  wording: Wording,
  offsets: Offsets,
  band_unit: BandUnit,
  locale: Locale,
) -> Bool {
  any fuller: Wording {
    Int(fuller) <= Int(wording)
      and band.label?.text
        == band_text(band_unit, fuller, locale, offsets.reading(band.start.micros()))
  }
}
