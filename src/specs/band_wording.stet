// What it means for the bands to have the right text, in the fullest wording that fits.
part of bands

// Says whether the band's label, if it has one, names the band's own day or year.
pub spec fn Banding.is_named(self, band: Band) -> Bool {
  band.label is none or any wording: Wording { band.label?.text == @text_at(band.start, wording) }
}

// Says whether the bands that have no label are just those that no wording fits.
pub spec fn Banding.are_blank_only_if_narrow(self, bands: [Band], measure: fn(Str) -> F64) -> Bool {
  opaque
  every band in bands { (band.label is not none) == @can_be_named(band, measure) }
}

// If a wording suits the whole days or years, then every band that has room for it gets that
// wording or a fuller one.
pub spec fn Banding.are_fully_worded(self, bands: [Band], measure: fn(Str) -> F64) -> Bool {
  opaque
  every wording: Wording {
    if @suits_whole_bands(bands, wording, measure) {
      every band in bands {
        if @wording_fits(band, wording, measure) { @is_at_least(band, wording) }
      }
    }
  }
}

// If any wording suits the whole days or years, then they all get the same one.
pub spec fn Banding.share_a_wording(self, bands: [Band], measure: fn(Str) -> F64) -> Bool {
  opaque
  @no_wording_suits(bands, measure)
    or any shared: Wording { @whole_bands_use(bands, shared, measure) }
}

spec fn Banding.whole_bands_use(
  self,
  bands: [Band],
  wording: Wording,
  measure: fn(Str) -> F64,
) -> Bool {
  opaque
  every band in bands {
    if @has_a_say(band, measure) { band.label?.text == @text_at(band.start, wording) }
  }
}

// If no wording suits the whole days or years, then each band gets the fullest that it has room
// for.
pub spec fn Banding.are_worded_alone(self, bands: [Band], measure: fn(Str) -> F64) -> Bool {
  opaque
  if @no_wording_suits(bands, measure) {
    every band in bands {
      every wording: Wording {
        if @wording_fits(band, wording, measure) { @is_at_least(band, wording) }
      }
    }
  } else {
    true
  }
}

spec fn Banding.no_wording_suits(self, bands: [Band], measure: fn(Str) -> F64) -> Bool {
  every wording: Wording { not @suits_whole_bands(bands, wording, measure) }
}

spec fn Banding.suits_whole_bands(
  self,
  bands: [Band],
  wording: Wording,
  measure: fn(Str) -> F64,
) -> Bool {
  opaque
  every band in bands {
    if @has_a_say(band, measure) { @wording_fits(band, wording, measure) }
  }
}

// A band that's cut short, or that's too narrow for any wording, doesn't hold the others back.
spec fn Banding.has_a_say(self, band: Band, measure: fn(Str) -> F64) -> Bool {
  @runs_through(band) and @can_be_named(band, measure)
}

// Says whether the band has room for a label in any wording.
spec fn Banding.can_be_named(self, band: Band, measure: fn(Str) -> F64) -> Bool {
  any wording: Wording { @wording_fits(band, wording, measure) }
}

// Says whether the band is a whole day or year.
spec fn Banding.runs_through(self, band: Band) -> Bool {
  period = @period_around(band.start.micros())
  @offsets.reading(band.start.micros() - 1) < period.start
    and period.end <= @offsets.reading(band.end.micros())
}

spec fn Banding.wording_fits(self, band: Band, wording: Wording, measure: fn(Str) -> F64) -> Bool {
  middle = (band.left + band.right) / 2.0
  half = measure(@text_at(band.start, wording)) / 2.0
  band.left + @gap / 2.0 <= middle - half and middle + half + @gap / 2.0 <= band.right
}

// Says whether the band's label is in this wording or a fuller one.
spec fn Banding.is_at_least(self, band: Band, wording: Wording) -> Bool {
  any fuller: Wording {
    Int(fuller) <= Int(wording) and band.label?.text == @text_at(band.start, fuller)
  }
}

// Returns the name of the day or year that a band starts in. It's opaque so that proofs can compare
// two such names without knowing that the code which builds them returns.
spec fn Banding.text_at(self, start: Moment, wording: Wording) -> Text {
  opaque
  band_text(@unit, wording, @locale, @offsets.reading(start.micros()))
}
