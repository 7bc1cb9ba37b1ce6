// Chooses the wording of each band's label.
part of bands

// The order in which a band tries its wordings. It starts with the shared one and goes on to the
// later ones. The fuller ones come last, since one may be narrower and fit where no later one does.
table order_from(shared: Wording) -> [Wording; 4] {
  :full   => [:full, :medium, :short, :terse]
  :medium => [:medium, :short, :terse, :full]
  :short  => [:short, :terse, :full, :medium]
  :terse  => [:terse, :full, :medium, :short]
}

// Returns the band's label in the first of its wordings that fits.
fn Banding.label_for(self, band: Band, shared: Wording, measure: fn(Str) -> F64) -> Label?
    fails BadWidth {
  spec finished = Band { ..band, label: result }
  claim if succeeds { holds_label(finished, @gap) and @is_named(finished) }
  claim if succeeds { centers_label(finished, measure) }
  claim if succeeds { (result is not none) == @can_be_named(band, measure) }
  claim if succeeds and @wording_fits(band, shared, measure) {
    result?.text == @text_at(band.start, shared)
  }

  claim if succeeds {
    every wording: Wording {
      if Int(shared) <= Int(wording) and @wording_fits(band, wording, measure) {
        @is_at_least(finished, wording)
      }
    }
  }

  claim if @gap >= 0.0 and fails problem { problem.is_fair(@gap, measure) }

  for wording in order_from(shared) {
    if @label_in(band, wording, measure) is some(label) { return label }
  }

  none
}

// Returns the band's label in one wording, or none if it would be within half the gap of an edge.
fn Banding.label_in(self, band: Band, wording: Wording, measure: fn(Str) -> F64) -> Label?
    fails BadWidth {
  claim if succeeds {
    (result is not none) == @wording_fits(band, wording, measure)
  }

  claim if succeeds and result is some(label) {
    label.text == @text_at(band.start, wording) and holds_label(Band { ..band, label }, @gap)
  }

  claim if succeeds and result is some(label) { centers_label(Band { ..band, label }, measure) }
  claim if @gap >= 0.0 and fails problem { problem.is_fair(@gap, measure) }

  text = band_text(@unit, wording, @locale, @offsets.reading(band.start.micros()))
  label = centered(text, width_of(text, @gap, measure), (band.left + band.right) / 2.0)
  fits = band.left + @gap / 2.0 <= label.left and label.right + @gap / 2.0 <= band.right
  if fits { label } else { none }
}

// Returns the fullest wording that the whole days or years can share, so that the row looks even.
// If there's none, each band is left to its own.
fn Banding.shared_wording(self, bands: [Band], measure: fn(Str) -> F64) -> Wording fails BadWidth {
  claim if succeeds {
    every wording: Wording {
      if @suits_whole_bands(bands, wording, measure) {
        Int(result) <= Int(wording) and @suits_whole_bands(bands, result, measure)
      }
    }
  }

  claim if succeeds and @no_wording_suits(bands, measure) { result == :full }
  claim if @gap >= 0.0 and fails problem { problem.is_fair(@gap, measure) }

  for tried, wording in Wording.all {
    invariant every fuller: Wording {
      if Int(fuller) < tried { not @suits_whole_bands(bands, fuller, measure) }
    }

    if @can_share(bands, wording, measure) { return wording }
  }

  :full
}

// A band that's cut short, by an end of the span or by a clock that goes back, may need a shorter
// wording, but it doesn't hold the others back. Nor does one that's too narrow for any.
fn Banding.can_share(self, bands: [Band], wording: Wording, measure: fn(Str) -> F64) -> Bool
    fails BadWidth {
  claim if succeeds { result == @suits_whole_bands(bands, wording, measure) }
  claim if @gap >= 0.0 and fails problem { problem.is_fair(@gap, measure) }

  for band in bands {
    if @is_whole(band) and @needs_another_wording(band, wording, measure) {
      prove @has_a_say(band, measure)
      return false
    }
  }

  true
}

// Says whether the clock comes into the band from an earlier day or year, and leaves it for a later
// one. A clock that goes back across midnight makes two bands for which it doesn't.
fn Banding.is_whole(self, band: Band) -> Bool {
  period = @period_at(band.start.micros())
  @offsets.reading(band.start.micros() - 1) < period.start
    and @offsets.reading(band.end.micros()) >= period.end
}

// Says whether the band has no room for this wording, but has for some other.
fn Banding.needs_another_wording(
  self,
  band: Band,
  wording: Wording,
  measure: fn(Str) -> F64,
) -> Bool fails BadWidth {
  claim if succeeds {
    result == (not @wording_fits(band, wording, measure) and @can_be_named(band, measure))
  }

  claim if @gap >= 0.0 and fails problem { problem.is_fair(@gap, measure) }

  if @label_in(band, wording, measure) is not none { return false }

  // Both sides are always tried, so that a bad width is refused on whichever side it is.
  (fuller, later) = (Wording.all[..Int(wording)], Wording.all[Int(wording) + 1..])
  fits_later = later.any(each => @label_in(band, each, measure) is not none)
  fits_fuller = fuller.any(each => @label_in(band, each, measure) is not none)
  fits_later or fits_fuller
}
