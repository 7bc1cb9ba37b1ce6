// Chooses the wording of each band's label.
part of bands

// Returns the fullest wording that the whole days or years can share, so that the row looks even.
// If there's none, each band is left to its own.
fn Banding.shared_wording(self, bands: [Band], measure: fn(Str) -> F64) -> Wording fails BadWidth {
  claim if succeeds {
    every wording: Wording {
      if @suits_whole_bands(bands, wording, measure) {
        Int(result) <= Int(wording) and @suits_whole_bands(bands, result, measure)
      }
    }
  }

  claim if succeeds and @no_wording_suits(bands, measure) { result == :full }
  claim if @gap >= 0.0 and fails problem { problem.is_fair(@gap, measure) }

  for tried, wording in Wording.all {
    invariant every fuller: Wording {
      if Int(fuller) < tried { not @suits_whole_bands(bands, fuller, measure) }
    }

    if @can_share(bands, wording, measure) { return wording }
  }

  :full
}

// A band that's cut short, by an end of the span or by a clock that goes back, may need a shorter
// wording, but it doesn't hold the others back. Nor does one that's too narrow for any.
fn Banding.can_share(self, bands: [Band], wording: Wording, measure: fn(Str) -> F64) -> Bool
    fails BadWidth {
  claim if succeeds { result == @suits_whole_bands(bands, wording, measure) }
  claim if @gap >= 0.0 and fails problem { problem.is_fair(@gap, measure) }

  for band in bands {
    if @is_whole(band)
        and @label_for(band, wording, measure)?.0 != wording
        and @label_for(band, :full, measure) is not none {
      prove @has_a_say(band, measure)
      prove not @wording_fits(band, wording, measure)
      proof unfold @suits_whole_bands(bands, wording, measure)
      return false
    }
  }

  true
}

// Says whether the clock comes into the band from an earlier day or year, and leaves it for a later
// one. A clock that goes back across midnight makes two bands for which it doesn't.
fn Banding.is_whole(self, band: Band) -> Bool {
  period = @period_at(band.start.micros())
  @offsets.reading(band.start.micros() - 1) < period.start
    and @offsets.reading(band.end.micros()) >= period.end
}

// Returns the band's label in the first wording that fits, starting from `fullest`.
fn Banding.label_for(
  self,
  band: Band,
  fullest: Wording,
  measure: fn(Str) -> F64,
) -> (Wording, Label)? fails BadWidth {
  claim if succeeds and result is some((_, label)) { holds_label(Band { ..band, label }, @gap) }
  claim if succeeds and result is some((_, label)) {
    centers_label(Band { ..band, label }, measure)
  }

  claim if succeeds and result is some((wording, label)) { label.text == @text_of(band, wording) }
  claim if succeeds and result is some((wording, _)) {
    Int(fullest) <= Int(wording) and @wording_fits(band, wording, measure)
  }

  claim if @gap >= 0.0 and fails problem { problem.is_fair(@gap, measure) }

  claim if succeeds {
    every wording: Wording {
      if Int(fullest) <= Int(wording) and @wording_fits(band, wording, measure) {
        result is some((chosen, _)) and Int(chosen) <= Int(wording)
      }
    }
  }

  for tried, wording in Wording.all[Int(fullest)..] {
    invariant every fuller: Wording {
      if Int(fullest) <= Int(fuller) < Int(fullest) + tried {
        not @wording_fits(band, fuller, measure)
      }
    }

    text = band_text(@unit, wording, @locale, @offsets.reading(band.start.micros()))
    label = centered(text, width_of(text, @gap, measure), (band.left + band.right) / 2.0)
    if band.left + @gap / 2.0 <= label.left and label.right + @gap / 2.0 <= band.right {
      return (wording, label)
    }
  }

  none
}
