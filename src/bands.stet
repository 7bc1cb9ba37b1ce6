// The second row, whose bands name the day or the year that the ticks are in.
part dating
part specs/band_wording, specs/bands, specs/dating
part proofs/bands_apart, proofs/dated, proofs/shared_wording

import ./grid { Grid, Period, Reading }
import ./labels { BadWidth, Label, centered, is_centered, width_of }
import ./locale { Locale }
import ./offsets { Instant, Offsets }
import ./scale { Scale, later_is_further, moment_of }
import ./tick_row { LabeledTick }
import ./units { BandUnit }
import ./wording { Wording, band_text }

// The part of the span from `start` to just before `end`, which is all in one local day or year. It
// takes up the axis from `left` to `right`, and has no label if it's too narrow for any wording.
pub data Band { start: Moment, end: Moment, left: F64, right: F64, label: Label? }

pub fn bands_of(
  scale: Scale,
  offsets: Offsets,
  band_unit: BandUnit,
  locale: Locale,
  gap: F64,
  measure: fn(Str) -> F64,
) -> List<Band> fails BadWidth {
  claim if succeeds { cover(result, scale.start, scale.end) }
  claim if succeeds {
    every band in result {
      is_in_one(band, offsets, band_unit) and holds_label(band, gap)
    }
  }

  claim if succeeds {
    every band in result { is_placed(band, scale, offsets, band_unit) }
  }

  claim if succeeds {
    every band in result { is_named(band, offsets, band_unit, locale) }
  }

  claim if succeeds {
    every band in result { centers_label(band, measure) }
  }

  claim if succeeds and scale.is_valid() and gap >= 0.0 { labels_are_apart(result) }
  claim if succeeds and scale.is_valid() and gap >= 0.0 {
    every band in result { is_label_inside(band, scale.length) }
  }

  claim if succeeds {
    are_fully_worded(result, offsets, band_unit, locale, gap, measure)
  }

  claim if succeeds {
    share_a_wording(result, offsets, band_unit, locale, gap, measure)
  }

  claim if succeeds {
    are_worded_alone(result, offsets, band_unit, locale, gap, measure)
  }

  claim if succeeds {
    every band in result {
      (band.label is not none) == can_be_named(band, offsets, band_unit, locale, gap, measure)
    }
  }

  claim if gap >= 0.0 and fails problem { problem.is_fair(gap, measure) }

  blank = divide(scale, offsets, band_unit)
  shared = shared_wording(blank, offsets, band_unit, locale, gap, measure)
  var bands = List<Band>()
  for band in blank {
    invariant every each in bands {
      every wording: Wording {
        if Int(shared) <= Int(wording)
            and wording_fits(each, wording, offsets, band_unit, locale, gap, measure) {
          is_at_least(each, wording, offsets, band_unit, locale)
        }
      }
    }

    var found = label_for(band, offsets, band_unit, locale, shared, gap, measure)

    // A fuller wording can be narrower, so it may fit where no later one does.
    if found is none and shared != :full {
      found = label_for(band, offsets, band_unit, locale, :full, gap, measure)
    }

    bands.push(Band { ..band, label: found?.1 })
  }

  proof same_wordings_suit(blank, bands, offsets, band_unit, locale, gap, measure)
  proof is_shared(shared, bands, offsets, band_unit, locale, gap, measure)
  proof if scale.is_valid() and gap >= 0.0 {
    band_labels_stay_apart(bands, scale, offsets, band_unit, gap)
  }

  bands
}

// Returns the bands without their labels.
fn divide(scale: Scale, offsets: Offsets, band_unit: BandUnit) -> List<Band> {
  claim cover(result, scale.start, scale.end)
  claim every band in result { is_in_one(band, offsets, band_unit) }
  claim every band in result { is_placed(band, scale, offsets, band_unit) }

  var bands = List<Band>(), start = scale.start
  while start < scale.end {
    decreases scale.end - start

    end = leaves(offsets, band_unit.grid.period(offsets.reading(start)), start, scale.end)
    bands.push(Band {
      start: moment_of(start),
      end: moment_of(end),
      left: scale.position(start),
      right: scale.position(end),
      label: none,
    })

    start = end
  }

  bands
}

// Returns the first instant after `start` at which the clock is outside the period, or the limit if
// that comes sooner. A clock that goes back can leave by the period's start.
fn leaves(offsets: Offsets, period: Period, start: Instant, limit: Instant) -> Instant {
  require start < limit, period.has(offsets.reading(start))
  claim start < result <= limit
  claim result == limit or not period.has(offsets.reading(result))
  claim every at: Instant {
    if start <= at < result { period.has(offsets.reading(at)) }
  }

  var from = start
  while from < limit and period.has(offsets.reading(from)) {
    decreases limit - from

    from = min(offsets.steady_until(from, limit), period.end - offsets.shift_at(from))
  }

  from
}

// Returns the fullest wording that the whole days or years can share, so that the row looks even.
// If there's none, each band is left to its own.
fn shared_wording(
  bands: [Band],
  offsets: Offsets,
  band_unit: BandUnit,
  locale: Locale,
  gap: F64,
  measure: fn(Str) -> F64,
) -> Wording fails BadWidth {
  claim if succeeds {
    every wording: Wording {
      if suits_whole_bands(bands, wording, offsets, band_unit, locale, gap, measure) {
        Int(result) <= Int(wording)
          and suits_whole_bands(bands, result, offsets, band_unit, locale, gap, measure)
      }
    }
  }

  claim if succeeds and no_wording_suits(bands, offsets, band_unit, locale, gap, measure) {
    result == :full
  }

  claim if gap >= 0.0 and fails problem { problem.is_fair(gap, measure) }

  for tried, wording in Wording.all {
    invariant every fuller: Wording {
      if Int(fuller) < tried {
        not suits_whole_bands(bands, fuller, offsets, band_unit, locale, gap, measure)
      }
    }

    if can_share(bands, wording, offsets, band_unit, locale, gap, measure) { return wording }
  }

  :full
}

// A band that's cut short, by an end of the span or by a clock that goes back, may need a shorter
// wording, but it doesn't hold the others back. Nor does one that's too narrow for any.
fn can_share(
  bands: [Band],
  wording: Wording,
  offsets: Offsets,
  band_unit: BandUnit,
  locale: Locale,
  gap: F64,
  measure: fn(Str) -> F64,
) -> Bool fails BadWidth {
  claim if succeeds {
    result == suits_whole_bands(bands, wording, offsets, band_unit, locale, gap, measure)
  }

  claim if gap >= 0.0 and fails problem { problem.is_fair(gap, measure) }

  for band in bands {
    if is_whole(band, offsets, band_unit)
        and label_for(band, offsets, band_unit, locale, wording, gap, measure)?.0 != wording
        and label_for(band, offsets, band_unit, locale, :full, gap, measure) is not none {
      prove has_a_say(band, offsets, band_unit, locale, gap, measure)
      prove not wording_fits(band, wording, offsets, band_unit, locale, gap, measure)
      proof unfold suits_whole_bands(bands, wording, offsets, band_unit, locale, gap, measure)
      return false
    }
  }

  true
}

// Says whether the clock comes into the band from an earlier day or year, and leaves it for a later
// one. A clock that goes back across midnight makes two bands for which it doesn't.
fn is_whole(band: Band, offsets: Offsets, band_unit: BandUnit) -> Bool {
  period = band_unit.grid.period(offsets.reading(band.start.micros()))
  offsets.reading(band.start.micros() - 1) < period.start
    and offsets.reading(band.end.micros()) >= period.end
}

// Returns the band's label in the first wording that fits, starting from `fullest`.
fn label_for(
  band: Band,
  offsets: Offsets,
  band_unit: BandUnit,
  locale: Locale,
  fullest: Wording,
  gap: F64,
  measure: fn(Str) -> F64,
) -> (Wording, Label)? fails BadWidth {
  claim if succeeds and result is some((_, label)) { holds_label(Band { ..band, label }, gap) }
  claim if succeeds and result is some((_, label)) {
    centers_label(Band { ..band, label }, measure)
  }

  claim if succeeds and result is some((wording, label)) {
    label.text == band_text(band_unit, wording, locale, offsets.reading(band.start.micros()))
  }

  claim if succeeds and result is some((wording, _)) {
    Int(fullest) <= Int(wording)
      and wording_fits(band, wording, offsets, band_unit, locale, gap, measure)
  }

  claim if gap >= 0.0 and fails problem { problem.is_fair(gap, measure) }

  claim if succeeds {
    every wording: Wording {
      if Int(fullest) <= Int(wording)
          and wording_fits(band, wording, offsets, band_unit, locale, gap, measure) {
        result is some((chosen, _)) and Int(chosen) <= Int(wording)
      }
    }
  }

  for tried, wording in Wording.all[Int(fullest)..] {
    invariant every fuller: Wording {
      if Int(fullest) <= Int(fuller) < Int(fullest) + tried {
        not wording_fits(band, fuller, offsets, band_unit, locale, gap, measure)
      }
    }

    text = band_text(band_unit, wording, locale, offsets.reading(band.start.micros()))
    label = centered(text, width_of(text, gap, measure), (band.left + band.right) / 2.0)
    if band.left + gap / 2.0 <= label.left and label.right + gap / 2.0 <= band.right {
      return (wording, label)
    }
  }

  none
}
