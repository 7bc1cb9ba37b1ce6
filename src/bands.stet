// The second row, whose bands name the day or the year that the ticks are in.
part band_wording, dating
part specs/band_wording, specs/bands, specs/dating
part proofs/bands_apart, proofs/dated, proofs/shared_wording

import ./grid { Grid, Period }
import ./labels { BadWidth, Label, centered, is_centered, width_of }
import ./locale { Locale }
import ./offsets { Instant, NearInstant, Offsets }
import ./scale { Scale, later_is_further, moment_of }
import ./tick_row { LabeledTick, are_in_order, lists_every_tick }
import ./units { BandUnit }
import ./wording { Wording, band_text }

// The part of the span from `start` to just before `end`, which is all in one local day or year. It
// takes up the axis from `left` to `right`, and has no label if it's too narrow for any wording.
pub data Band { start: Moment, end: Moment, left: F64, right: F64, label: Label? }

// One way to give an axis bands. The measuring function goes beside it, since it can't be stored.
pub data Banding {
  scale: Scale,
  offsets: read Offsets,
  unit: BandUnit,
  locale: read Locale,
  gap: F64,
}

// Divides the span into bands, and labels each one that has room.
pub fn Banding.lay_out(self, measure: fn(Str) -> F64) -> List<Band> fails BadWidth {
  claim if succeeds { @are_bands(result) }
  claim if succeeds {
    every band in result { holds_label(band, @gap) and @is_named(band) }
  }

  claim if succeeds {
    every band in result { centers_label(band, measure) }
  }

  claim if succeeds and @scale.is_valid() and @gap >= 0.0 { labels_are_apart(result) }
  claim if succeeds and @scale.is_valid() and @gap >= 0.0 {
    every band in result { is_label_inside(band, @scale.length) }
  }

  claim if succeeds { @are_fully_worded(result, measure) }
  claim if succeeds { @share_a_wording(result, measure) }
  claim if succeeds { @are_worded_alone(result, measure) }
  claim if succeeds { @are_blank_only_if_narrow(result, measure) }
  claim if @gap >= 0.0 and fails problem { problem.is_fair(@gap, measure) }

  blank = @divide()
  shared = @shared_wording(blank, measure)
  var bands = List<Band>()
  for band in blank {
    invariant every each in bands {
      every wording: Wording {
        if Int(shared) <= Int(wording) and @wording_fits(each, wording, measure) {
          @is_at_least(each, wording)
        }
      }
    }

    bands.push(Band { ..band, label: @label_for(band, shared, measure) })
  }

  proof same_wordings_suit(self, blank, bands, measure)
  proof is_shared(self, shared, bands, measure)
  proof if @scale.is_valid() and @gap >= 0.0 { band_labels_stay_apart(self, bands) }
  bands
}

// Returns the bands without their labels.
fn Banding.divide(self) -> List<Band> {
  claim cover(result, @scale.start, @scale.end)
  claim every band in result { @is_in_one(band) }
  claim every band in result { @is_placed(band) }

  var bands = List<Band>(), start = @scale.start
  while start < @scale.end {
    decreases @scale.end - start

    end = leaves(@offsets, @period_at(start), start, @scale.end)
    bands.push(Band {
      start: moment_of(start),
      end: moment_of(end),
      left: @scale.position(start),
      right: @scale.position(end),
      label: none,
    })

    start = end
  }

  bands
}

// Returns the day or year that the clock is in at an instant. A band's own is the one at its start.
fn Banding.period_at(self, at: Instant) -> Period { @unit.grid.period(@offsets.reading(at)) }

// Returns the first instant after `start` at which the clock is outside the period, or the limit if
// that comes sooner. A clock that goes back can leave by the period's start.
fn leaves(offsets: Offsets, period: Period, start: Instant, limit: Instant) -> Instant {
  require start < limit, period.has(offsets.reading(start))
  claim start < result <= limit
  claim result == limit or not period.has(offsets.reading(result))
  claim every at: Instant {
    if start <= at < result { period.has(offsets.reading(at)) }
  }

  var from = start
  while from < limit and period.has(offsets.reading(from)) {
    decreases limit - from

    from = min(offsets.steady_until(from, limit), period.end - offsets.shift_at(from))
  }

  from
}
