// Chooses ticks for a time axis on real calendar boundaries, in wording that shortens to fit. Start
// with `choose`.

pub module

// No span, length, table or width may crash the program that draws the chart.
must only panic explicitly

import ./src/bands as band_row { Banding }
import ./src/calendar
import ./src/labels
import ./src/locale as locales
import ./src/minor as minors
import ./src/offsets as clocks
import ./src/scale as scales { Scale }
import ./src/tick_row { Style }
import ./src/units
import ./src/wording as words

pub type Offset = clocks.Offset
pub type Change = clocks.Change
pub type Offsets = clocks.Offsets
pub type BadTable = clocks.BadTable
pub type OutsideTable = clocks.OutsideTable

pub type Locale = locales.Locale
pub type LocaleParts = locales.LocaleParts
pub type DayPatterns = locales.DayPatterns
pub type ClockStyle = locales.ClockStyle
pub type HalfDays = locales.HalfDays
pub type BadLocale = locales.BadLocale
pub type LocalePart = locales.LocalePart
pub type LocaleProblem = locales.LocaleProblem

pub type Unit = units.Unit
pub type Kind = units.Kind
pub type Weekday = calendar.Weekday
pub type Wording = words.Wording
pub type Tick = scales.Tick
pub type Label = labels.Label
pub type LabeledTick = tick_row.LabeledTick
pub type Band = band_row.Band
pub type BadWidth = labels.BadWidth

// Distances are in the same units as the axis's length, and the defaults suit pixels.
pub data Options {
  // The least room between two labels.
  gap: F64 = 8.0,
  // The least distance between a minor tick and any other tick, labeled or minor.
  minor_spacing: F64 = 8.0,
  week_start: Weekday = :monday,
  // The language and the clock that labels are written in.
  locale: Locale = Locale.default(),
  // How far a tick's label may reach past each end of the axis, or none for no limit. A label that
  // would reach further slides inward, and has to fit there.
  start_overhang: F64? = none,
  end_overhang: F64? = none,
}

// Another package can't print a record that holds a locale without this.
pub Options is Shown {
  fn text(self) -> Text {
    var fields = "gap: {@gap}, minor_spacing: {@minor_spacing}"
    fields.add(", week_start: {@week_start}, locale: {@locale}")
    if @start_overhang is some(overhang) { fields.add(", start_overhang: {overhang}") }
    if @end_overhang is some(overhang) { fields.add(", end_overhang: {overhang}") }
    "Options \{ {fields} }"
  }
}

// Each list is in order of time.
pub data Axis {
  unit: Unit,
  wording: Wording,
  labeled: List<LabeledTick>,
  // This is none if there's no room for a finer unit.
  minor_unit: Unit?,
  // The ticks of the minor unit, apart from those that are labeled.
  minor: List<Tick>,
  // These are days if the unit is under a day, and years if it's under a year. Otherwise there are
  // none.
  bands: List<Band>,
}

pub type BadArgument =
  | empty_span
  | bad_length
  | bad_gap
  | bad_minor_spacing
  | bad_start_overhang
  | bad_end_overhang

pub BadArgument is Shown {
  fn text(self) -> Text {
    match self {
      :empty_span => "the span must end after it starts"
      :bad_length => "the length must be a finite number, and not negative"
      :bad_gap => "the gap must be a finite number, and not negative"
      :bad_minor_spacing => "the minor spacing must be a finite number above 0"
      :bad_start_overhang => "the overhang at the start must be a finite number, and not negative"
      :bad_end_overhang => "the overhang at the end must be a finite number, and not negative"
    }
  }
}

// Lays out an axis that has `start` at position 0 and `end` at position `length`. `measure` returns
// the width of a label's text.
//
// The result has the finest unit whose labels fit, in the fullest wording that fits. A unit that
// has bands also needs a tick in one that has a label, unless the span is all in one band's day or
// year. The result is none if no unit fits.
//
// A table from `Offsets.of_zone` has to cover the whole span, or this fails with `OutsideTable`.
pub fn choose(
  start: Moment,
  end: Moment,
  length: F64,
  offsets: Offsets,
  measure: fn(Str) -> F64,
  options: Options = Options {},
) -> Axis? fails BadArgument | OutsideTable | BadWidth {
  spec span = Scale { start: start.micros(), end: end.micros(), length }
  claim terminates

  // It fails only for a bad argument, a span that the table doesn't cover or a bad width.
  claim (fails BadArgument) == not are_valid(start, end, length, options)
  claim (fails OutsideTable)
    == (are_valid(start, end, length, options) and not clocks.covers(offsets, start, end))
  claim if fails OutsideTable(problem) { problem.describes(offsets) }
  claim if fails BadWidth(problem) { problem.is_fair(options.gap, measure) }

  // The labels keep the gap, and are on all of the unit's ticks and no others.
  claim if succeeds and result is some(axis) { tick_row.are_apart(axis.labeled, options.gap) }
  claim if succeeds and result is some(axis) {
    tick_row.lists_every_tick(
      axis.labeled,
      offsets,
      units.grid_of(axis.unit, options.week_start),
      start.micros(),
      end.micros() + 1,
    )
  }

  // The labels are those of the unit and the wording, and they fit.
  claim if succeeds and result is some(axis) {
    style = style_of(axis.unit, axis.wording, options)
    tick_row.are_in_order(axis.labeled)
      and tick_row.has_labels(axis.labeled, span, offsets, style, measure)
      and tick_row.fits(span, offsets, style, measure)
  }

  // No finer unit fits, and no fuller wording of this one. If anything fits, there's an axis.
  claim if succeeds {
    every unit: Unit {
      every wording: Wording {
        if tick_row.fits(span, offsets, style_of(unit, wording, options), measure)
            and unit_is_dated(span, offsets, unit, options, measure) {
          result is some(axis)
            and (Int(axis.unit) < Int(unit)
              or (axis.unit == unit and Int(axis.wording) <= Int(wording)))
        }
      }
    }
  }

  // When the clocks go back, no two showings of a time have the same label.
  claim if succeeds and result is some(axis) { tick_row.are_told_apart(axis.labeled, offsets) }

  // On the 12-hour clock, the labels say whether each tick is before noon.
  claim if succeeds and result is some(axis) {
    tick_row.tell_noon(axis.labeled, offsets, style_of(axis.unit, axis.wording, options))
  }

  // Each tick is at its instant's position, and its label is centered there at the measured width.
  // A label that would then pass a limit stops at it instead.
  claim if succeeds and result is some(axis) {
    every each in axis.labeled { span.places(offsets, each.tick) }
  }

  claim if succeeds and result is some(axis) {
    style = style_of(axis.unit, axis.wording, options)
    every each in axis.labeled { tick_row.is_at_tick(each, length, style, measure) }
  }

  // No label reaches further past an end than is allowed.
  claim if succeeds and result is some(axis) {
    every each in axis.labeled {
      tick_row.is_within(each.label, length, options.start_overhang, options.end_overhang)
    }
  }

  // No label slides so far that it leaves its tick.
  claim if succeeds and result is some(axis) and length <= 1e30 {
    every each in axis.labeled { each.label.left <= each.tick.position <= each.label.right }
  }

  // The minor ticks are those of the minor unit that have no label, and they have room.
  claim if succeeds and result is some(axis) {
    match axis.minor_unit {
      some(unit) => {
        grid = units.grid_of(unit, options.week_start)
        labeled_grid = units.grid_of(axis.unit, options.week_start)
        units.subdivides(unit, axis.unit)
          and minors.are_minor(axis.minor, span, offsets, grid, labeled_grid)
          and minors.grids_keep_spacing(span, offsets, grid, labeled_grid, options.minor_spacing)
      }
      none => axis.minor.is_empty()
    }
  }

  // No minor tick is nearer than the spacing to any other tick, labeled or minor.
  claim if succeeds and result is some(axis) {
    minors.ticks_keep_spacing(axis.minor, axis.labeled, options.minor_spacing)
  }

  // No finer unit that subdivides the labeled one has room.
  claim if succeeds and result is some(axis) {
    every finer: Unit {
      if units.subdivides(finer, axis.unit)
          and minors.grids_keep_spacing(
            span,
            offsets,
            units.grid_of(finer, options.week_start),
            units.grid_of(axis.unit, options.week_start),
            options.minor_spacing,
          ) {
        axis.minor_unit is some(unit) and Int(unit) <= Int(finer)
      }
    }
  }

  // The bands cover the span, and each is within one day or year and as long as it can be.
  claim if succeeds
      and result is some(axis)
      and banding_of(axis.unit, span, offsets, options) is some(banding) {
    banding.are_bands(axis.bands)
  }

  // A band's label keeps half the gap from its edges, and names its own day or year.
  claim if succeeds
      and result is some(axis)
      and banding_of(axis.unit, span, offsets, options) is some(banding) {
    every band in axis.bands {
      band_row.holds_label(band, options.gap) and banding.is_named(band)
    }
  }

  // If the span goes beyond one day or year, a labeled tick is in a band that names its own.
  claim if succeeds
      and result is some(axis)
      and banding_of(axis.unit, span, offsets, options) is some(banding) {
    banding.row_is_dated(axis.bands, axis.labeled)
  }

  // Whole days share a wording, and only its own width or a whole day's can shorten a band's.
  claim if succeeds
      and result is some(axis)
      and banding_of(axis.unit, span, offsets, options) is some(banding) {
    banding.are_fully_worded(axis.bands, measure) and banding.share_a_wording(axis.bands, measure)
  }

  // If the whole days can't share one, each band gets the fullest wording that fits it.
  claim if succeeds
      and result is some(axis)
      and banding_of(axis.unit, span, offsets, options) is some(banding) {
    banding.are_worded_alone(axis.bands, measure)
  }

  // A band has no label only if no wording fits it.
  claim if succeeds
      and result is some(axis)
      and banding_of(axis.unit, span, offsets, options) is some(banding) {
    banding.are_blank_only_if_narrow(axis.bands, measure)
  }

  // The bands' labels are inside the axis, whatever the overhangs.
  claim if succeeds and result is some(axis) {
    every band in axis.bands { band_row.is_label_inside(band, length) }
  }

  // The bands' labels don't overlap, and each is centered at its measured width.
  claim if succeeds and result is some(axis) { band_row.labels_are_apart(axis.bands) }
  claim if succeeds and result is some(axis) {
    every band in axis.bands { band_row.centers_label(band, measure) }
  }

  check_arguments(start, end, length, options)
  clocks.check_covers(offsets, start, end)
  scale = Scale { start: start.micros(), end: end.micros(), length }

  // A coarser unit doesn't always fit when a finer one does, so this can't be a binary search.
  for tried, unit in Unit.all {
    invariant every finer: Unit {
      every wording: Wording {
        if Int(finer) < tried and unit_is_dated(scale, offsets, finer, options, measure) {
          not tick_row.fits(scale, offsets, style_of(finer, wording, options), measure)
        }
      }
    }

    (wording, row) = fullest_row(scale, offsets, unit, options, measure) else continue

    // Every wording has the same ticks and bands, so no shorter one would be dated either.
    bands = dated_bands(scale, offsets, unit, row, options, measure) else continue
    (minor_unit, minor) =
      minors.subdivide(scale, offsets, row, unit, options.week_start, options.minor_spacing)
    return Axis { unit, wording, labeled: row, minor_unit, minor, bands }
  }

  none
}

// Labels the unit's ticks in the fullest wording that fits, or returns none if none does.
inline fn fullest_row(
  scale: Scale,
  offsets: Offsets,
  unit: Unit,
  options: Options,
  measure: fn(Str) -> F64,
) -> (Wording, List<LabeledTick>)? fails BadWidth {
  grid = units.grid_of(unit, options.week_start)
  for tried, wording in Wording.all {
    invariant every fuller: Wording {
      if Int(fuller) < tried {
        not tick_row.fits(scale, offsets, style_of(unit, fuller, options), measure)
      }
    }

    style = Style {
      grid,
      kind: unit.kind,
      wording,
      locale: options.locale,
      gap: options.gap,
      start_overhang: options.start_overhang,
      end_overhang: options.end_overhang,
    }

    row = tick_row.label_ticks(scale, offsets, style, measure) else continue
    return (wording, row)
  }

  none
}

// Returns the bands to go with a unit's row, or none if they'd break the rule about dates. A unit
// that has no bands can't break it.
inline fn dated_bands(
  scale: Scale,
  offsets: Offsets,
  unit: Unit,
  row: [LabeledTick],
  options: Options,
  measure: fn(Str) -> F64,
) -> List<Band>? fails BadWidth {
  band_unit = units.band_unit_of(unit.kind) else return some([])
  banding = Banding { scale, offsets, unit: band_unit, locale: options.locale, gap: options.gap }
  bands = banding.lay_out(measure)
  spec grid = units.grid_of(unit, options.week_start)
  proof band_row.row_is_dated_as_grid_is(banding, bands, row, grid, measure)
  if banding.decide_row_is_dated(bands, row) { bands } else { none }
}

spec fn are_valid(start: Moment, end: Moment, length: F64, options: Options) -> Bool {
  start < end
    and Scale { start: start.micros(), end: end.micros(), length }.is_valid()
    and 0.0 <= options.gap < F64.infinity()
    and 0.0 < options.minor_spacing < F64.infinity()
    and 0.0 <= (options.start_overhang else 0.0) < F64.infinity()
    and 0.0 <= (options.end_overhang else 0.0) < F64.infinity()
}

// A unit that has bands fits only if they can give the day or year of one of its ticks.
spec fn unit_is_dated(
  span: Scale,
  offsets: Offsets,
  unit: Unit,
  options: Options,
  measure: fn(Str) -> F64,
) -> Bool {
  banding = banding_of(unit, span, offsets, options) else return true
  banding.grid_is_dated(units.grid_of(unit, options.week_start), measure)
}

// Returns none for a unit that has no bands.
spec fn banding_of(unit: Unit, span: Scale, offsets: Offsets, options: Options) -> Banding? {
  band_unit = try units.band_unit_of(unit.kind)
  Banding { scale: span, offsets, unit: band_unit, locale: options.locale, gap: options.gap }
}

spec fn style_of(unit: Unit, wording: Wording, options: Options) -> Style {
  Style {
    grid: units.grid_of(unit, options.week_start),
    kind: unit.kind,
    wording,
    locale: options.locale,
    gap: options.gap,
    start_overhang: options.start_overhang,
    end_overhang: options.end_overhang,
  }
}

// This is inline so that the guards in `choose` can rely on what it checks.
inline fn check_arguments(start: Moment, end: Moment, length: F64, options: Options)
    fails BadArgument {
  if end <= start { fail :empty_span }
  if not (length >= 0.0 and length.is_finite()) { fail :bad_length }
  if not (options.gap >= 0.0 and options.gap.is_finite()) { fail :bad_gap }
  if not (options.minor_spacing > 0.0 and options.minor_spacing.is_finite()) {
    fail :bad_minor_spacing
  }

  if options.start_overhang is some(overhang) and not (overhang >= 0.0 and overhang.is_finite()) {
    fail :bad_start_overhang
  }

  if options.end_overhang is some(overhang) and not (overhang >= 0.0 and overhang.is_finite()) {
    fail :bad_end_overhang
  }
}
