// Chooses ticks for a time axis on real calendar boundaries, in wording that shortens to fit. Start
// with `choose`.

pub module

part src/specs/contract

// No span, length, table or width may crash the program that draws the chart.
must only panic explicitly

import ./src/bands as band_row { Banding }
import ./src/calendar
import ./src/labels
import ./src/locale as locales
import ./src/minor as minors
import ./src/offsets as clocks
import ./src/scale as scales { Scale }
import ./src/tick_row { Style }
import ./src/units
import ./src/wording as words

pub type Offset = clocks.Offset
pub type Change = clocks.Change
pub type Offsets = clocks.Offsets
pub type BadTable = clocks.BadTable
pub type OutsideTable = clocks.OutsideTable

pub type Locale = locales.Locale
pub type LocaleParts = locales.LocaleParts
pub type DayPatterns = locales.DayPatterns
pub type ClockStyle = locales.ClockStyle
pub type HalfDays = locales.HalfDays
pub type BadLocale = locales.BadLocale
pub type LocalePart = locales.LocalePart
pub type LocaleProblem = locales.LocaleProblem

pub type Unit = units.Unit
pub type Kind = units.Kind
pub type Weekday = calendar.Weekday
pub type Wording = words.Wording
pub type Tick = scales.Tick
pub type Label = labels.Label
pub type LabeledTick = tick_row.LabeledTick
pub type Band = band_row.Band
pub type BadWidth = labels.BadWidth

// Distances are in the same units as the axis's length, and the defaults suit pixels.
pub data Options {
  // The least room between two labels.
  gap: F64 = 8.0,
  // The least distance between a minor tick and any other tick, labeled or minor.
  minor_spacing: F64 = 8.0,
  week_start: Weekday = :monday,
  // The language and the clock that labels are written in.
  locale: Locale = Locale.default(),
  // How far a tick's label may reach past each end of the axis, or none for no limit. A label that
  // would reach further slides inward, and has to fit there.
  start_overhang: F64? = none,
  end_overhang: F64? = none,
}

// Another package can't print a record that holds a locale without this.
pub Options is Shown {
  fn text(self) -> Text {
    var fields = "gap: {@gap}, minor_spacing: {@minor_spacing}"
    fields.add(", week_start: {@week_start}, locale: {@locale}")
    if @start_overhang is some(overhang) { fields.add(", start_overhang: {overhang}") }
    if @end_overhang is some(overhang) { fields.add(", end_overhang: {overhang}") }
    "Options \{ {fields} }"
  }
}

// Each list is in order of time.
pub data Axis {
  unit: Unit,
  wording: Wording,
  labeled: List<LabeledTick>,
  // This is none if there's no room for a finer unit.
  minor_unit: Unit?,
  // The ticks of the minor unit, apart from those that are labeled.
  minor: List<Tick>,
  // These are days if the unit is under a day, and years if it's under a year. Otherwise there are
  // none.
  bands: List<Band>,
}

pub type BadArgument =
  | empty_span
  | bad_length
  | bad_gap
  | bad_minor_spacing
  | bad_start_overhang
  | bad_end_overhang

pub BadArgument is Shown {
  fn text(self) -> Text {
    match self {
      :empty_span => "the span must end after it starts"
      :bad_length => "the length must be a finite number, and not negative"
      :bad_gap => "the gap must be a finite number, and not negative"
      :bad_minor_spacing => "the minor spacing must be a finite number above 0"
      :bad_start_overhang => "the overhang at the start must be a finite number, and not negative"
      :bad_end_overhang => "the overhang at the end must be a finite number, and not negative"
    }
  }
}

// Lays out an axis that has `start` at position 0 and `end` at position `length`. `measure` returns
// the width of a label's text.
//
// The result has the finest unit whose labels fit, in the fullest wording that fits. A unit that
// has bands also needs a tick in one that has a label, unless the span is all in one band's day or
// year. The result is none if no unit fits.
//
// A table from `Offsets.of_zone` has to cover the whole span, or this fails with `OutsideTable`.
//
// src/specs/contract.stet defines the terms that the claims use.
pub fn choose(
  start: Moment,
  end: Moment,
  length: F64,
  offsets: Offsets,
  measure: fn(Str) -> F64,
  options: Options = Options {},
) -> Axis? fails BadArgument | OutsideTable | BadWidth {
  spec span = Scale { start: start.micros(), end: end.micros(), length }
  spec request = Request { span, offsets, options }
  claim terminates

  // Failures: it fails only for a bad argument, a span that the table doesn't cover or a bad width.
  claim (fails BadArgument) == not are_valid(start, end, length, options)
  claim (fails OutsideTable)
    == (are_valid(start, end, length, options) and not clocks.covers(offsets, start, end))
  claim if fails OutsideTable(problem) { problem.describes(offsets) }
  claim if fails BadWidth(problem) { problem.is_fair(options.gap, measure) }

  // The choice: the labels fit and keep the rule about dates, and no finer unit or fuller wording
  // would. If any would, there's an axis.
  claim if succeeds and result is some(axis) { request.labels_fit(axis, measure) }
  claim if succeeds and result is some(axis) { request.keeps_date_rule(axis) }
  claim if succeeds { request.nothing_better_fits(result, measure) }

  // Where labels go: each of the unit's ticks has one, centered on it unless that would pass a
  // limit. They keep the gap, and none passes a limit or slides off its tick.
  claim if succeeds and result is some(axis) { request.labels_every_tick(axis) }
  claim if succeeds and result is some(axis) { request.labels_are_at_ticks(axis, measure) }
  claim if succeeds and result is some(axis) { tick_row.are_apart(axis.labeled, options.gap) }
  claim if succeeds and result is some(axis) { request.labels_are_within_overhangs(axis) }
  claim if succeeds and result is some(axis) and length <= 1e30 {
    every each in axis.labeled { each.label.left <= each.tick.position <= each.label.right }
  }

  // What labels say: two showings of a time differ, and on the 12-hour clock the row says whether
  // each tick is before noon.
  claim if succeeds and result is some(axis) { tick_row.are_told_apart(axis.labeled, offsets) }
  claim if succeeds and result is some(axis) { request.labels_tell_noon(axis) }

  // Minor ticks: they're the unlabeled ticks of the finest unit that has room, and none is nearer
  // than the spacing to any other tick.
  claim if succeeds and result is some(axis) { request.has_minor_ticks(axis) }
  claim if succeeds and result is some(axis) { request.no_finer_minor_unit_fits(axis) }
  claim if succeeds and result is some(axis) {
    minors.ticks_keep_spacing(axis.minor, axis.labeled, options.minor_spacing)
  }

  // Where bands go: they cover the span, a day or a year to each. Their labels are centered, and
  // clear of the bands' edges, of each other and of the axis's ends.
  claim if succeeds and result is some(axis) { request.bands_cover_span(axis) }
  claim if succeeds and result is some(axis) { band_labels_are_centered(axis, measure) }
  claim if succeeds and result is some(axis) { request.band_labels_are_clear(axis) }

  // What bands say: each names its own day or year, and is blank only if no wording fits it. Whole
  // days share the fullest wording that they can, or else each band gets its own fullest.
  claim if succeeds and result is some(axis) { request.bands_name_their_dates(axis) }
  claim if succeeds and result is some(axis) { request.bands_are_fully_worded(axis, measure) }

  check_arguments(start, end, length, options)
  clocks.check_covers(offsets, start, end)
  scale = Scale { start: start.micros(), end: end.micros(), length }

  // A coarser unit doesn't always fit when a finer one does, so this can't be a binary search.
  for tried, unit in Unit.all {
    invariant every finer: Unit {
      every wording: Wording {
        if Int(finer) < tried { not request.allows(finer, wording, measure) }
      }
    }

    (wording, row) = fullest_row(scale, offsets, unit, options, measure) else continue

    // Every wording has the same ticks and bands, so no shorter one would be dated either.
    bands = dated_bands(scale, offsets, unit, row, options, measure) else continue
    (minor_unit, minor) =
      minors.subdivide(scale, offsets, row, unit, options.week_start, options.minor_spacing)
    return Axis { unit, wording, labeled: row, minor_unit, minor, bands }
  }

  none
}

// Labels the unit's ticks in the fullest wording that fits, or returns none if none does.
fn fullest_row(
  scale: Scale,
  offsets: Offsets,
  unit: Unit,
  options: Options,
  measure: fn(Str) -> F64,
) -> (Wording, List<LabeledTick>)? fails BadWidth {
  require options.gap >= 0.0

  grid = units.grid_of(unit, options.week_start)
  for wording in Wording.all {
    style = Style {
      grid,
      kind: unit.kind,
      wording,
      locale: options.locale,
      gap: options.gap,
      start_overhang: options.start_overhang,
      end_overhang: options.end_overhang,
    }

    row = tick_row.label_ticks(scale, offsets, style, measure) else continue
    return (wording, row)
  }

  none
}

// Returns the bands to go with a unit's row, or none if they'd break the rule about dates. A unit
// that has no bands can't break it.
fn dated_bands(
  scale: Scale,
  offsets: Offsets,
  unit: Unit,
  row: [LabeledTick],
  options: Options,
  measure: fn(Str) -> F64,
) -> List<Band>? fails BadWidth {
  spec grid = units.grid_of(unit, options.week_start)
  proved require tick_row.lists_every_tick(row, offsets, grid, scale.start, scale.end + 1)
  proved require tick_row.are_in_order(row)

  band_unit = units.band_unit_of(unit.kind) else return some([])
  banding = Banding { scale, offsets, unit: band_unit, locale: options.locale, gap: options.gap }
  bands = banding.lay_out(measure)
  proof band_row.row_is_dated_as_grid_is(banding, bands, row, grid, measure)
  if banding.decide_row_is_dated(bands, row) { bands } else { none }
}

// This is inline so that the guards in `choose` can rely on what it checks.
inline fn check_arguments(start: Moment, end: Moment, length: F64, options: Options)
    fails BadArgument {
  if end <= start { fail :empty_span }
  if not (length >= 0.0 and length.is_finite()) { fail :bad_length }
  if not (options.gap >= 0.0 and options.gap.is_finite()) { fail :bad_gap }
  if not (options.minor_spacing > 0.0 and options.minor_spacing.is_finite()) {
    fail :bad_minor_spacing
  }

  if options.start_overhang is some(overhang) and not (overhang >= 0.0 and overhang.is_finite()) {
    fail :bad_start_overhang
  }

  if options.end_overhang is some(overhang) and not (overhang >= 0.0 and overhang.is_finite()) {
    fail :bad_end_overhang
  }
}
