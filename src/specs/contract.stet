// The terms of the claims on `choose`, in the same order. Those that take `measure` are kept apart
// from the rest, which are also proved for a measuring function that has effects.
part of ticks

// What `choose` was asked for.
spec data Request { span: Scale, offsets: Offsets, options: Options }

spec fn are_valid(start: Moment, end: Moment, length: F64, options: Options) -> Bool {
  start < end
    and Scale { start: start.micros(), end: end.micros(), length }.is_valid()
    and 0.0 <= options.gap < F64.infinity()
    and 0.0 < options.minor_spacing < F64.infinity()
    and 0.0 <= (options.start_overhang else 0.0) < F64.infinity()
    and 0.0 <= (options.end_overhang else 0.0) < F64.infinity()
}

// Says whether the axis has the labels of its unit and wording, and they fit.
spec fn Request.labels_fit(self, axis: Axis, measure: fn(Str) -> F64) -> Bool {
  style = style_of(axis.unit, axis.wording, @options)
  tick_row.has_labels(axis.labeled, @span, @offsets, style, measure)
    and tick_row.fits(@span, @offsets, style, measure)
}

// If the span goes beyond one day or year, a labeled tick is in a band that names its own.
spec fn Request.keeps_date_rule(self, axis: Axis) -> Bool {
  banding = @banding_of(axis.unit) else return true
  banding.row_is_dated(axis.bands, axis.labeled)
}

// If any unit and wording would do, there's an axis, and it's in those or in ones that come first.
spec fn Request.nothing_better_fits(self, found: Axis?, measure: fn(Str) -> F64) -> Bool {
  every unit: Unit {
    every wording: Wording {
      if @allows(unit, wording, measure) {
        found is some(axis)
          and (Int(axis.unit) < Int(unit)
            or (axis.unit == unit and Int(axis.wording) <= Int(wording)))
      }
    }
  }
}

spec fn Request.allows(self, unit: Unit, wording: Wording, measure: fn(Str) -> F64) -> Bool {
  tick_row.fits(@span, @offsets, style_of(unit, wording, @options), measure)
    and @unit_is_dated(unit, measure)
}

// A unit that has bands will do only if they can give the day or year of one of its ticks.
spec fn Request.unit_is_dated(self, unit: Unit, measure: fn(Str) -> F64) -> Bool {
  banding = @banding_of(unit) else return true
  banding.grid_is_dated(units.grid_of(unit, @options.week_start), measure)
}

// Says whether the labeled ticks are all of the unit's and no others, in order and in their places.
spec fn Request.labels_every_tick(self, axis: Axis) -> Bool {
  grid = units.grid_of(axis.unit, @options.week_start)
  tick_row.lists_every_tick(axis.labeled, @offsets, grid, @span.start, @span.end + 1)
    and tick_row.are_in_order(axis.labeled)
    and every each in axis.labeled { @span.places(@offsets, each.tick) }
}

// Says whether each label has its measured width, and is centered on its tick or stops at a limit.
spec fn Request.labels_are_at_ticks(self, axis: Axis, measure: fn(Str) -> F64) -> Bool {
  style = style_of(axis.unit, axis.wording, @options)
  every each in axis.labeled { tick_row.is_at_tick(each, @span.length, style, measure) }
}

spec fn Request.labels_are_within_overhangs(self, axis: Axis) -> Bool {
  every each in axis.labeled {
    tick_row.is_within(each.label, @span.length, @options.start_overhang, @options.end_overhang)
  }
}

spec fn Request.labels_tell_noon(self, axis: Axis) -> Bool {
  tick_row.tell_noon(axis.labeled, @offsets, style_of(axis.unit, axis.wording, @options))
}

// Says whether the minor unit has room, and the minor ticks are those of its that have no label.
spec fn Request.has_minor_ticks(self, axis: Axis) -> Bool {
  unit = axis.minor_unit else return axis.minor.is_empty()
  grid = units.grid_of(unit, @options.week_start)
  labeled_grid = units.grid_of(axis.unit, @options.week_start)
  @allows_minor(unit, axis.unit)
    and minors.are_minor(axis.minor, @span, @offsets, grid, labeled_grid)
}

spec fn Request.no_finer_minor_unit_fits(self, axis: Axis) -> Bool {
  every finer: Unit {
    if @allows_minor(finer, axis.unit) { axis.minor_unit is some(unit) and Int(unit) <= Int(finer) }
  }
}

// Says whether a unit subdivides the labeled one, and their ticks together keep the spacing.
spec fn Request.allows_minor(self, unit: Unit, labeled_unit: Unit) -> Bool {
  grid = units.grid_of(unit, @options.week_start)
  labeled_grid = units.grid_of(labeled_unit, @options.week_start)
  units.subdivides(unit, labeled_unit)
    and minors.grids_keep_spacing(@span, @offsets, grid, labeled_grid, @options.minor_spacing)
}

// Says whether the bands cover the span, and each is within one day or year and as long as it can
// be.
spec fn Request.bands_cover_span(self, axis: Axis) -> Bool {
  banding = @banding_of(axis.unit) else return true
  banding.are_bands(axis.bands)
}

spec fn band_labels_are_centered(axis: Axis, measure: fn(Str) -> F64) -> Bool {
  every band in axis.bands { band_row.centers_label(band, measure) }
}

// Says whether the bands' labels don't overlap, keep half the gap from their bands' edges, and are
// inside the axis whatever the overhangs.
spec fn Request.band_labels_are_clear(self, axis: Axis) -> Bool {
  band_row.labels_are_apart(axis.bands) and every band in axis.bands {
    band_row.holds_label(band, @options.gap) and band_row.is_label_inside(band, @span.length)
  }
}

spec fn Request.bands_name_their_dates(self, axis: Axis) -> Bool {
  banding = @banding_of(axis.unit) else return true
  every band in axis.bands { banding.is_named(band) }
}

spec fn Request.bands_are_fully_worded(self, axis: Axis, measure: fn(Str) -> F64) -> Bool {
  banding = @banding_of(axis.unit) else return true
  banding.are_blank_only_if_narrow(axis.bands, measure)
    and banding.are_fully_worded(axis.bands, measure)
    and banding.share_a_wording(axis.bands, measure)
    and banding.are_worded_alone(axis.bands, measure)
}

// The code builds its own Style and Banding. These two are kept apart from that, so that one slip
// can't change both.
spec fn style_of(unit: Unit, wording: Wording, options: Options) -> Style {
  Style {
    grid: units.grid_of(unit, options.week_start),
    kind: unit.kind,
    wording,
    locale: options.locale,
    gap: options.gap,
    start_overhang: options.start_overhang,
    end_overhang: options.end_overhang,
  }
}

// Returns none for a unit that has no bands.
spec fn Request.banding_of(self, unit: Unit) -> Banding? {
  band_unit = try units.band_unit_of(unit.kind)
  Banding {
    scale: @span,
    offsets: @offsets,
    unit: band_unit,
    locale: @options.locale,
    gap: @options.gap,
  }
}
