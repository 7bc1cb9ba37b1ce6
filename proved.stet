// The claims on `choose` are proved for the measuring functions that the project passes to it.
// The first two here stand for every function that a user might pass.
import zone
import ./src/offsets { matches_zone }
import ./ticks { Axis, BadArgument, BadTable, BadWidth, Offsets, Options, OutsideTable }

// This gives any series of answers, even two widths for one text. The claims that speak of a text's
// width leave it out.
pub fn choose_with_any_widths(
  start: Moment,
  end: Moment,
  length: F64,
  offsets: Offsets,
  edit widths: List<F64>,
  options: Options,
) -> Axis? fails BadArgument | OutsideTable | BadWidth {
  ticks.choose(start, end, length, offsets, _ => widths.pop() else 0.0, options)
}

// This gives each text any width, and always the same one.
pub fn choose_with_any_font(
  start: Moment,
  end: Moment,
  length: F64,
  offsets: Offsets,
  widths: Map<Text, F64>,
  usual_width: F64,
  options: Options,
) -> Axis? fails BadArgument | OutsideTable | BadWidth {
  ticks.choose(start, end, length, offsets, text => widths.get(text) else usual_width, options)
}

// This makes a zone's table for one span, and uses it for any other.
pub fn choose_in_zone(
  place: zone.Zone,
  table_start: Moment,
  table_end: Moment,
  start: Moment,
  end: Moment,
  length: F64,
  edit widths: List<F64>,
  options: Options,
) -> (Offsets, Axis?) fails BadTable | BadArgument | OutsideTable | BadWidth {
  // No tick shows a time that the zone's clocks don't.
  claim if succeeds and result.1 is some(axis) {
    (every each in axis.labeled { has_offset_of(place, each.tick) })
      and every tick in axis.minor { has_offset_of(place, tick) }
  }

  // What `choose` claims of the table's clock, such as its bands and repeats, is true of the
  // zone's.
  claim if succeeds { matches_zone(result.0, place, start, end) }

  // A span within the table's is never refused because of the table, and no other is accepted.
  spec is_within = table_start <= start and end <= table_end
  claim if succeeds { is_within }
  claim if fails OutsideTable(problem) {
    not is_within and problem == OutsideTable { start: table_start, end: table_end }
  }

  offsets = Offsets.of_zone(place, table_start, table_end)
  (offsets, choose_with_any_widths(start, end, length, offsets, edit widths, options))
}

spec fn has_offset_of(place: zone.Zone, tick: ticks.Tick) -> Bool {
  tick.offset == Duration.from_seconds(place.offset_at(tick.at).seconds)
}
