// README.md's way to keep a good table while a chart pans without limit. The two functions here
// are the README's own, word for word.
import ticks { Axis, Offsets, OutsideTable }
import zone
import ../src/samples { moment, table_of, zone_of }

fn width_of(text: Str) -> F64 { 7.0 * F64(text.char_count()) }

// The chart keeps `offsets` from one frame to the next.
fn axis_for(place: zone.Zone, edit offsets: Offsets, start: Moment, end: Moment) -> Axis? {
  ticks.choose(start, end, 800.0, offsets, width_of) catch OutsideTable(_) {
    spare = end - start
    offsets = Offsets.of_zone(place, start - spare, end + spare)
    ticks.choose(start, end, 800.0, offsets, width_of)
  }
}

test "a chart that pans for a year, in either direction, always has the zone's own axis" {
  step = each(31h, -31h)
  place = zone_of("America/New_York")
  centuries = table_of("America/New_York")
  var start = moment("2027-01-01T00:00:00-05:00")
  var offsets = Offsets.of_zone(place, start, start + 48h)
  for _ in 0..300 {
    expect axis_for(place, edit offsets, start, start + 48h)
      == ticks.choose(start, start + 48h, 800.0, centuries, width_of)
    start += step
  }
}

test "a chart can zoom out to all of time" {
  place = zone_of("America/New_York")
  var offsets = Offsets.of_zone(place, Moment.epoch(), Moment.epoch() + 1h)
  reach = 1us * (1 << 59)
  expect axis_for(place, edit offsets, Moment.epoch() - reach, Moment.epoch() + reach)?.unit.kind
    == :year
}
