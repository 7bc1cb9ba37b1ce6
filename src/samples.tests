// The times, zones and font that the tests share.
import time
import tzdata
import zone
import ./offsets { Offsets }

pub fn moment(text: Str) -> Moment { time.parse(text) else panic("a test has a bad time") }

pub fn zone_of(name: Str) -> zone.Zone { tzdata.load(name) else panic("a test has a bad zone") }

// Returns a real zone's table, for the years 1850 to 2050.
pub fn table_of(name: Str) -> Offsets {
  Offsets.of_zone(zone_of(name), moment("1850-01-01T00:00:00Z"), moment("2050-01-01T00:00:00Z"))
}

// Measures a text as if each character were 7 wide.
pub fn seven_each(text: Str) -> F64 { 7.0 * F64(text.char_count()) }
