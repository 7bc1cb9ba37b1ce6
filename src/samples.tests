// Times and zones that several modules' tests use.
import time
import tzdata
import ./offsets { Offsets }

pub fn moment(text: Str) -> Moment { time.parse(text) else panic("a test has a bad time") }

// Returns a real zone's table, for the years 1850 to 2050.
pub fn table_of(name: Str) -> Offsets {
  place = tzdata.load(name) else panic("a test has a bad zone")
  Offsets.of_zone(place, moment("1850-01-01T00:00:00Z"), moment("2050-01-01T00:00:00Z"))
}
