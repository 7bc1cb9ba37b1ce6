// Ways to lay out an axis and to read it back, which the tests of whole axes share.
import ticks { Axis, Offsets, Options }
import ../src/samples { moment, seven_each }

// The times are in UTC, and to the minute, as in "2027-03-01T09:00".
pub fn in_utc(start: Str, end: Str, length: F64, options: Options = Options {}) -> Axis? {
  (first, last) = (moment("{start}:00Z"), moment("{end}:00Z"))
  ticks.choose(first, last, length, Offsets.utc(), seven_each, options)
}

// Returns the ticks' labels. They're separated by bars, since a label may have a comma.
pub fn texts(axis: Axis?) -> Text {
  axis?.labeled.map(each => each.label.text).join(" | ") else "nothing fits"
}

// Returns the bands' labels, with a question mark for a band that has none.
pub fn band_texts(axis: Axis?) -> Text {
  axis?.bands.map(band => band.label?.text else "?").join(" | ") else "nothing fits"
}

// Returns both rows, as a reader sees them.
pub fn rows(axis: Axis?) -> Text {
  if axis is none { "nothing fits" } else { "{texts(axis)} over [{band_texts(axis)}]" }
}
