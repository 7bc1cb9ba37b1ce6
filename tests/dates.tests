// Telling which day or year an axis shows, when its bands have little room.
import ticks { Axis, DayPatterns, Locale, LocaleParts, Offsets, Options }
import ../src/samples { moment }

fn seven_each(text: Str) -> F64 { 7.0 * F64(text.char_count()) }

fn in_utc(start: Str, end: Str, length: F64, options: Options = Options {}) -> Axis {
  (first, last) = (moment("{start}:00Z"), moment("{end}:00Z"))
  ticks.choose(first, last, length, Offsets.utc(), seven_each, options) else panic("nothing fits")
}

fn with_day_bands(full: Str, others: Str) -> Options {
  day_bands = DayPatterns { full, medium: others, short: others, terse: others }
  Options { locale: Locale.new(LocaleParts { day_bands }) }
}

fn Axis.band_texts(self) -> Text { @bands.map(band => band.label?.text else "?").join(", ") }

// In this locale, the full wording is the widest on 30 September, and the narrowest on 1 October.
fn into_october(until: Str, length: F64) -> Axis {
  in_utc("2027-09-30T00:00", "2027-10-01T{until}", length, with_day_bands("%e %B", "%d/%m/%Y"))
}

test "a day that's cut short gets a fuller wording than the whole days, if no other fits it" {
  expect into_october("20:00", 165.0).bands.filter_map(band => band.label) == [
    ticks.Label { text: "30/09/2027", left: 10.0, right: 80.0 },
    ticks.Label { text: "1 October", left: 96.0, right: 159.0 },
  ]
}

test "it keeps the whole days' wording if that fits, and is blank if none does" {
  expect into_october("21:00", 168.75).band_texts() == "30/09/2027, 01/10/2027"
  expect into_october("18:00", 157.5).band_texts() == "30/09/2027, ?"
}
