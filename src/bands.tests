import ./samples { moment, seven_each, table_of }

// Returns each band's label and its length in minutes. Every character is 7 wide, and the gap is 8.
fn row(place: Str, unit: BandUnit, start: Str, end: Str, length: F64) -> Text {
  scale = Scale { start: moment(start).micros(), end: moment(end).micros(), length }
  offsets = table_of(place)
  locale = Locale.default()
  bands = Banding { scale, offsets, unit, locale, gap: 8.0 }.lay_out(seven_each)
  bands.map(band => "{band.label?.text else "?"} ({(band.end - band.start) / 1m})").join(", ")
}

fn long_weekend(length: F64) -> Text {
  row("Europe/London", :day, "2027-03-27T12:00:00Z", "2027-03-30T00:00:00+01:00", length)
}

test "whole days share a wording, and a part of one may have a shorter one or none" {
  expect long_weekend(900.0)
    == "Saturday 27 March 2027 (720), Sunday 28 March 2027 (1380), Monday 29 March 2027 (1440)"
  expect long_weekend(600.0)
    == "Sat 27 Mar 2027 (720), Sunday 28 March 2027 (1380), Monday 29 March 2027 (1440)"

  // Monday's full name would fit, but Sunday is an hour shorter.
  expect long_weekend(370.0) == "27 Mar (720), Sun 28 Mar 2027 (1380), Mon 29 Mar 2027 (1440)"
  expect long_weekend(230.0) == "? (720), 28 Mar 2027 (1380), 29 Mar 2027 (1440)"
}

test "a year's band is as long as the year" {
  expect row("Asia/Tokyo", :year, "2027-12-31T14:00:00Z", "2029-12-31T15:00:00Z", 200.0)
    == "? (60), 2028 ({366 * 1440}), 2029 ({365 * 1440})"
}

test "a skipped day has no band" {
  expect row("Pacific/Apia", :day, "2011-12-29T00:00:00-10:00", "2012-01-01T00:00:00+14:00", 200.0)
    == "29 Dec 2011 (1440), 31 Dec 2011 (1440)"
}

test "a day that the clock goes back into gets a second band" {
  start = "2010-11-06T23:00:00-02:30"
  expect row("America/St_Johns", :day, start, "2010-11-07T01:00:00-03:30", 180.0)
    == "6 Nov (60), ? (1), 6 Nov (59), 7 Nov (60)"
}

test "a last day that's cut short doesn't hold the whole days back" {
  expect row("UTC", :day, "2027-03-01T00:00:00Z", "2027-03-02T08:00:00Z", 240.0)
    == "Monday 1 March 2027 (1440), 2 Mar (480)"
}

test "nor does the second band of a day that the clock goes back into" {
  start = "2010-11-06T00:00:00-02:30"
  expect row("America/St_Johns", :day, start, "2010-11-08T00:00:00-03:30", 2940.0)
    == "Saturday 6 November 2010 (1440), ? (1), 6 Nov (59), Sunday 7 November 2010 (1440)"
}

test "whole days share a wording even if a shorter one is wider than a fuller one" {
  scale = Scale {
    start: moment("2027-03-01T00:00:00Z").micros(),
    end: moment("2027-03-04T00:00:00Z").micros(),
    length: 400.0,
  }

  // Only Monday has room for the full wording, and only Monday has none for the next.
  widths = Map.of_pairs([("Monday 1 March 2027", 100.0), ("Mon 1 Mar 2027", 200.0)])
  offsets = Offsets.utc()
  locale = Locale.default()
  banding = Banding { scale, offsets, unit: :day, locale, gap: 8.0 }
  bands = banding.lay_out(text => widths.get(text) else seven_each(text))
  expect bands.filter_map(band => band.label?.text) == ["1 Mar 2027", "2 Mar 2027", "3 Mar 2027"]
}
