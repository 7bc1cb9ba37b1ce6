import zone
import ./src/samples { moment, seven_each, table_of, zone_of }
import ./tests/helpers { band_texts, texts }

fn axis_in(place: Str, start: Str, end: Str, length: F64, options: Options = Options {}) -> Axis {
  choose(moment(start), moment(end), length, table_of(place), seven_each, options)
    else panic("nothing fits")
}

test "ten seconds" {
  axis = axis_in("UTC", "2027-03-01T09:59:55Z", "2027-03-01T10:00:05Z", 400.0)
  expect axis.unit == :two_seconds and axis.wording == :full
  expect texts(axis) == "09:59:56 | 09:59:58 | 10:00:00 | 10:00:02 | 10:00:04"
  expect axis.labeled[0] == LabeledTick {
    tick: Tick { at: moment("2027-03-01T09:59:56Z"), position: 40.0, offset: 0s },
    label: Label { text: "09:59:56", left: 12.0, right: 68.0 },
  }
}

test "ten decades, with a tick at each end" {
  axis = axis_in("Europe/Paris", "1930-01-01T00:00:00Z", "2030-01-01T00:00:00+01:00", 400.0)
  expect texts(axis) == "1930 | 1940 | 1950 | 1960 | 1970 | 1980 | 1990 | 2000 | 2010 | 2020 | 2030"
  expect axis.labeled[0].tick.position == 0.0 and axis.labeled[10].tick.position == 400.0
}

fn spring(length: F64) -> Text {
  (start, end) = ("2028-02-01T00:00:00Z", "2028-04-01T00:00:00Z")
  texts(axis_in("UTC", start, end, length, Options { gap: 200.0 }))
}

test "the wording shortens before the unit grows" {
  expect spring(1450.0)
    == "Tuesday 1 February | Tuesday 15 February | Wednesday 1 March | Wednesday 15 March | Saturday 1 April"
  expect spring(1200.0) == "Tue 1 Feb | Tue 15 Feb | Wed 1 Mar | Wed 15 Mar | Sat 1 Apr"
  expect spring(1050.0) == "1 Feb | 15 Feb | 1 Mar | 15 Mar | 1 Apr"
  expect spring(980.0) == "1 Feb | 15 | 1 Mar | 15 | 1 Apr"
  expect spring(600.0) == "February | March | April"
  expect spring(480.0) == "Feb | Mar | Apr"
  expect spring(400.0) == "April"
}

test "a terse row spells out its first tick, unless it spells out the second" {
  expect texts(axis_in("UTC", "2027-03-29T00:00:00Z", "2027-04-02T00:00:00Z", 150.0))
    == "29 Mar | 30 | 31 | 1 Apr | 2"
  expect texts(axis_in("UTC", "2027-03-31T00:00:00Z", "2027-04-04T00:00:00Z", 150.0))
    == "31 | 1 Apr | 2 | 3 | 4"
}

test "a first tick isn't left terse if the clock jumps before the second" {
  (place, start, span, length, expected) = each(
    // ":30, 03:00" would be read as 02:30, which the clock skipped.
    ("America/New_York", "2027-03-14T01:20:00-05:00", 150m, 205.0, "03:00 | 04:00"),
    // ":45A, 01:00:00B" would be read as 00:59:45.
    ("America/New_York", "2027-11-07T01:59:40-04:00", 1m, 240.0, "01:00:00 EST | 01:00:30 EST"),
    // This clock goes from 02:45 to 03:45, so ":30, 03:45" would be read as 03:30.
    ("Pacific/Chatham", "2027-09-26T02:25:00+12:45", 1h, 160.0, "02:30 | 04:00"),
  )

  axis = choose(moment(start), moment(start) + span, length, table_of(place), seven_each)
  expect texts(axis) == expected
}

test "labels fit with nothing to spare, and not with less" {
  start = "2027-01-01T00:00:00Z"
  end = "2027-01-01T07:00:00Z"
  expect axis_in("UTC", start, end, 7.0 * 43.0).wording == :full
  expect axis_in("UTC", start, end, 7.0 * 43.0 - 0.001).wording == :terse
}

test "what fits with nothing to spare still fits while the axis is panned" {
  start = moment("2027-03-01T09:00:00Z") + 1ms * each(0..20)

  // A second is 64 long, and "09:00:01" and the gap take 56 + 8.
  expect choose(start, start + 10s, 640.0, Offsets.utc(), seven_each)?.wording == :full

  // A minute is 8 long, which is the minor spacing.
  expect choose(start, start + 1h, 480.0, Offsets.utc(), seven_each)?.minor_unit == :minute
}

test "weeks start on the day that's asked for" {
  start = "2027-03-01T00:00:00Z"
  end = "2027-03-29T00:00:00Z"
  expect texts(axis_in("UTC", start, end, 320.0))
    == "Mon 1 Mar | Mon 8 Mar | Mon 15 Mar | Mon 22 Mar | Mon 29 Mar"
  expect texts(axis_in("UTC", start, end, 320.0, Options { week_start: :sunday }))
    == "Sun 7 Mar | Sun 14 Mar | Sun 21 Mar | Sun 28 Mar"
}

fn autumn_night(length: F64) -> Text {
  (start, end) = ("2027-11-07T00:00:00-04:00", "2027-11-07T03:00:00-05:00")
  texts(axis_in("America/New_York", start, end, length))
}

test "a repeated hour's labels differ in every wording" {
  expect autumn_night(300.0) == "00:00 | 01:00 EDT | 01:00 EST | 02:00 | 03:00"
  expect autumn_night(220.0) == "00:00 | 01:00A | 01:00B | 02:00 | 03:00"
  expect autumn_night(160.0) == "00:00 | 01A | 01B | 02 | 03"
  expect autumn_night(360.0) == "00:00 | :30 | 01:00A | :30A | :00B | :30B | 02:00 | :30 | 03:00"
}

test "a repeated midnight can rule out every unit of hours" {
  havana = zone_of("America/Havana")
  start = moment("2027-11-06T12:00:00-04:00")
  end = moment("2027-11-07T12:00:00-05:00")
  axis = choose(start, end, 500.0, Offsets.of_zone(havana, start, end), seven_each)
  expect texts(axis) == "Sunday 7 November"
  expect band_texts(axis) == "2027"
}

test "a clock that goes back across midnight shows it twice, and gives the day before two bands" {
  (start, end) = ("2010-11-06T23:00:00-02:30", "2010-11-07T01:00:00-03:30")
  axis = axis_in("America/St_Johns", start, end, 225.0)
  expect texts(axis) == "23:00 | 00:00 NDT | 00:00 NST | 01:00"
  expect axis.bands.map(band => band.right) == [75.0, 76.25, 150.0, 225.0]
  expect band_texts(axis) == "6 Nov | ? | 6 Nov | 7 Nov"
}

// Lays out two hours with a table that's made for just those hours.
fn two_hours_in(place: zone.Zone, start: Moment) -> Text {
  offsets = Offsets.of_zone(place, start, start + 2h)
  texts(choose(start, start + 2h, 180.0, offsets, seven_each, Options { gap: 40.0 }))
}

test "a span in the middle of a repeated day is marked" {
  sitka = zone_of("America/Sitka")
  change = sitka.next_change(moment("1867-10-01T00:00:00Z")) else panic("no change")
  expect two_hours_in(sitka, change - 12h) == "04:00A | 05:00A"
  expect two_hours_in(sitka, change + 12h) == "04:00B | 05:00B"
}

test "both ends of the longest repeat that a table can hold are marked" {
  change = moment("2027-03-02T00:00:00Z")
  place = zone.Zone.from_changes(zone.Offset { seconds: 86_399, name: "East" }, [
    (change, zone.Offset { seconds: -86_399, name: "West" }),
  ])

  // The clock goes back by two seconds less than two days.
  repeat = 48h - 2s
  first = change - repeat
  last = change + repeat - 1ms
  early = choose(first - 1ms, first, 200.0, Offsets.of_zone(place, first - 1ms, first), seven_each)
  late = choose(last, last + 1ms, 200.0, Offsets.of_zone(place, last, last + 1ms), seven_each)
  expect texts(early) == "00:00:00.999 | 00:00:01.000 East"
  expect texts(late) == "23:59:58.999 West | 23:59:59.000"
}

test "minor ticks are the finest that have room, and skip the labeled ones" {
  start = "2028-02-01T00:00:00Z"
  end = "2028-04-01T00:00:00Z"
  days = axis_in("UTC", start, end, 480.0, Options { gap: 200.0 })
  expect days.unit == :month and days.minor_unit == :day and days.minor.size == 28 + 30

  halves = axis_in("UTC", start, end, 479.0, Options { gap: 200.0 })
  expect halves.minor_unit == :half_month
  expect halves.minor.map(tick => tick.at)
    == [moment("2028-02-15T00:00:00Z"), moment("2028-03-15T00:00:00Z")]

  bare = axis_in("UTC", start, end, 480.0, Options { gap: 200.0, minor_spacing: 200.0 })
  expect bare.minor_unit is none and bare.minor.is_empty()
}

// The clocks go from 00:00 to 01:00 on the 5th, so that day's tick is on no unit of several hours.
fn santiago(length: F64, minor_spacing: F64 = 8.0) -> Axis {
  (start, end) = ("2027-09-04T00:00:00-04:00", "2027-09-06T00:00:00-03:00")
  axis_in("America/Santiago", start, end, length, Options { gap: 50.0, minor_spacing })
}

test "minor ticks keep their spacing from a day's tick where midnight is skipped" {
  (length, minor_spacing, unit, count): (F64, F64, Unit, Int) = each(
    (200.0, 8.0, :three_hours, 14),
    (188.0, 8.0, :three_hours, 14),
    (187.0, 8.0, :six_hours, 6),
    (200.0, 4.0, :hour, 45),
  )

  axis = santiago(length, minor_spacing)
  expect texts(axis) == "4 Sep | 5 Sep | 6 Sep"
  expect axis.minor_unit == unit and axis.minor.size == count
}

test "a minor tick may be exactly the spacing from such a tick" {
  axis = santiago(188.0)
  expect axis.labeled[1].tick.position == 96.0
  expect axis.minor.first_where(tick => tick.position > 96.0)?.position == 104.0
}

test "a repeated hour's minor ticks have different offsets" {
  axis = axis_in("America/New_York", "2027-11-07T00:00:00-04:00", "2027-11-07T02:00:00-05:00", 60.0)
  expect texts(axis) == "00:00 | 02:00"
  expect axis.minor.map(tick => tick.offset) == [-4h, -4h, -4h, -5h, -5h]
}

test "if no wording fits all the whole days, each band gets the fullest that fits it" {
  // Monday has room for only the full wording, and Tuesday for any but that.
  widths = Map.of_pairs([
    ("Monday 1 March 2027", 100.0),
    ("Mon 1 Mar 2027", 200.0),
    ("1 Mar 2027", 200.0),
    ("1 Mar", 200.0),
  ])

  start = moment("2027-03-01T00:00:00Z")
  axis =
    choose(start, start + 48h, 266.0, Offsets.utc(), text => widths.get(text) else seven_each(text))
  expect band_texts(axis) == "Monday 1 March 2027 | Tue 2 Mar 2027"
}

test "an axis that's narrower than any label has no layout" {
  start = moment("2027-01-01T00:00:00Z")
  expect choose(start, start + 24h, each(0.0, 20.0), Offsets.utc(), seven_each) is none
}

test "nor has one where each unit has either no tick or too many" {
  start = moment("2027-03-02T00:00:00Z")
  expect choose(start, start + 120h, 250.0, Offsets.utc(), seven_each, Options { gap: 80.0 })
    is none
}

test "a bad argument is refused" {
  start = Moment.epoch()
  utc = Offsets.utc()
  bad = each(-1.0, F64.infinity(), 0.0 / 0.0)
  expect choose(start, start - each(0s, 1s), 99.0, utc, seven_each) fails :empty_span
  expect choose(start, start + 1h, bad, utc, seven_each) fails :bad_length
  expect choose(start, start + 1h, 99.0, utc, seven_each, Options { gap: bad }) fails :bad_gap
  expect choose(start, start + 1h, 99.0, utc, _ => bad) fails BadWidth { .. }

  options = Options { minor_spacing: each(0.0, bad) }
  expect choose(start, start + 1h, 99.0, utc, seven_each, options) fails :bad_minor_spacing
}

test "a gap or a width may be 0, but not both" {
  start = Moment.epoch()
  utc = Offsets.utc()
  expect choose(start, start + 1h, 99.0, utc, _ => 0.0)?.unit == :five_minutes
  expect choose(start, start + 1h, 99.0, utc, _ => 8.0, Options { gap: 0.0 })?.unit == :five_minutes
  expect choose(start, start + 1h, 99.0, utc, _ => 0.0, Options { gap: 0.0 }) fails BadWidth { .. }
}
