// A table from `Offsets.of_zone`, inside and outside the span that it was made for.
import ticks { Offset, Offsets, Options, OutsideTable }
import ./helpers { rows }
import ../src/samples { moment, seven_each, table_of, zone_of }

fn new_york(start: Moment, end: Moment) -> Offsets {
  Offsets.of_zone(zone_of("America/New_York"), start, end)
}

// Returns the labels and then the bands, or what the failure says.
fn outcome(offsets: Offsets, start: Moment, end: Moment, length: F64) -> Text {
  axis = ticks.choose(start, end, length, offsets, seven_each) catch e { return "{e}" }
  rows(axis)
}

const january = moment("2027-01-01T00:00:00-05:00")
const february = moment("2027-02-01T00:00:00-05:00")
const july = moment("2027-07-01T00:00:00-04:00")
const november = moment("2027-11-01T00:00:00-04:00")

// The clocks go back two hours after this.
const long_night = moment("2027-11-07T00:00:00-04:00")

const only_january: Str = "the table was made for 2027-01-01T05:00:00.000Z to 2027-02-01T05:00:00.000Z, and doesn't cover this span"

test "January's table doesn't label July" {
  expect outcome(new_york(july, july + 3h), july, july + 3h, 225.0)
    == "00:00 | :30 | 01:00 | :30 | 02:00 | :30 | 03:00 over [Thursday 1 July 2027]"
  expect outcome(new_york(january, february), july, july + 3h, 225.0) == only_january
}

test "a table for 1 November doesn't hide the repeated hour of the 7th" {
  expect outcome(new_york(november, november + 24h), long_night, long_night + 3h, 225.0)
    == "the table was made for 2027-11-01T04:00:00.000Z to 2027-11-02T04:00:00.000Z, and doesn't cover this span"
}

test "a table covers both ends of its span, and not a microsecond more" {
  offsets = new_york(january, february)
  expect outcome(offsets, january, february, 300.0)
    == "4 Jan | 11 Jan | 18 Jan | 25 Jan | 1 Feb over [2027]"
  expect outcome(offsets, january - 1us, february, 300.0) == only_january
  expect outcome(offsets, january, february + 1us, 300.0) == only_january
}

test "a bad argument is reported before the table, and the table before any label is tried" {
  offsets = new_york(january, february)
  end = july + 3h
  expect ticks.choose(end, july, 225.0, offsets, seven_each) fails :empty_span
  expect ticks.choose(july, end, -1.0, offsets, seven_each) fails :bad_length
  expect ticks.choose(july, end, 225.0, offsets, seven_each, Options { gap: -1.0 }) fails :bad_gap
  expect ticks.choose(july, end, 225.0, offsets, seven_each, Options {
    minor_spacing: 0.0,
  }) fails :bad_minor_spacing

  expect ticks.choose(july, end, 225.0, offsets, seven_each, Options {
    end_overhang: -1.0,
  }) fails :bad_end_overhang

  expect outcome(offsets, july, end, 0.0) == only_january
  expect ticks.choose(july, end, 225.0, offsets, _ => -1.0) fails OutsideTable {
    start: january,
    end: february,
  }
}

test "a time is still marked if its second showing is outside the table's span" {
  end = long_night + 90m
  expect outcome(new_york(long_night, end), long_night, end, 250.0)
    == "00:00 | 00:30 | 01:00 EDT | 01:30 EDT over [Sunday 7 November 2027]"
}

test "a table that doesn't end after it starts covers nothing" {
  (start, end) = each(
    (moment("2027-11-10T00:00:00-05:00"), november),
    (long_night + 3h, long_night),
    (long_night, long_night),
  )

  expect outcome(new_york(start, end), long_night, long_night + 3h, 225.0)
    == "the table was made for {start} to {end}, and doesn't cover this span"
}

test "a table that isn't a zone's covers any span" {
  offsets = Offsets.new(Offset { from_utc: -5h })
  expect outcome(offsets, july, july + 3h, 225.0)
    == "23:00 | :30 | 00:00 | :30 | 01:00 | :30 | 02:00 over [30 Jun | Thursday 1 July 2027]"
}

// How far a table reaches past an end of the axis, or falls short of it.
table Reach   | past: Duration {
  exact       | 0s
  barely_over | 1us
  days_over   | 72h
  months_over | 4800h
  barely_shy  | -1us
  hour_shy    | -1h
  days_shy    | -72h
  months_shy  | -4800h
}

table Span | lasts: Duration {
  seconds  | 10s
  hours    | 3h
  days     | 120h
  year     | 9000h
}

// Each is a zone, and a moment at which its clocks change. Tokyo's don't.
table Event | zone_name: Str        | at: Str {
  forward   | "America/New_York"    | "2027-03-14T07:00:00Z"
  back      | "America/New_York"    | "2027-11-07T06:00:00Z"
  half_hour | "Australia/Lord_Howe" | "2027-04-03T15:00:00Z"
  midnight  | "America/Havana"      | "2027-11-07T05:00:00Z"
  lost_day  | "Pacific/Apia"        | "2011-12-30T10:00:00Z"
  steady    | "Asia/Tokyo"          | "2027-07-01T00:00:00Z"
}

// The axis starts this many quarters of its span after the change.
type Quarters = Int where -6 <= it <= 2

test "a zone's table gives the zone's own axis within its span, and fails outside it" (
  event: Event,
  span: Span,
  quarters: Quarters,
  before: Reach,
  after: Reach,
) {
  set_time_limit(120s)
  start = moment(event.at) + span.lasts * quarters / 4
  end = start + span.lasts
  offsets = Offsets.of_zone(zone_of(event.zone_name), start - before.past, end + after.past)
  if before.past >= 0s and after.past >= 0s {
    expect ticks.choose(start, end, 500.0, offsets, seven_each)
      == ticks.choose(start, end, 500.0, table_of(event.zone_name), seven_each)
  } else {
    expect outcome(offsets, start, end, 500.0)
      == "the table was made for {start - before.past} to {end + after.past}, and doesn't cover this span"
  }
}
