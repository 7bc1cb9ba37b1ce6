import time

// Returns the period around a local time, as an ISO 8601 interval.
fn period_around(grid: Grid, local: Str) -> Text {
  reading = time.parse("{local}:00Z") else panic("a test has a bad time")
  period = grid.period(reading.micros())
  "{written(period.start)}/{written(period.end)}"
}

fn written(reading: Boundary) -> Text {
  time.format(Moment.checked_from_micros(reading) else panic("out of range"))[..16]
}

test period_around {
  :clock(15 * minute), "2027-03-01T10:44"     => "2027-03-01T10:30/2027-03-01T10:45"
  :clock(6 * hour), "1969-12-31T23:59"        => "1969-12-31T18:00/1970-01-01T00:00"
  :dates(:days(1)), "2028-02-29T00:00"        => "2028-02-29T00:00/2028-03-01T00:00"
  :dates(:days(2)), "2027-01-31T12:00"        => "2027-01-29T00:00/2027-02-01T00:00"
  :dates(:days(2)), "2028-02-29T12:00"        => "2028-02-27T00:00/2028-03-01T00:00"
  :dates(:days(14)), "2027-02-14T23:59"       => "2027-02-01T00:00/2027-02-15T00:00"
  :dates(:days(14)), "2027-03-30T00:00"       => "2027-03-15T00:00/2027-04-01T00:00"
  :dates(:weeks(:monday)), "2027-01-03T12:00" => "2026-12-28T00:00/2027-01-04T00:00"
  :dates(:weeks(:sunday)), "2027-01-03T12:00" => "2027-01-03T00:00/2027-01-10T00:00"
  :dates(:months(3)), "2027-12-31T23:59"      => "2027-10-01T00:00/2028-01-01T00:00"
  :dates(:months(120)), "1969-07-20T20:17"    => "1960-01-01T00:00/1970-01-01T00:00"
}

test "periods meet with no gap and no overlap" (grid: Grid, moment: Moment) {
  period = grid.period(moment.micros())
  expect period.start <= moment.micros() < period.end
  expect grid.period(period.start) == period and grid.period(period.end - 1) == period
  expect grid.period(period.end).start == period.end
}
