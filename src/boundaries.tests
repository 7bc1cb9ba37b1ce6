import ./grid { hour, minute }
import ./samples { moment, table_of, zone_of }

// Returns the first four ticks from a time, as the zone's clocks show them.
fn ticks_from(name: Str, grid: Grid, start: Str) -> Text {
  place = zone_of(name)
  offsets = table_of(name)
  var shown = List<Text>(), from = moment(start).micros()
  for _ in 0..4 {
    tick = next_tick(offsets, grid, from, 1 << 59) else panic("the ticks ran out")
    shown.push(place.format("%d %H:%M", Moment.epoch() + 1us * tick))
    from = tick + 1
  }

  shown.join(", ")
}

test "a repeated time of day has two ticks, and a skipped one has none" {
  expect ticks_from("America/New_York", :clock(hour), "2027-11-07T00:00:00-04:00")
    == "07 00:00, 07 01:00, 07 01:00, 07 02:00"
  expect ticks_from("America/New_York", :clock(2 * hour), "2027-03-13T21:00:00-05:00")
    == "13 22:00, 14 00:00, 14 04:00, 14 06:00"
}

test "ticks follow offsets and changes that aren't whole hours" {
  expect ticks_from("Asia/Kathmandu", :clock(hour), "2027-01-01T00:00:00Z")
    == "01 06:00, 01 07:00, 01 08:00, 01 09:00"
  expect ticks_from("Australia/Lord_Howe", :clock(30 * minute), "2027-04-04T01:00:00+11:00")
    == "04 01:00, 04 01:30, 04 01:30, 04 02:00"
}

test "a day whose midnight is skipped starts at the jump" {
  expect ticks_from("America/Sao_Paulo", :dates(:days(1)), "2017-10-14T00:00:00-03:00")
    == "14 00:00, 15 01:00, 16 00:00, 17 00:00"
}

test "a skipped day has no tick" {
  expect ticks_from("Pacific/Apia", :dates(:days(1)), "2011-12-28T00:00:00-10:00")
    == "28 00:00, 29 00:00, 31 00:00, 01 00:00"
}

test "a day whose midnight is repeated starts once" {
  // Havana goes back from 01:00 to 00:00, and St. John's went from 00:01 to the day before.
  expect ticks_from("America/Havana", :dates(:days(1)), "2027-11-06T00:00:00-04:00")
    == "06 00:00, 07 00:00, 08 00:00, 09 00:00"
  expect ticks_from("America/St_Johns", :dates(:days(1)), "2010-11-06T00:00:00-02:30")
    == "06 00:00, 07 00:00, 08 00:00, 09 00:00"
  expect ticks_from("America/St_Johns", :dates(:days(1)), "2010-11-06T23:30:00-03:30")
    == "08 00:00, 09 00:00, 10 00:00, 11 00:00"
}

test "a leap day has a tick" {
  expect ticks_from("Europe/Paris", :dates(:days(1)), "2028-02-27T00:00:00+01:00")
    == "27 00:00, 28 00:00, 29 00:00, 01 00:00"
}
