import ./locale { LocaleParts }
import ./offsets { Change, Offset }
import ./samples { moment, table_of }

fn marks(place: Str, at: Str) -> Text {
  offsets = table_of(place)
  [Wording.full, :terse]
    .map(wording => mark(offsets, moment(at).micros(), wording, :twenty_four_hour))
    .join("|")
}

test marks {
  "America/New_York", "2027-11-07T00:59:59-04:00" => "|"
  "America/New_York", "2027-11-07T01:00:00-04:00" => " EDT|A"
  "America/New_York", "2027-11-07T01:59:59-05:00" => " EST|B"
  "America/New_York", "2027-11-07T02:00:00-05:00" => "|"
  "America/New_York", "2027-03-14T03:00:00-04:00" => "|"

  // Moscow's time was called MSK both before and after this change.
  "Europe/Moscow", "2014-10-26T01:30:00+04:00"    => " UTC+4|A"
  "Europe/Moscow", "2014-10-26T01:30:00+03:00"    => " UTC+3|B"
}

test "an offset is written as exactly as it needs" {
  expect offset_text(0) == "UTC+0"
  expect offset_text(-30 * minute) == "UTC-0:30"
  expect offset_text(10 * hour + 5 * minute) == "UTC+10:05"
  expect offset_text(-4 * hour - 2 * second) == "UTC-4:00:02"
}

test "a time that's shown many times has a different mark each time" {
  count = each(2, 3, 26, 27)
  wording = each(Wording.all)
  clock = each(ClockStyle.twenty_four_hour, LocaleParts.us_english().clock)

  // The clock goes back a minute once a minute, and the first offset has no name.
  changes = List.filled_by(count - 1, i => Change {
    at: Moment.epoch() + 1m * (i + 1),
    to: Offset { from_utc: -1m * (i + 1), name: "N{i}" },
  })

  offsets = Offsets.new(Offset { from_utc: 0s }, changes)
  all = Set.of(List.filled_by(count, i => mark(offsets, i * minute, wording, clock)))
  expect all.size == count and all.all(text => not text.is_blank())
  if clock is :twelve_hour(_) and wording is :short | :terse {
    expect all.keys() == List.filled_by(count, i => "#{i + 1}")
  }
}
