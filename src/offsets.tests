import ./grid
import ./samples { moment, table_of, zone_of }

type Hours = Int where -23 <= it <= 23
type Second = Int where 0 <= it <= 20

fn change(seconds: Int, from_utc: Duration) -> Change {
  Change { at: Moment.from_seconds(seconds), to: Offset { from_utc } }
}

test "the latest change applies, in any order" (first: Hours, hours_from: Map<Second, Hours>) {
  changes = hours_from.map((at, hours) => change(at, 1h * hours))
  offsets = Offsets.new(Offset { from_utc: 1h * first }, changes)
  var hours = first
  for at in 0..=20 {
    expect offsets.shift_at(at * second - 1) == hours * grid.hour
    hours = hours_from.get(at) else hours
    expect offsets.reading(at * second) == at * second + hours * grid.hour
  }
}

test "an offset of a day or more, or with part of a second, is refused" {
  from_utc = each(24h, -24h, 1500ms)
  expect Offsets.new(Offset { from_utc }) fails :bad_offset(_)
  expect Offsets.new(Offset { from_utc: 0s }, [change(5, from_utc)]) fails :bad_offset(_)
  expect Offsets.new(Offset { from_utc: each(24h - 1s, 1s - 24h) }) succeeds
}

test "a change may be listed twice, but not with two meanings" {
  utc = Offset { from_utc: 0s }
  expect Offsets.new(utc, [change(5, 1h), change(5, 1h)]).changes.size == 1
  expect Offsets.new(utc, [change(5, 1h), change(9, 0h), change(5, 2h)]) fails :two_changes_at(_)
}

test "two changes at one moment disagree even if only their names do" {
  at = Moment.epoch()
  changes: List<Change> = [
    Change { at, to: Offset { from_utc: 1h, name: "CET" } },
    Change { at, to: Offset { from_utc: 1h, name: "MET" } },
  ]

  expect Offsets.new(Offset { from_utc: 0s }, changes) fails :two_changes_at(_)
}

test "a zone's table has the zone's offsets and names" {
  name = each("America/New_York", "Australia/Lord_Howe", "Pacific/Apia")
  place = zone_of(name)
  offsets = table_of(name)
  for days in -40_000..29_000 by 17 {
    expected = place.offset_at(Moment.from_seconds(days * 86_400))
    expect offsets.shift_at(days * day) == expected.seconds * second
    expect offsets.name_at(days * day) == expected.name
  }
}

test "a zone's table has the changes just outside the span" {
  place = zone_of("America/New_York")
  start = moment(each("2027-11-07T05:10:00Z", "2027-11-07T06:10:00Z"))
  expect Offsets.of_zone(place, start, start + 10s).changes.size == 1
}
