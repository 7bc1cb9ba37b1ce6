// Telling which day or year an axis shows, when its bands have little room.
import ticks { Axis, DayPatterns, Locale, LocaleParts, Options }
import ./helpers { band_texts, in_utc, rows }

fn with_day_bands(full: Str, others: Str) -> Options {
  day_bands = DayPatterns { full, medium: others, short: others, terse: others }
  Options { locale: Locale.new(LocaleParts { day_bands }) }
}

test "a tick at the very end isn't left to be read with the year before" {
  inside = Options { end_overhang: 0.0 }
  axis = in_utc("2027-12-02T00:00", "2028-01-01T00:00", 60.0, inside)
  expect axis?.unit == :year and axis?.bands.size == 0
  expect axis?.labeled.map(each => each.label)
    == [ticks.Label { text: "2028", left: 32.0, right: 60.0 }]
  expect rows(in_utc("2027-12-02T00:00", "2028-01-01T06:00", 60.0, inside)) == "2028 over []"
}

test "a tick in a blank band isn't left to be read with the day before" {
  axis = in_utc("2027-08-04T14:00", "2027-08-05T02:00", 60.0)
  expect axis?.unit == :day and rows(axis) == "5 Aug over [2027]"
}

test "one tick in a band that has a label is enough" {
  expect rows(in_utc("2027-12-02T00:00", "2028-01-01T00:00", 60.0)) == "15 | 1 Jan over [2027]"

  inside = Options { start_overhang: 0.0, end_overhang: 0.0 }
  expect rows(in_utc("2027-01-01T00:00", "2028-01-01T00:00", 400.0, inside))
    == "January | April | July | October | January over [2027]"
}

test "a span that's all in one day needs no band label" {
  expect rows(in_utc("2027-03-01T09:00", "2027-03-01T11:00", 40.0)) == "10:00 over [?]"
}

fn september_week(length: F64) -> Axis? {
  in_utc("2027-09-10T00:00", "2027-09-17T00:00", length, with_day_bands("%e de %b", "%e de %b"))
}

test "a wider chart keeps its dates, until the bands have room for them" {
  days = september_week(each(450.0, 460.0, 496.0))
  expect days?.unit == :day
  expect rows(days)
    == "10 Sep | 11 Sep | 12 Sep | 13 Sep | 14 Sep | 15 Sep | 16 Sep | 17 Sep over [2027]"

  hours = september_week(497.0)
  expect hours?.unit == :twelve_hours
  expect band_texts(hours) == List.filled_by(7, i => "{10 + i} de Sep").join(" | ")
}

fn chinese_decade(length: F64) -> Axis? {
  months = List.filled_by(12, i => "{i + 1}月")
  locale = Locale.new(LocaleParts { long_months: months, short_months: months, year: "%Y年" })
  in_utc("2020-01-01T00:00", "2030-01-01T00:00", length, Options { locale, gap: 2.0 })
}

test "a wider chart keeps its years, until the bands have room for them" {
  expect rows(chinese_decade(330.0))
    == "2020年 | 2022年 | 2024年 | 2026年 | 2028年 | 2030年 over []"

  months = chinese_decade(400.0)
  expect months?.unit == :half_year
  expect band_texts(months) == List.filled_by(10, i => "{2020 + i}年").join(" | ")
}

// In this locale, the full wording is the widest on 30 September, and the narrowest on 1 October.
fn into_october(until: Str, length: F64) -> Axis? {
  in_utc("2027-09-30T00:00", "2027-10-01T{until}", length, with_day_bands("%e %B", "%d/%m/%Y"))
}

test "a day that's cut short gets a fuller wording than the whole days, if no other fits it" {
  expect into_october("20:00", 165.0)?.bands.filter_map(band => band.label) == [
    ticks.Label { text: "30/09/2027", left: 10.0, right: 80.0 },
    ticks.Label { text: "1 October", left: 96.0, right: 159.0 },
  ]
}

test "it keeps the whole days' wording if that fits, and is blank if none does" {
  expect band_texts(into_october("21:00", 168.75)) == "30/09/2027 | 01/10/2027"
  expect band_texts(into_october("18:00", 157.5)) == "30/09/2027 | ?"
}
