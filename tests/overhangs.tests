// Keeping the labels near an axis's ends within the overhangs.
import ticks { Axis, Locale, Options }
import ./helpers { in_utc }
import ../src/samples { moment, seven_each, table_of }

fn overhangs(start_overhang: F64?, end_overhang: F64?) -> Options {
  Options { start_overhang, end_overhang }
}

fn inside() -> Options { overhangs(0.0, 0.0) }

fn years(first: Int, last: Int, length: F64, options: Options = Options {}) -> Axis? {
  in_utc("{first}-01-01T00:00", "{last}-01-01T00:00", length, options)
}

fn extents(axis: Axis?) -> Text {
  found = axis else return "nothing fits"
  found.labeled.map(each => "{each.label.text}: {each.label.left} to {each.label.right}").join(", ")
}

fn positions(axis: Axis?) -> List<F64>? { axis?.labeled.map(each => each.tick.position) }

// The middle labels of 2020 to 2035. Leap days put their ticks a little past each third.
const middle: Str =
  "2025: 46.02190180689908 to 74.02190180689908, 2030: 106.01095090344953 to 134.01095090344953"

test "the end labels slide inside the axis, and nothing else moves" {
  free = years(2020, 2035, 180.0)
  expect extents(free) == "2020: -14 to 14, {middle}, 2035: 166 to 194"

  axis = years(2020, 2035, 180.0, inside())
  expect extents(axis) == "2020: 0 to 28, {middle}, 2035: 152 to 180"
  expect axis?.labeled[0].label.left.bits() == 0  // It isn't -0.
  expect positions(axis) == positions(free)
  expect axis?.labeled[0].tick.position == 0.0 and axis?.labeled[3].tick.position == 180.0
}

test "each end has its own limit, or none" {
  expect extents(years(2020, 2035, 180.0, Options { end_overhang: 0.0 }))
    == "2020: -14 to 14, {middle}, 2035: 152 to 180"
  expect extents(years(2020, 2035, 180.0, Options { start_overhang: 0.0 }))
    == "2020: 0 to 28, {middle}, 2035: 166 to 194"
  expect extents(years(2020, 2035, 180.0, overhangs(10.0, 2.5)))
    == "2020: -10 to 18, {middle}, 2035: 154.5 to 182.5"
}

test "a label that stops at a limit, or short of it, stays centered" {
  expect years(2020, 2035, 180.0, overhangs(14.0, each(14.0, 40.0))) == years(2020, 2035, 180.0)
}

test "a label slides even if its tick isn't at the end, and the bands and minor ticks don't" {
  axis = in_utc("2027-02-28T00:00", "2027-03-16T00:00", 160.0, inside()) else panic("nothing fits")
  expect positions(axis) == [10.0, 80.0, 150.0]
  expect extents(axis) == "1 Mar: 0 to 35, 8 Mar: 62.5 to 97.5, 15 Mar: 118 to 160"
  expect axis.bands.map(band => band.label)
    == [ticks.Label { text: "2027", left: 66.0, right: 94.0 }]
  expect axis.minor.size == 14

  free = in_utc("2027-02-28T00:00", "2027-03-16T00:00", 160.0)
  expect free?.bands == axis.bands and free?.minor == axis.minor
}

test "labels slide in any locale, beside a repeated hour" {
  start = moment("2027-11-07T00:00:00-04:00")
  end = moment("2027-11-07T02:00:00-05:00")
  options = Options { ..inside(), locale: Locale.us_english() }
  expect extents(ticks.choose(start, end, 225.0, table_of("America/New_York"), seven_each, options))
    == "12 AM: 0 to 35, 1 AM EDT: 47 to 103, 1 AM EST: 122 to 178, 2 AM: 197 to 225"
}

test "an axis whose labels pass neither end is unchanged" {
  free = in_utc("2027-03-01T09:00", "2027-03-01T15:00", 120.0)
  expect extents(free) == "10:00: 2.5 to 37.5, 12: 53 to 67, 14: 93 to 107"
  expect in_utc("2027-03-01T09:00", "2027-03-01T15:00", 120.0, inside()) == free
}

test "a label may fill the axis, but no overhang makes room for a wider one" {
  axis = years(2030, 2034, 28.0, inside())
  expect extents(axis) == "2030: 0 to 28" and positions(axis) == [0.0]
  expect years(2030, 2034, 27.0, overhangs(50.0, 50.0)) is none
}

test "a label that slides keeps the gap, or else its unit doesn't fit" {
  // An end label, the gap and half of the next label take 28 + 8 + 14, which is a third of 150.
  options = each(overhangs(0.0, none), overhangs(none, 0.0), inside())
  expect years(2021, 2024, 150.0, options)?.unit == :year
  expect years(2021, 2024, 149.5, options)?.unit == :two_years
  expect years(2021, 2024, 149.5)?.unit == :year
}

test "a label that would slide into its neighbor shortens the wording before the unit grows" {
  expect extents(in_utc("2027-03-01T09:00", "2027-03-01T12:00", 150.0))
    == "09:00: -17.5 to 17.5, 10:00: 32.5 to 67.5, 11:00: 82.5 to 117.5, 12:00: 132.5 to 167.5"
  expect extents(in_utc("2027-03-01T09:00", "2027-03-01T12:00", 150.0, inside()))
    == "09:00: 0 to 35, 10: 43 to 57, 11: 93 to 107, 12: 136 to 150"
}

test "there's no axis if the only row that fitted has no room to slide" {
  expect extents(years(2021, 2024, 60.0)) == "2022: 6 to 34, 2024: 46 to 74"
  expect years(2021, 2024, 60.0, Options { end_overhang: 0.0 }) is none
}

test "an overhang that's negative or not finite is refused, and the failure names its end" {
  bad = each(-1.0, F64.infinity(), -F64.infinity(), F64.nan())
  expect years(2020, 2035, 180.0, Options { start_overhang: bad }) fails :bad_start_overhang
  expect years(2020, 2035, 180.0, Options { end_overhang: bad }) fails :bad_end_overhang
}

test "a bad minor spacing is reported first, and then the start's overhang" {
  both = overhangs(-1.0, -1.0)
  expect years(2020, 2035, 180.0, both) fails :bad_start_overhang
  expect years(2020, 2035, 180.0, Options { ..both, minor_spacing: 0.0 }) fails :bad_minor_spacing
}

test "printed options show the overhangs that are given" {
  expect "{overhangs(10.0, 2.5)}".ends_with("), start_overhang: 10, end_overhang: 2.5 }")
  expect "{overhangs(none, 0.0)}".ends_with("), end_overhang: 0 }")
}
