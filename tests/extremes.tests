// Inputs that generated tests are unlikely to reach.
import ticks { Change, Offset, Offsets, Options }
import ./helpers { band_texts, texts }
import ../src/samples { moment, seven_each }

fn micros(count: Int) -> Moment { Moment.epoch() + 1us * count }

test "a span may be every Moment there is" {
  axis = ticks.choose(micros(-(1 << 59)), micros(1 << 59), 400.0, Offsets.utc(), seven_each)
  expect texts(axis) == "-15000 | -10000 | -5000 | 0 | 5000 | 10000 | 15000 | 20000"
}

test "a span of any size may touch either end of time, at any offset" {
  offsets = Offsets.new(Offset { from_utc: each(1s - 24h, 24h - 1s) })
  span = each(10ms, 10s, 10h, 1000h, 1_000_000h)
  start = each(micros(-(1 << 59)), micros(1 << 59) - span)
  expect ticks.choose(start, start + span, 900.0, offsets, seven_each) is some(axis)
    and axis.labeled.size >= 5
}

test "the year before the year 0 is -1" {
  new_year = moment("0000-01-01T00:00:00Z")
  axis = ticks.choose(new_year - 48h, new_year + 48h, 200.0, Offsets.utc(), seven_each)
  expect texts(axis) == "30 Dec | 31 Dec | 1 Jan | 2 Jan | 3 Jan"
  expect band_texts(axis) == "-1 | 0"
  expect axis?.bands.map(band => (band.left, band.right)) == [(0.0, 100.0), (100.0, 200.0)]
}

// Lays out the first minutes of 1970, on a clock that goes back to 00:00 at the end of each.
fn stuck_at_midnight(minutes: Int, length: F64) -> Text {
  changes = List.filled_by(minutes, i => Change {
    at: Moment.epoch() + 1m * (i + 1),
    to: Offset { from_utc: -1m * (i + 1) },
  })

  offsets = Offsets.new(Offset { from_utc: 0s }, changes)
  texts(ticks.choose(Moment.epoch(), Moment.epoch() + 1m * minutes, length, offsets, seven_each))
}

test "a time that's shown 26 times has a letter for each" {
  expect stuck_at_midnight(25, 1250.0)
    == "ABCDEFGHIJKLMNOPQRSTUVWXYZ".char_list().map(letter => "00:00{letter}").join(" | ")
}

test "one that's shown 27 times is marked with its offsets, or else gives way to a coarser unit" {
  expect stuck_at_midnight(26, 1300.0) == "Thursday 1 January"

  later = List.filled_by(26, i => "00:00 UTC-0:{(i + 1).zero_pad(2)}")
  expect stuck_at_midnight(26, 2756.0) == "00:00 UTC+0 | {later.join(" | ")}"
}

test "a span under a millisecond has a layout only if it holds a tick" {
  expect texts(ticks.choose(micros(999), micros(1000), 400.0, Offsets.utc(), seven_each))
    == "00:00:00.001"
  expect ticks.choose(micros(1), micros(999), 400.0, Offsets.utc(), seven_each) is none
}

test "a huge length doesn't overflow a position" {
  length = (1.0).ldexp(1023)
  axis = ticks.choose(micros(0), micros(2000), length, Offsets.utc(), seven_each)
  expect axis?.labeled.map(each => each.tick.position) == [0.0, length / 2.0, length]
}

test "a tiny gap doesn't make the search measure every millisecond" {
  var calls = 0
  axis = ticks.choose(
    micros(0),
    micros(0) + 876_000h,
    800.0,
    Offsets.utc(),
    text => {
      calls += 1
      seven_each(text)
    },
    Options { gap: 1e-300 },
  )

  expect axis?.unit == :five_years and calls < 400
}

test "a failure says what was wrong" {
  start = Moment.epoch()
  var said = List<Text>()
  _ = ticks.choose(start, start, 9.0, Offsets.utc(), seven_each) catch e { said.push("{e}") }
  _ = ticks.choose(start, start + 1s, 9.0, Offsets.utc(), _ => -1.0) catch e { said.push("{e}") }
  _ = Offsets.new(Offset { from_utc: 25h }) catch e { said.push("{e}") }

  disagreeing: List<Change> =
    [1h, 2h].map(from_utc => Change { at: start, to: Offset { from_utc } })
  _ = Offsets.new(Offset { from_utc: 0s }, disagreeing) catch e { said.push("{e}") }
  for problem in [ticks.BadArgument.bad_length, :bad_gap, :bad_minor_spacing] {
    said.push("{problem}")
  }

  for problem in [ticks.BadArgument.bad_start_overhang, :bad_end_overhang] {
    said.push("{problem}")
  }

  expect said.join("\n") == """
    the span must end after it starts
    the label "00:00:00.000" can't have a width of -1
    an offset must be whole seconds and under a day, but one is 90000s
    the clocks change to two different offsets at 1970-01-01T00:00:00.000Z
    the length must be a finite number, and not negative
    the gap must be a finite number, and not negative
    the minor spacing must be a finite number above 0
    the overhang at the start must be a finite number, and not negative
    the overhang at the end must be a finite number, and not negative
    """
}
