// Measuring functions that have effects, or that give a bad width for just one text.
import system { FakeStdout }
import ticks { Axis, BadWidth, Offsets }
import ./helpers { rows }
import ../src/samples { moment, seven_each }

const march_first = moment("2027-03-01T00:00:00Z")

fn two_hours(measure: fn(Str) -> F64) -> Axis? {
  ticks.choose(march_first + 9h, march_first + 11h, 200.0, Offsets.utc(), measure)
}

test "a function that keeps a cache gives the same axis as a plain one" {
  var cache = Map<Text, F64>()
  axis = two_hours(text => cache.get_or_insert(text, seven_each(text)))
  expect axis == two_hours(seven_each)
  expect rows(axis) == "09:00 | 09:30 | 10:00 | 10:30 | 11:00 over [Monday 1 March 2027]"
  expect cache.has("09:30") and cache.has("Monday 1 March 2027")
}

test "so does one that prints the texts that it's asked for" {
  var stdout = FakeStdout.new()
  axis = with Console = edit stdout {
    two_hours(text => {
      Console.print(text)
      seven_each(text)
    })
  }

  expect axis == two_hours(seven_each)
  expect stdout.out.contains("09:30\n") and stdout.out.contains("Monday 1 March 2027\n")
}

test "a bad width is refused even if only a band has that text" {
  bad = "Monday 1 March 2027"
  expect two_hours(text => if text == bad { -1.0 } else { seven_each(text) }) fails BadWidth(
    problem
  ) and problem == BadWidth { text: bad, width: -1.0 }
}

// Monday has no room for the full wording or the short one, and Tuesday none for the medium one.
fn uneven_days(bad: Str) -> Axis? {
  too_wide = ["Monday 1 March 2027", "1 Mar 2027", "Tue 2 Mar 2027"]
  ticks.choose(march_first, march_first + 48h, 320.0, Offsets.utc(), text => {
    if text == bad { -1.0 } else if too_wide.has(text) { 200.0 } else { seven_each(text) }
  })
}

test "a whole day that has no room for a wording is measured in those on both sides of it" {
  expect rows(uneven_days("")).ends_with("over [1 Mar | 2 Mar]")
  expect uneven_days("2 Mar 2027") fails BadWidth { text: "2 Mar 2027", .. }
  expect uneven_days("Tuesday 2 March 2027") fails BadWidth { text: "Tuesday 2 March 2027", .. }
}
