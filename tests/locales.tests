// Axes in other languages, and the locales that are refused.
import ticks { Axis, BadLocale, Locale, LocaleParts, Offsets, Options }
import ../src/samples { moment }

fn seven_each(text: Str) -> F64 { 7.0 * F64(text.char_count()) }

fn names(spaced: Str) -> List<Text> { spaced.split(' ').map(name => "{name}") }

fn axis_of(parts: LocaleParts, start: Moment, end: Moment, length: F64) -> Axis {
  options = Options { locale: Locale.new(parts) }
  ticks.choose(start, end, length, Offsets.utc(), seven_each, options) else panic("nothing fits")
}

// The dates are in 2027, and the span is from midnight to midnight.
fn days(parts: LocaleParts, start: Str, end: Str, length: F64) -> Axis {
  axis_of(parts, moment("2027-{start}T00:00:00Z"), moment("2027-{end}T00:00:00Z"), length)
}

fn Axis.texts(self) -> Text { @labeled.map(each => each.label.text).join(" | ") }

fn polish() -> LocaleParts {
  short = names("sty lut mar kwi maj cze lip sie wrz paź lis gru")
  LocaleParts {
    long_months: names("stycznia lutego marca kwietnia maja czerwca")
      + names("lipca sierpnia września października listopada grudnia"),
    short_months: short,
    long_month_ticks: names("styczeń luty marzec kwiecień maj czerwiec")
      + names("lipiec sierpień wrzesień październik listopad grudzień"),
    short_month_ticks: short,
  }
}

test "Polish month ticks have names of their own" {
  expect days(polish(), "02-01", "04-01", 120.0).texts() == "luty | marzec | kwiecień"
  expect days(polish(), "02-01", "04-01", 100.0).texts() == "lut | mar | kwi"
}

test "month ticks use the locale's ordinary names where they have none of their own" {
  roman = names("I II III IV V VI VII VIII IX X XI XII")
  parts = LocaleParts { ..polish(), long_month_ticks: none, short_month_ticks: roman }
  expect days(parts, "02-01", "04-01", 120.0).texts() == "lutego | marca | kwietnia"
  expect days(parts, "02-01", "04-01", 100.0).texts() == "II | III | IV"
  expect days(LocaleParts { ..parts, short_month_ticks: none }, "02-01", "04-01", 100.0).texts()
    == "lut | mar | kwi"
}

test "the default parts make the locale that's used when none is given" {
  expect Options { locale: Locale.new(LocaleParts {}) } == Options {}
}

fn refusal(parts: LocaleParts) -> Text {
  _ = Locale.new(parts) catch e { return "{e}" }
  "accepted"
}

test "a bad list of names is refused" {
  english = LocaleParts {}
  expect refusal(LocaleParts { long_months: english.long_months[..11] })
    == "the locale's long_months must have 12 names, but has 11"
  expect refusal(LocaleParts {
    short_months: names("jan fév mar avr mai jui jui aoû sep oct nov déc"),
  }) == "the locale's short_months has the name \"jui\" twice"

  expect refusal(LocaleParts { short_weekdays: ["Mo", "Di", "", "Do", "Fr", "Sa", "So"] })
    == "the locale's short_weekdays has an empty name"
  expect Locale.new(LocaleParts { long_weekdays: english.long_months }) fails BadLocale {
    part: :long_weekdays,
    problem: :wrong_count(12, 7),
  }

  expect Locale.new(LocaleParts { long_month_ticks: some([]) }) fails BadLocale {
    part: :long_month_ticks,
    problem: :wrong_count(0, 12),
  }

  expect Locale.new(LocaleParts {
    short_month_ticks: names("J F M A My Jn Jl Au S O N J"),
  }) fails BadLocale { part: :short_month_ticks, problem: :repeated_name("J") }
}
