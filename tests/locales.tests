// Axes in other languages and on the 12-hour clock, and the locales that are refused.
import ticks { Axis, BadLocale, DayPatterns, HalfDays, Locale, LocaleParts, Offsets, Options }
import ./helpers { band_texts, texts }
import ../src/samples { moment, seven_each, table_of }

fn names(spaced: Str) -> List<Text> { spaced.split(' ').map(name => "{name}") }

fn axis_of(parts: LocaleParts, start: Moment, end: Moment, length: F64) -> Axis {
  options = Options { locale: Locale.new(parts) }
  ticks.choose(start, end, length, Offsets.utc(), seven_each, options) else panic("nothing fits")
}

// The dates are in 2027, and the span is from midnight to midnight.
fn days(parts: LocaleParts, start: Str, end: Str, length: F64) -> Axis {
  axis_of(parts, moment("2027-{start}T00:00:00Z"), moment("2027-{end}T00:00:00Z"), length)
}

fn march_first(parts: LocaleParts, from: Str, span: Duration, length: F64) -> Axis {
  start = moment("2027-03-01T{from}Z")
  axis_of(parts, start, start + span, length)
}

fn autumn_night(length: F64) -> Axis {
  start = moment("2027-11-07T00:00:00-04:00")
  options = Options { locale: Locale.us_english() }
  ticks.choose(start, start + 3h, length, table_of("America/New_York"), seven_each, options)
    else panic("nothing fits")
}

test "on the 12-hour clock, a repeated time's mark comes last, and is a number when it's short" {
  expect texts(autumn_night(225.0)) == "12 AM | 1 AM EDT | 1 AM EST | 2 AM"
  expect band_texts(autumn_night(225.0)) == "Sunday, November 7, 2027"
  expect texts(autumn_night(160.0)) == "12 AM | 1 AM#1 | 1 AM#2 | 2 AM"
  expect band_texts(autumn_night(160.0)) == "Sun, Nov 7, 2027"
  expect texts(autumn_night(130.0)) == "12 AM | 1#1 | 1#2 | 2"
  expect texts(autumn_night(360.0))
    == "12:00 AM | :30 | 1:00 AM#1 | :30#1 | :00#2 | :30#2 | 2:00 AM"
}

// Returns the labels from midnight to 2 AM, on the night that New York's clocks go back.
fn night_with(before_noon: Str, from_noon: Str, is_before_time: Bool) -> Text {
  clock: ticks.ClockStyle = :twelve_hour(HalfDays { before_noon, from_noon, is_before_time })
  options = Options { locale: Locale.new(LocaleParts { clock }), gap: 100.0 }
  start = moment("2027-11-07T00:00:00-04:00")
  texts(ticks.choose(start, start + 3h, 510.0, table_of("America/New_York"), seven_each, options))
}

// In the first, "1h EST" would be one in the afternoon.
test night_with {
  "h", "h EST", false => "12h | 1h UTC-4 | 1h UTC-5 | 2h"
  "h", "h ES", false  => "12h | 1h EDT | 1h EST | 2h"
  "h", "h EST", true  => "h12 | h1 EDT | h1 EST | h2"
}

fn us_times(from: Str, span: Duration, length: F64) -> Text {
  texts(march_first(LocaleParts.us_english(), from, span, length))
}

test us_times {
  "06:00:00", 24h, 240.0 => "6 AM | 9 | 12 PM | 3 | 6 | 9 | 12 AM | 3 | 6"
  "09:00:00", 21h, 240.0 => "9 | 12 PM | 3 | 6 | 9 | 12 AM | 3 | 6"
  "11:45:00", 45m, 150.0 => ":45 | 12:00 PM | :15 | :30"
  "13:05:00", 30s, 160.0 => "1:05:00 PM | 1:05:15 PM | 1:05:30 PM"
  "00:00:00", 2ms, 150.0 => "12:00:00.000 AM | .001 | .002"
}

test "US English puts the month first, and leaves the week's start alone" {
  us = LocaleParts.us_english()
  expect band_texts(march_first(us, "06:00:00", 24h, 240.0)) == "Monday, March 1, 2027 | Mar 2"
  expect texts(days(us, "03-29", "04-02", 160.0)) == "Mar 29 | 30 | 31 | Apr 1 | 2"
  expect band_texts(days(us, "03-29", "04-02", 160.0)) == "2027"
  expect texts(days(us, "03-01", "03-22", 260.0))
    == "Mon, Mar 1 | Mon, Mar 8 | Mon, Mar 15 | Mon, Mar 22"
}

test "one part of US English can be changed" {
  parts = LocaleParts { ..LocaleParts.us_english(), clock: :twenty_four_hour }
  axis = march_first(parts, "11:45:00", 45m, 150.0)
  expect texts(axis) == "11:45 | 12:00 | 12:15 | 12:30"
  expect band_texts(axis) == "Mon, Mar 1, 2027"
}

fn patterns(full: Str, medium: Str, short: Str, terse: Str) -> DayPatterns {
  DayPatterns { full, medium, short, terse }
}

fn german() -> LocaleParts {
  LocaleParts {
    long_months: names("Januar Februar März April Mai Juni")
      + names("Juli August September Oktober November Dezember"),
    short_months: names("Jan Feb Mär Apr Mai Jun Jul Aug Sep Okt Nov Dez"),
    long_weekdays: names("Montag Dienstag Mittwoch Donnerstag Freitag Samstag Sonntag"),
    short_weekdays: names("Mo Di Mi Do Fr Sa So"),
    day_ticks: patterns("%A, %e. %B", "%a, %e. %b", "%e. %b", "%e."),
    day_bands: patterns("%A, %e. %B %Y", "%a, %e. %b %Y", "%d.%m.%Y", "%d.%m."),
  }
}

test "German ticks are fitted by their own text" {
  expect texts(days(german(), "03-29", "04-02", 200.0)) == "29. Mär | 30. | 31. | 1. Apr | 2."
  expect texts(days(german(), "03-29", "04-02", 160.0)) == "Mo, 29. Mär | Do, 1. Apr"
  expect days(LocaleParts {}, "03-29", "04-02", 160.0).labeled.size == 5
}

fn german_bands(length: F64) -> Text { band_texts(days(german(), "03-01", "03-03", length)) }

test german_bands {
  330.0 => "Montag, 1. März 2027 | Dienstag, 2. März 2027"
  200.0 => "01.03.2027 | 02.03.2027"
  150.0 => "01.03. | 02.03."
}

fn chinese() -> LocaleParts {
  months = List.filled_by(12, i => "{i + 1}月")
  LocaleParts {
    long_months: months,
    short_months: months,
    day_bands: patterns("%Y年%B%e日", "%Y年%b%e日", "%b%e日", "%m/%d"),
    year: "%Y年",
    clock: :twelve_hour(HalfDays { before_noon: "上午", from_noon: "下午", is_before_time: true }),
  }
}

test "the 12-hour texts can go before the time" {
  axis = march_first(chinese(), "11:30:00", 1h, 130.0)
  expect texts(axis) == "上午11:30 | 下午12:00 | 下午12:30"
  expect band_texts(axis) == "2027年3月1日"
}

fn two_years(parts: LocaleParts, length: F64) -> Axis {
  axis_of(parts, moment("2026-01-01T00:00:00Z"), moment("2028-01-01T00:00:00Z"), length)
}

test "the year's pattern is for both ticks and bands" {
  expect texts(two_years(chinese(), 100.0)) == "1月 | 7月 | 1月 | 7月 | 1月"
  expect band_texts(two_years(chinese(), 100.0)) == "2026年 | 2027年"
  expect texts(two_years(chinese(), 80.0)) == "2026年 | 2028年"
}

test "a percent sign is written for %%, and one in a name is copied" {
  expect band_texts(days(LocaleParts { year: "%Y%%" }, "03-01", "03-15", 180.0)) == "2027%"

  parts = LocaleParts {
    long_months: List.filled_by(12, i => "%d{i + 1}"),
    day_ticks: patterns("%%%e%%B%B", "%e %b", "%e %b", "%e"),
  }

  expect texts(days(parts, "03-01", "03-15", 180.0)) == "%1%B%d3 | %8%B%d3 | %15%B%d3"
}

test "wordings are tried in their order, even if a later one is wider" {
  rising = patterns("%e/%m", "%e %b", "%a %e %b", "%A %e %B")
  parts = LocaleParts { day_ticks: rising, day_bands: rising }
  expect texts(days(parts, "03-01", "03-15", 180.0)) == "1/03 | 8/03 | 15/03"
  expect band_texts(days(parts, "03-01", "03-03", 330.0)) == "1/03 | 2/03"
}

fn polish() -> LocaleParts {
  short = names("sty lut mar kwi maj cze lip sie wrz paź lis gru")
  LocaleParts {
    long_months: names("stycznia lutego marca kwietnia maja czerwca")
      + names("lipca sierpnia września października listopada grudnia"),
    short_months: short,
    long_month_ticks: names("styczeń luty marzec kwiecień maj czerwiec")
      + names("lipiec sierpień wrzesień październik listopad grudzień"),
    short_month_ticks: short,
    day_ticks: patterns("%e %B", "%e %b", "%e %b", "%e"),
  }
}

test "Polish month ticks have names of their own" {
  expect texts(days(polish(), "02-01", "04-01", 120.0)) == "luty | marzec | kwiecień"
  expect texts(days(polish(), "02-01", "04-01", 100.0)) == "lut | mar | kwi"
  expect texts(days(polish(), "03-01", "03-15", 180.0)) == "1 marca | 8 marca | 15 marca"
}

test "month ticks use the locale's ordinary names where they have none of their own" {
  roman = names("I II III IV V VI VII VIII IX X XI XII")
  parts = LocaleParts { ..polish(), long_month_ticks: none, short_month_ticks: roman }
  expect texts(days(parts, "02-01", "04-01", 120.0)) == "lutego | marca | kwietnia"
  expect texts(days(parts, "02-01", "04-01", 100.0)) == "II | III | IV"
  expect texts(days(LocaleParts { ..parts, short_month_ticks: none }, "02-01", "04-01", 100.0))
    == "lut | mar | kwi"
}

test "month ticks with only long names of their own shorten to the ordinary short ones" {
  parts = LocaleParts { ..polish(), short_month_ticks: none }
  expect texts(days(parts, "02-01", "04-01", 120.0)) == "luty | marzec | kwiecień"
  expect texts(days(parts, "02-01", "04-01", 100.0)) == "lut | mar | kwi"
}

test "the default parts make the locale that's used when none is given" {
  expect Options { locale: Locale.new(LocaleParts {}) } == Options {}
}

test "options can be printed" {
  expect "{Options { locale: Locale.us_english() }}"
    == `Options { gap: 8, minor_spacing: 8, week_start: monday, `
      + `locale: Locale(Thursday, January 1, 1970, 12:00 AM) }`
}

fn refusal(parts: LocaleParts) -> Text {
  _ = Locale.new(parts) catch e { return "{e}" }
  "accepted"
}

test "a bad list of names is refused" {
  english = LocaleParts {}
  expect refusal(LocaleParts { long_months: english.long_months[..11] })
    == "the locale's long_months must have 12 names, but has 11"
  expect refusal(LocaleParts {
    short_months: names("jan fév mar avr mai jui jui aoû sep oct nov déc"),
  }) == "the locale's short_months has the name \"jui\" twice"

  expect refusal(LocaleParts { short_weekdays: ["Mo", "Di", "", "Do", "Fr", "Sa", "So"] })
    == "the locale's short_weekdays has an empty name"
  expect Locale.new(LocaleParts { long_weekdays: english.long_months }) fails BadLocale {
    part: :long_weekdays,
    problem: :wrong_count(12, 7),
  }

  expect Locale.new(LocaleParts { long_month_ticks: some([]) }) fails BadLocale {
    part: :long_month_ticks,
    problem: :wrong_count(0, 12),
  }

  expect Locale.new(LocaleParts {
    short_month_ticks: names("J F M A My Jn Jl Au S O N J"),
  }) fails BadLocale { part: :short_month_ticks, problem: :repeated_name("J") }
}

test "names are compared exactly, so case matters and a space isn't empty" {
  expect Locale.new(LocaleParts {
    short_months: names("Jan Feb Mär Apr Mai mai Jul Aug Sep Okt Nov Dez"),
    short_weekdays: ["Mo", "Di", " ", "Do", "Fr", "Sa", "So"],
  }) succeeds
}

test "a bad day pattern is refused" {
  usual = LocaleParts {}
  expect refusal(LocaleParts { day_ticks: DayPatterns { ..usual.day_ticks, full: "%e %b %H" } })
    == `the locale's day_ticks.full has "%H", but a % must be followed by one of AaBbedmY%`
  expect Locale.new(LocaleParts {
    day_ticks: DayPatterns { ..usual.day_ticks, full: "%e %b %" },
  }) fails BadLocale { part: :day_ticks(:full), problem: :bad_percent("%") }

  expect Locale.new(LocaleParts {
    day_bands: DayPatterns { ..usual.day_bands, medium: "%e%b%年" },
  }) fails BadLocale { part: :day_bands(:medium), problem: :bad_percent("%年") }

  expect refusal(LocaleParts { day_ticks: DayPatterns { ..usual.day_ticks, terse: "%A" } })
    == "the locale's day_ticks.terse must have the day, as %e or %d"
  expect refusal(LocaleParts { day_ticks: DayPatterns { ..usual.day_ticks, short: "%e" } })
    == "the locale's day_ticks.short must have the month, as %B, %b or %m"
  expect refusal(LocaleParts { day_bands: DayPatterns { ..usual.day_bands, terse: "%e" } })
    == "the locale's day_bands.terse must have the month, as %B, %b or %m"
}

test "a bad year pattern is refused" {
  expect refusal(LocaleParts { year: "%b %Y" }) == "the locale's year must have no field but %Y"
  expect refusal(LocaleParts { year: "%%Y" }) == "the locale's year must have the year, as %Y"
}

fn clock_refusal(before_noon: Str, from_noon: Str) -> Text {
  refusal(LocaleParts { clock: :twelve_hour(HalfDays { before_noon, from_noon }) })
}

test clock_refusal {
  "m", "m"      => "the locale's clock has the same text for before and after noon"
  "", "p"       => "the locale's clock has an empty text for before or after noon"
  "a", ""       => "the locale's clock has an empty text for before or after noon"
  " AM", " +12" => `the locale's clock has a digit in its text " +12"`
  "0", "p"      => `the locale's clock has a digit in its text "0"`
  "a", "p9"     => `the locale's clock has a digit in its text "p9"`
  "٠", "١٢"     => "accepted"
}

// Judges a pattern in another way than the package does, by crossing out all that's allowed.
fn fields_in(pattern: Str) -> Text? {
  var rest = pattern.replace("%%", "-"), found = ""
  for letter in "AaBbedmY".chars {
    if rest.contains("%{letter}") { found.push_char(letter) }
    rest = rest.replace("%{letter}", "-")
  }

  if rest.has('%') { none } else { found }
}

fn refused_part(parts: LocaleParts) -> ticks.LocalePart? {
  _ = Locale.new(parts) catch e { return e.part }
  none
}

fn replaced(usual: DayPatterns, wording: ticks.Wording, pattern: Str) -> DayPatterns {
  match wording {
    :full => DayPatterns { ..usual, full: pattern }
    :medium => DayPatterns { ..usual, medium: pattern }
    :short => DayPatterns { ..usual, short: pattern }
    :terse => DayPatterns { ..usual, terse: pattern }
  }
}

test "every short pattern is accepted or refused as it should be, in every place" {
  usual = LocaleParts {}
  pieces = names("%A %a %B %b %e %d %m %Y %% % e Y H 日") + [""]
  first = each(pieces)
  for pattern in pieces.flat_map(second => pieces.map(third => first + second + third)) {
    fields = fields_in(pattern) else ""
    has_day = fields.has('e') or fields.has('d')
    has_both = has_day and (fields.has('B') or fields.has('b') or fields.has('m'))
    expect refused_part(LocaleParts { ..usual, year: pattern })
      == if fields == "Y" { none } else { :year }
    for wording in ticks.Wording.all {
      expect refused_part(LocaleParts {
        ..usual,
        day_ticks: replaced(usual.day_ticks, wording, pattern),
      }) == if has_both or (has_day and wording == :terse) { none } else { :day_ticks(wording) }

      expect refused_part(LocaleParts {
        ..usual,
        day_bands: replaced(usual.day_bands, wording, pattern),
      }) == if has_both { none } else { :day_bands(wording) }
    }
  }
}

test "the first part that's wrong is the one that's named" {
  expect refused_part(LocaleParts { short_months: [], long_weekdays: [], year: "" })
    == :short_months
}
