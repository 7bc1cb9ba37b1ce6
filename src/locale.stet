// The reader's language and clock, and the checks that they have to pass.
import time { month_names }
import ./calendar { Weekday }
import ./pattern { Pattern }
import ./wording { Wording, band_text, tick_text }

// A pattern for each wording. In a pattern, %A and %a are the long and short weekday, %B and %b the
// long and short month, %e the day, %d and %m the day and month in two digits, %Y the year and %% a
// percent sign. All else is copied.
pub data DayPatterns { full: Text, medium: Text, short: Text, terse: Text }

// The texts of a 12-hour clock, such as " AM" and " PM". They go directly after the time, or
// directly before it, so they include any space.
pub data HalfDays { before_noon: Text, from_noon: Text, is_before_time: Bool = false }

pub type ClockStyle = twenty_four_hour | twelve_hour(HalfDays)

// What a locale is made from. The defaults are English, day first, on the 24-hour clock.
pub data LocaleParts {
  // Months are listed from January, and weekdays from Monday.
  long_months: List<Text> = month_names.map(name => "{name}"),
  short_months: List<Text> = month_names.map(name => "{name.first_bytes(3)}"),
  long_weekdays: List<Text> = Weekday.all.map(day => "{day.title}"),
  short_weekdays: List<Text> = Weekday.all.map(day => "{day.title.first_bytes(3)}"),
  // Names that only month ticks use, as Polish has "1 marca" but "marzec". Where there are none,
  // month ticks use the ones above.
  long_month_ticks: List<Text>? = none,
  short_month_ticks: List<Text>? = none,
  // Week and half-month ticks use these too. A terse row spells ticks out with the short one.
  day_ticks: DayPatterns = DayPatterns {
    full: "%A %e %B",
    medium: "%a %e %b",
    short: "%e %b",
    terse: "%e",
  },
  day_bands: DayPatterns = DayPatterns {
    full: "%A %e %B %Y",
    medium: "%a %e %b %Y",
    short: "%e %b %Y",
    terse: "%e %b",
  },
  // The pattern for year ticks and year bands.
  year: Text = "%Y",
  clock: ClockStyle = :twenty_four_hour,
}

pub fn LocaleParts.us_english() -> LocaleParts {
  LocaleParts {
    day_ticks: DayPatterns { full: "%A, %B %e", medium: "%a, %b %e", short: "%b %e", terse: "%e" },
    day_bands: DayPatterns {
      full: "%A, %B %e, %Y",
      medium: "%a, %b %e, %Y",
      short: "%b %e, %Y",
      terse: "%b %e",
    },
    clock: :twelve_hour(HalfDays { before_noon: " AM", from_noon: " PM" }),
  }
}

// Each is a field of `LocaleParts`.
pub type LocalePart =
  | long_months
  | short_months
  | long_weekdays
  | short_weekdays
  | long_month_ticks
  | short_month_ticks
  | day_ticks(Wording)
  | day_bands(Wording)
  | year
  | clock

pub type LocaleProblem =
  | wrong_count(Int, Int)  // How many names the list has, and how many it needs.
  | empty_name
  | repeated_name(Text)
  | bad_percent(Text)  // The % and the character after it, if there is one.
  | no_day
  | no_month
  | no_year
  | other_than_year
  | empty_text
  | digit_in_text(Text)
  | same_texts

pub data BadLocale { part: LocalePart, problem: LocaleProblem }

pub BadLocale is Shown {
  fn text(self) -> Text {
    part = match @part {
      :day_ticks(wording) => "day_ticks.{wording}"
      :day_bands(wording) => "day_bands.{wording}"
      else => "{@part}"
    }

    why = match @problem {
      :wrong_count(found, needed) => "must have {needed} names, but has {found}"
      :empty_name => "has an empty name"
      :repeated_name(name) => "has the name \"{name}\" twice"
      :bad_percent(text) => "has \"{text}\", but a % must be followed by one of AaBbedmY%"
      :no_day => "must have the day, as %e or %d"
      :no_month => "must have the month, as %B, %b or %m"
      :no_year => "must have the year, as %Y"
      :other_than_year => "must have no field but %Y"
      :empty_text => "has an empty text for before or after noon"
      :digit_in_text(text) => "has a digit in its text \"{text}\""
      :same_texts => "has the same text for before and after noon"
    }

    "the locale's {part} {why}"
  }
}

type Months = List<Text> where it.size == 12
type Weekdays = List<Text> where it.size == 7

// These are in the order of the wordings.
type Patterns = List<Pattern> where it.size == 4

// A checked locale. Make it once, and use it for any number of axes.
pub type Locale {
  internal readonly long_months: Months,
  internal readonly short_months: Months,
  internal readonly long_weekdays: Weekdays,
  internal readonly short_weekdays: Weekdays,
  internal readonly long_month_ticks: Months,
  internal readonly short_month_ticks: Months,
  internal readonly day_ticks: Patterns,
  internal readonly day_bands: Patterns,
  internal readonly year: Pattern,
  internal readonly clock: ClockStyle,
}

// These two let callers compare and print their options. A locale prints as a sample of its labels.
pub Locale is Equal

pub Locale is Shown {
  fn text(self) -> Text {
    "Locale({band_text(:day, :full, self, 0)}, {tick_text(:minute, :full, self, 0)})"
  }
}

pub fn Locale.new(parts: LocaleParts) -> Locale fails BadLocale {
  // Bad names and bad 12-hour texts are always refused, and good ones are never blamed.
  claim if succeeds {
    every part: LocalePart { not has_bad_texts(parts, part) }
  }

  claim if fails bad {
    bad.part is :day_ticks(_) | :day_bands(_) | :year or has_bad_texts(parts, bad.part)
  }

  Locale {
    long_months: check_names(:long_months, parts.long_months, 12),
    short_months: check_names(:short_months, parts.short_months, 12),
    long_weekdays: check_names(:long_weekdays, parts.long_weekdays, 7),
    short_weekdays: check_names(:short_weekdays, parts.short_weekdays, 7),
    long_month_ticks: check_names(
      :long_month_ticks,
      parts.long_month_ticks else parts.long_months,
      12,
    ),
    short_month_ticks: check_names(
      :short_month_ticks,
      parts.short_month_ticks else parts.short_months,
      12,
    ),
    day_ticks: check_days(parts.day_ticks, wording => :day_ticks(wording)),
    day_bands: check_days(parts.day_bands, wording => :day_bands(wording)),
    year: check_year(parts.year),
    clock: check_clock(parts.clock),
  }
}

// Says whether a part is a list of names or a clock that can't be used.
spec fn has_bad_texts(parts: LocaleParts, part: LocalePart) -> Bool {
  match part {
    :long_months => not are_names(parts.long_months, 12)
    :short_months => not are_names(parts.short_months, 12)
    :long_weekdays => not are_names(parts.long_weekdays, 7)
    :short_weekdays => not are_names(parts.short_weekdays, 7)
    :long_month_ticks => parts.long_month_ticks is some(names) and not are_names(names, 12)
    :short_month_ticks => parts.short_month_ticks is some(names) and not are_names(names, 12)
    :day_ticks(_) | :day_bands(_) | :year => false
    :clock => parts.clock is :twelve_hour(halves) and not are_halves(halves)
  }
}

spec fn are_names(names: [Text], count: Int) -> Bool {
  names.size == count and every i in 0..names.size {
    names[i] != "" and every j in 0..i { names[j] != names[i] }
  }
}

spec fn are_halves(halves: HalfDays) -> Bool {
  halves.before_noon != halves.from_noon
    and is_half(halves.before_noon)
    and is_half(halves.from_noon)
}

spec fn is_half(text: [u8]) -> Bool {
  text.size > 0 and every byte in text { byte is not '0'..='9' }
}

const default_locale: Locale = ready_made(LocaleParts {})
const us_locale: Locale = ready_made(LocaleParts.us_english())

// English, day first, on the 24-hour clock.
pub fn Locale.default() -> Locale { default_locale }

// English, month first, on the 12-hour clock.
pub fn Locale.us_english() -> Locale { us_locale }

fn ready_made(parts: LocaleParts) -> Locale {
  Locale.new(parts) catch _ { panic("a ready-made locale passes the checks") }
}

fn check_names(part: LocalePart, names: [Text], count: Int) -> List<Text> fails BadLocale {
  claim succeeds == are_names(names, count)
  claim if succeeds { result == names }
  claim if fails bad { bad.part == part }

  if names.size != count {
    fail BadLocale { part, problem: :wrong_count(names.size, count) }
  }

  for i, name in names {
    if name.is_empty() { fail BadLocale { part, problem: :empty_name } }
    if names[..i].has(name) { fail BadLocale { part, problem: :repeated_name(name) } }
  }

  copy names
}

fn check_days(patterns: DayPatterns, part_for: fn(Wording) -> LocalePart) -> Patterns
    fails BadLocale {
  [
    check_day(part_for(:full), patterns.full),
    check_day(part_for(:medium), patterns.medium),
    check_day(part_for(:short), patterns.short),
    check_day(part_for(:terse), patterns.terse),
  ]
}

fn check_day(part: LocalePart, text: Str) -> Pattern fails BadLocale {
  day = check_pattern(part, text)
  if not day.has_day() { fail BadLocale { part, problem: :no_day } }

  // A terse tick takes its month from a tick that's spelled out.
  if not day.has_month() and part != :day_ticks(:terse) {
    fail BadLocale { part, problem: :no_month }
  }

  day
}

fn check_year(text: Str) -> Pattern fails BadLocale {
  year = check_pattern(:year, text)
  if not year.has_year() { fail BadLocale { part: :year, problem: :no_year } }
  if year.has_other_than_year() { fail BadLocale { part: :year, problem: :other_than_year } }
  year
}

fn check_pattern(part: LocalePart, text: Str) -> Pattern fails BadLocale {
  Pattern.parse(text) catch bad { fail BadLocale { part, problem: :bad_percent(bad.text) } }
}

fn check_clock(clock: ClockStyle) -> ClockStyle fails BadLocale {
  :twelve_hour(halves) = clock else return clock
  check_half_day(halves.before_noon)
  check_half_day(halves.from_noon)
  if halves.before_noon == halves.from_noon {
    fail BadLocale { part: :clock, problem: :same_texts }
  }

  clock
}

fn check_half_day(text: Str) fails BadLocale {
  if text.is_empty() { fail BadLocale { part: :clock, problem: :empty_text } }

  // A digit would run into the time.
  if text.bytes.any(byte => byte.is_digit()) {
    fail BadLocale { part: :clock, problem: :digit_in_text(text) }
  }
}
