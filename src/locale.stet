// The reader's language and clock, and the checks that they have to pass.
import time { month_names }
import ./calendar { Weekday }

// What a locale is made from. The defaults are English.
pub data LocaleParts {
  // Months are listed from January, and weekdays from Monday.
  long_months: List<Text> = month_names.map(name => "{name}"),
  short_months: List<Text> = month_names.map(name => "{name.first_bytes(3)}"),
  long_weekdays: List<Text> = Weekday.all.map(day => "{day.title}"),
  short_weekdays: List<Text> = Weekday.all.map(day => "{day.title.first_bytes(3)}"),
  // Names that only month ticks use, as Polish has "1 marca" but "marzec". Where there are none,
  // month ticks use the ones above.
  long_month_ticks: List<Text>? = none,
  short_month_ticks: List<Text>? = none,
}

// Each is a field of `LocaleParts`.
pub type LocalePart =
  | long_months
  | short_months
  | long_weekdays
  | short_weekdays
  | long_month_ticks
  | short_month_ticks

pub type LocaleProblem =
  | wrong_count(Int, Int)  // How many names the list has, and how many it needs.
  | empty_name
  | repeated_name(Text)

pub data BadLocale { part: LocalePart, problem: LocaleProblem }

pub BadLocale is Shown {
  fn text(self) -> Text {
    why = match @problem {
      :wrong_count(found, needed) => "must have {needed} names, but has {found}"
      :empty_name => "has an empty name"
      :repeated_name(name) => "has the name \"{name}\" twice"
    }

    "the locale's {@part} {why}"
  }
}

type Months = List<Text> where it.size == 12
type Weekdays = List<Text> where it.size == 7

// A checked locale. Make it once, and use it for any number of axes.
pub type Locale {
  internal readonly long_months: Months,
  internal readonly short_months: Months,
  internal readonly long_weekdays: Weekdays,
  internal readonly short_weekdays: Weekdays,
  internal readonly long_month_ticks: Months,
  internal readonly short_month_ticks: Months,
}

// Callers can compare two sets of options.
pub Locale is Equal

pub fn Locale.new(parts: LocaleParts) -> Locale fails BadLocale {
  Locale {
    long_months: check_names(:long_months, parts.long_months, 12),
    short_months: check_names(:short_months, parts.short_months, 12),
    long_weekdays: check_names(:long_weekdays, parts.long_weekdays, 7),
    short_weekdays: check_names(:short_weekdays, parts.short_weekdays, 7),
    long_month_ticks: check_names(
      :long_month_ticks,
      parts.long_month_ticks else parts.long_months,
      12,
    ),
    short_month_ticks: check_names(
      :short_month_ticks,
      parts.short_month_ticks else parts.short_months,
      12,
    ),
  }
}

const default_locale: Locale = ready_made(LocaleParts {})

// English, day first, on the 24-hour clock.
pub fn Locale.default() -> Locale { default_locale }

fn ready_made(parts: LocaleParts) -> Locale {
  Locale.new(parts) catch _ { panic("a ready-made locale passes the checks") }
}

fn check_names(part: LocalePart, names: [Text], count: Int) -> List<Text> fails BadLocale {
  if names.size != count {
    fail BadLocale { part, problem: :wrong_count(names.size, count) }
  }

  for i, name in names {
    if name.is_empty() { fail BadLocale { part, problem: :empty_name } }
    if names[..i].has(name) { fail BadLocale { part, problem: :repeated_name(name) } }
  }

  copy names
}
