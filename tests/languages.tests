// The locales that the rules are checked in. Two are made up to be awkward.
import ticks { DayPatterns, HalfDays, LocaleParts }

pub type Language = unset | us_english | text_first | uneven

pub fn Language.parts(self) -> LocaleParts? {
  match self {
    :unset => none
    :us_english => LocaleParts.us_english()
    :text_first => LocaleParts {
      long_months: uneven_names("月", 12),
      short_month_ticks: uneven_names("м", 12),
      day_bands: DayPatterns {
        full: "%Y年%B%e日",
        medium: "%Y年%b%e日",
        short: "%b%e日",
        terse: "%m/%d",
      },
      year: "%Y年",
      clock: :twelve_hour(HalfDays {
        before_noon: "上午",
        from_noon: "下午",
        is_before_time: true,
      }),
    }

    // Later wordings are often wider, and one of the clock's texts starts with the other.
    :uneven => LocaleParts {
      short_months: uneven_names("é", 12),
      long_weekdays: uneven_names("%a", 7),
      short_weekdays: uneven_names("w", 7),
      long_month_ticks: uneven_names("M", 12),
      day_ticks: DayPatterns { full: "%A%e%b", medium: "%d%%%m", short: "%b %e %Y", terse: "%d%a" },
      day_bands: DayPatterns {
        full: "%A %e %b",
        medium: "%a%d%B",
        short: "%B %e %Y",
        terse: "%b%e",
      },
      year: "%%%Y",
      clock: :twelve_hour(HalfDays { before_noon: "a", from_noon: "ap" }),
    }
  }
}

fn uneven_names(filler: Str, count: Int) -> List<Text> {
  List.filled_by(count, i => "{filler.repeat(i * 5 % 7)}{i}")
}
