// Writes the text of labels, in the reader's language and clock.
import time
import ./calendar { weekday_of }
import ./grid { Grid, Reading, date_at, day, hour, millisecond, minute, second }
import ./locale { ClockStyle, HalfDays, Locale }
import ./pattern { Pattern }
import ./units { BandUnit, Kind, is_time_of_day }

// Fullest first. By default, a day is "Monday 1 March", "Mon 1 Mar", "1 Mar" or "1". A terse label
// leaves out the month, half day, hour, minute or second that it shares with the label before it.
pub type Wording = full | medium | short | terse

pub fn tick_text(kind: Kind, wording: Wording, locale: Locale, reading: Reading) -> Text {
  claim if is_time_of_day(kind) { has_half(result, wording, locale.clock, reading) }

  match kind {
    :millisecond | :second | :minute | :hour => time_text(kind, wording, locale.clock, reading)
    :day | :week | :half_month => date_text(locale.day_ticks[Int(wording)], locale, reading)
    :month if wording == :full => locale.long_month_ticks[date_at(reading).month - 1]
    :month => locale.short_month_ticks[date_at(reading).month - 1]
    :year => date_text(locale.year, locale, reading)
  }
}

fn time_text(kind: Kind, wording: Wording, clock: ClockStyle, reading: Reading) -> Text {
  claim has_half(result, wording, clock, reading)

  shown = time.TimeOfDay.from_ms_since_midnight(reading.floor_mod(day) / millisecond)
  hours = match clock {
    :twenty_four_hour => shown.hour.zero_pad(2)
    :twelve_hour(_) => "{(shown.hour + 11) % 12 + 1}"
  }

  minutes = ":{shown.minute.zero_pad(2)}"
  seconds = ":{shown.second.zero_pad(2)}"
  fraction = ".{shown.ms.zero_pad(3)}"
  is_terse = wording == :terse
  digits = match kind {
    :millisecond => if is_terse { fraction } else { "{hours}{minutes}{seconds}{fraction}" }
    :second => if is_terse { seconds } else { "{hours}{minutes}{seconds}" }
    :minute => if is_terse { minutes } else { "{hours}{minutes}" }
    else => if is_terse or clock is :twelve_hour(_) { hours } else { "{hours}{minutes}" }
  }

  if clock is :twelve_hour(halves) and not is_terse {
    half = half_text(halves, reading)
    return if halves.is_before_time { half + digits } else { digits + half }
  }

  digits
}

// Says whether a time that's spelled out on the 12-hour clock has the text for its half of the day.
pub spec fn has_half(text: [u8], wording: Wording, clock: ClockStyle, reading: Reading) -> Bool {
  :twelve_hour(halves) = clock else return true
  half = half_text(halves, reading)
  wording == :terse
    or if halves.is_before_time { text.starts_with(half) } else { text.ends_with(half) }
}

// Says whether an offset's name, written after a time, would turn the text for its half of the day
// into the other half's, as "EST" does if those are "h" and "h EST".
pub fn would_hide_half(clock: ClockStyle, reading: Reading, name: Str) -> Bool {
  :twelve_hour(halves) = clock else return false
  marked = "{half_text(halves, reading)} {name} "
  not halves.is_before_time and [halves.before_noon, halves.from_noon].any(text => {
    text.size > half_text(halves, reading).size
      and (marked.starts_with("{text} ") or marked.starts_with("{text}#"))
  })
}

fn half_text(halves: HalfDays, reading: Reading) -> Str {
  if reading.floor_mod(day) < 12 * hour { halves.before_noon } else { halves.from_noon }
}

// Says whether terse labels at both readings leave out the same thing, such as their month.
pub fn leave_out_the_same(kind: Kind, clock: ClockStyle, one: Reading, other: Reading) -> Bool {
  // Nothing is left out across noon or midnight.
  claim if result and clock is :twelve_hour(_) and is_time_of_day(kind) {
    one.floor_div(12 * hour) == other.floor_div(12 * hour)
  }

  left_out: Grid = match kind {
    :millisecond => :clock(second)
    :second => :clock(minute)
    :minute => :clock(hour)
    :hour if clock is :twelve_hour(_) => :clock(12 * hour)
    :day | :week | :half_month => :dates(:months(1))
    :hour | :month | :year => return true  // These leave out only what the bands say.
  }

  left_out.period(one) == left_out.period(other)
}

pub fn band_text(band_unit: BandUnit, wording: Wording, locale: Locale, reading: Reading) -> Text {
  match band_unit {
    :day => date_text(locale.day_bands[Int(wording)], locale, reading)
    :year => date_text(locale.year, locale, reading)
  }
}

fn date_text(pattern: Pattern, locale: Locale, reading: Reading) -> Text {
  date = date_at(reading)
  weekday = Int(weekday_of(reading.floor_div(day)))
  var text = ""
  for piece in pattern.pieces {
    match piece {
      :copied(copied) => text.add(copied)
      :field(:long_weekday) => text.add(locale.long_weekdays[weekday])
      :field(:short_weekday) => text.add(locale.short_weekdays[weekday])
      :field(:long_month) => text.add(locale.long_months[date.month - 1])
      :field(:short_month) => text.add(locale.short_months[date.month - 1])
      :field(:two_digit_month) => text.add(date.month.zero_pad(2))
      :field(:day) => text.add_int(date.day)
      :field(:two_digit_day) => text.add(date.day.zero_pad(2))
      :field(:year) => text.add_int(date.year)
    }
  }

  text
}
