// A slow, plain version of the package, written from SPEC.md and README.md. It uses std's calendar
// and formats, and calls nothing of the package's. Times and offsets are in milliseconds.
import ticks { DayPatterns, HalfDays, Kind, LocaleParts, Weekday, Wording }
import time
import zone

const day = 86_400_000

pub data Unit { kind: Kind, count: Int }

// Finest first. These come from README.md, so that a wrong row in the package's table is noticed.
const counts: List<(Kind, List<Int>)> = [
  (:millisecond, [1, 2, 5, 10, 20, 50, 100, 200, 500]),
  (:second, [1, 2, 5, 10, 15, 30]),
  (:minute, [1, 2, 5, 10, 15, 30]),
  (:hour, [1, 2, 3, 6, 12]),
  (:day, [1, 2]),
  (:week, [1]),
  (:half_month, [1]),
  (:month, [1, 3, 6]),
  (:year, [1, 2, 5, 10, 20, 50, 100, 200, 500, 1000, 2000, 5000]),
]

pub const units: List<Unit> =
  counts.flat_map(((kind, all)) => all.map(count => Unit { kind, count }))

const wordings: List<Wording> = [:full, :medium, :short, :terse]

// What's written when there's no locale. This gives every part, so that it checks the defaults.
fn english() -> LocaleParts {
  months = List.filled_by(12, i => Moment.from_ms(31 * i * day))
  weekdays = List.filled_by(7, i => Moment.from_ms((4 + i) * day))
  LocaleParts {
    long_months: months.map(at => zone.format("%B", at)),
    short_months: months.map(at => zone.format("%b", at)),
    long_weekdays: weekdays.map(at => zone.format("%A", at)),
    short_weekdays: weekdays.map(at => zone.format("%a", at)),
    long_month_ticks: none,
    short_month_ticks: none,
    day_ticks: DayPatterns { full: "%A %e %B", medium: "%a %e %b", short: "%e %b", terse: "%e" },
    day_bands: DayPatterns {
      full: "%A %e %B %Y",
      medium: "%a %e %b %Y",
      short: "%e %b %Y",
      terse: "%e %b",
    },
    year: "%Y",
    clock: :twenty_four_hour,
  }
}

const no_locale: LocaleParts = english()

pub data Setting { offset: Int, name: Text = "" }

// The changes are `(instant, new setting)`, in order of time.
pub data Scene {
  start: Int,
  end: Int,
  length: F64,
  gap: F64,
  minor_spacing: F64 = 8.0,
  week_start: Weekday = :monday,
  first: Setting = Setting { offset: 0 },
  changes: List<(Int, Setting)> = [],
  locale: LocaleParts? = none,
  start_overhang: F64? = none,
  end_overhang: F64? = none,
}

pub data Layout { unit: Unit, wording: Wording, labels: List<(Int, Text)> }

// Characters differ in width, as in most fonts.
pub fn measure(text: Str) -> F64 { F64(text.bytes.sum(byte => 3 + Int(byte) % 7)) }

fn Scene.parts(self) -> read LocaleParts { @locale else no_locale }

// Returns none on the 24-hour clock.
pub fn Scene.halves(self) -> HalfDays? {
  if @parts().clock is :twelve_hour(halves) { halves } else { none }
}

fn Scene.setting(self, at: Int) -> Setting {
  @changes.last_where(change => change.0 <= at)?.1 else @first
}

pub fn Scene.reading(self, at: Int) -> Int { at + @setting(at).offset }

pub fn Scene.position(self, at: Int) -> F64 { F64(at - @start) * @length / F64(@end - @start) }

// Says whether two instants are at least this far apart on the axis. Nothing is rounded.
fn Scene.are_apart_by(self, from: Int, to: Int, needed: F64) -> Bool {
  @exact_position(to) - @exact_position(from) >= @exact(needed)
}

// Exact distances are in units so small that every position is a whole number of them.
fn Scene.exact(self, distance: F64) -> i128 { i128(@end - @start) * halves(distance) }

fn Scene.exact_position(self, at: Int) -> i128 { i128(at - @start) * halves(@length) }

// Returns where a tick's label starts. It slides inward by as much as it would pass a limit.
fn Scene.exact_left(self, label: (Int, Text)) -> i128 {
  half = @exact(measure(label.1) / 2.0)
  middle = @exact_position(label.0)
  past_start = half - middle
  past_end = middle + half - @exact(@length)
  middle - half + @excess(past_start, @start_overhang) - @excess(past_end, @end_overhang)
}

fn Scene.excess(self, reach: i128, overhang: F64?) -> i128 {
  if overhang is some(allowed) { max(reach - @exact(allowed), 0) } else { 0 }
}

pub fn Scene.left(self, label: (Int, Text)) -> F64 { F64(@exact_left(label)) / F64(@exact(1.0)) }

fn halves(distance: F64) -> i128 {
  require (2.0 * distance).floor() == 2.0 * distance

  (2.0 * distance).to_int() else panic("a scene's distances are small")
}

pub fn Scene.layout(self) -> Layout? {
  for unit in units {
    instants = @ticks(unit, @gap) else continue
    for wording in wordings {
      labels = List.filled_by(instants.size, i => (instants[i], @label(unit, wording, instants, i)))
      if @fits(labels) and @row_is_dated(unit.kind, instants) {
        return Layout { unit, wording, labels }
      }
    }
  }

  none
}

fn Scene.fits(self, labels: [(Int, Text)]) -> Bool {
  if labels.is_empty() or labels.any(label => measure(label.1) > @length) { return false }
  for i in 1..labels.size {
    needed = @exact(measure(labels[i - 1].1) + @gap)
    if @exact_left(labels[i]) - @exact_left(labels[i - 1]) < needed { return false }
  }

  true
}

// Says whether one of the ticks is in a band that has a label, where the unit and the span need
// one.
fn Scene.row_is_dated(self, kind: Kind, instants: [Int]) -> Bool {
  if kind == :year { return true }
  format = if is_time_of_day(kind) { "%F" } else { "%Y" }
  bands = @bands(kind, format)
  is_end_in_last = @written(format, @end) == @written(format, @end - 1)
  if bands.size == 1 and is_end_in_last { return true }

  texts = @band_texts(kind, bands)
  instants.any(at => {
    inside = if at == @end and is_end_in_last { at - 1 } else { at }
    bands.find_where(band => band.0 <= inside < band.1) is some(i) and texts[i] is not none
  })
}

// Returns where each band starts and ends. The date can change only at a midnight or a jump.
fn Scene.bands(self, kind: Kind, format: Str) -> List<(Int, Int)> {
  dates = dates_to_try(kind, date_at(@start - 2 * day), date_at(@end + 2 * day))
  midnights = dates.flat_map(date => @offsets().map(offset => date.start_of_day().ms() - offset))
  inner = (midnights + @changes.map(change => change.0)).filter(
    at => @start < at < @end and @written(format, at - 1) != @written(format, at)
  )
  edges = Set.of(inner + [@start, @end]).keys().sorted()
  List.filled_by(edges.size - 1, i => (edges[i], edges[i + 1]))
}

// Returns the minor unit, and those of its ticks that have no label.
pub fn Scene.minor(self, layout: Layout) -> (Unit?, List<Int>) {
  for unit in units {
    if unit == layout.unit { break }
    if not subdivides(unit, layout.unit) { continue }
    own = @ticks(unit, @minor_spacing) else continue
    all = Set.of(own + layout.labels.map(label => label.0)).keys().sorted()
    if every i in 1..all.size { @are_apart_by(all[i - 1], all[i], @minor_spacing) } {
      return (unit, all.filter(at => not layout.labels.any(label => label.0 == at)))
    }
  }

  (none, [])
}

fn subdivides(finer: Unit, coarser: Unit) -> Bool {
  match finer.kind {
    :day => finer.count == 1
    :week => false
    :half_month => true
    :month | :year => months_in(coarser) % months_in(finer) == 0
    else => longest_ms(coarser.kind) * coarser.count % (longest_ms(finer.kind) * finer.count) == 0
  }
}

fn months_in(unit: Unit) -> Int {
  if unit.kind == :year { 12 * unit.count } else { unit.count }
}

// Returns none if there are plainly too many ticks for them all to be `spacing` apart.
fn Scene.ticks(self, unit: Unit, spacing: F64) -> List<Int>? {
  longest = unit.count * longest_ms(unit.kind)
  fewest = (@end - @start) / longest - 3 * (@changes.size + 1)
  if F64(fewest) * spacing > @length { return none }

  var found = List<Int>()
  if is_time_of_day(unit.kind) {
    for offset in @offsets() {
      for reading in (@start + offset).ceil_div(longest) * longest..=@end + offset by longest {
        if @reading(reading - offset) == reading { found.push(reading - offset) }
      }
    }
  } else {
    for date in dates_to_try(unit.kind, date_at(@start - 2 * day), date_at(@end + 2 * day)) {
      if @starts_on(unit, date) { found.push(@first_reaching(date.start_of_day().ms())) }
    }
  }

  Set.of(found.filter(at => @start <= at <= @end)).keys().sorted()
}

fn Scene.offsets(self) -> List<Int> {
  Set.of(@changes.map(change => change.1.offset) + [@first.offset]).keys()
}

fn Scene.first_reaching(self, reading: Int) -> Int {
  candidates = @offsets().map(offset => reading - offset) + @changes.map(change => change.0)
  candidates.filter(at => @reading(at) >= reading).min() else panic("the clock gets there")
}

fn dates_to_try(kind: Kind, first: time.Date, last: time.Date) -> List<time.Date> {
  if kind is not :month | :year { return first.through(last) }
  first.year_month().through(last.year_month()).map(month => month.first_day())
}

fn Scene.starts_on(self, unit: Unit, date: time.Date) -> Bool {
  match unit.kind {
    :day => unit.count == 1 or (date.day % 2 == 1 and date != date.year_month().last_day())
    :week => zone.format("%A", date.start_of_day()).lower_ascii() == @week_start.name
    :half_month => date.day is 1 | 15
    :month => date.day == 1 and (date.month - 1) % unit.count == 0
    else => date.day == 1 and date.month == 1 and date.year % unit.count == 0
  }
}

fn Scene.label(self, unit: Unit, wording: Wording, instants: [Int], i: Int) -> Text {
  kind = unit.kind
  var used = wording
  if wording == :terse {
    is_new = if i > 0 {
      @left_out(kind, instants[i - 1]) != @left_out(kind, instants[i])
    } else {
      instants.size == 1
        or @left_out(kind, instants[0]) == @left_out(kind, instants[1])
        or @jumps(unit, instants[0], instants[1])
    }

    if is_new { used = :short }
  }

  at = instants[i]
  text = @tick_text(kind, used, at)
  showings =
    @offsets().map(offset => @reading(at) - offset).filter(each => @reading(each) == @reading(at))
  if not is_time_of_day(kind) or showings.size == 1 { return text }
  if used is :short | :terse {
    number = showings.count(each => each <= at)
    return if @halves() is none { "{text}{Char(u8(64 + number))}" } else { "{text}#{number}" }
  }

  names = showings.map(each => @setting(each).name)
  if names.all(name => name != "" and names.count(other => other == name) == 1) {
    return "{text} {@setting(at).name}"
  }

  offset = @reading(at) - at
  clock = zone.format("%-H:%M:%S", Moment.from_ms(offset.abs()))
  "{text} UTC{if offset < 0 { "-" } else { "+" }}{clock.trim_suffix(":00").trim_suffix(":00")}"
}

fn Scene.tick_text(self, kind: Kind, wording: Wording, at: Int) -> Text {
  parts = @parts()
  month = date_at(@reading(at)).month - 1
  match kind {
    :day | :week | :half_month => return @filled(in_order(parts.day_ticks)[Int(wording)], at)
    :month if wording == :full => return (parts.long_month_ticks else parts.long_months)[month]
    :month => return (parts.short_month_ticks else parts.short_months)[month]
    :year => return @filled(parts.year, at)
    else => {}
  }

  halves = @halves() else return @written(time_format(kind, wording, false), at)
  digits = @written(time_format(kind, wording, true), at)
  if wording == :terse { return digits }
  half = if @written("%p", at) == "AM" { halves.before_noon } else { halves.from_noon }
  if halves.is_before_time { "{half}{digits}" } else { "{digits}{half}" }
}

fn in_order(patterns: DayPatterns) -> List<Text> {
  [patterns.full, patterns.medium, patterns.short, patterns.terse]
}

// Writes one of the locale's patterns.
fn Scene.filled(self, pattern: Str, at: Int) -> Text {
  (plain, after) = pattern.cut('%')
  rest = after else return plain
  month = date_at(@reading(at)).month - 1
  weekday = (@written("%u", at).to_int() else panic("%u is a number")) - 1
  field: Text = match rest[0] {
    'A' => @parts().long_weekdays[weekday]
    'a' => @parts().short_weekdays[weekday]
    'B' => @parts().long_months[month]
    'b' => @parts().short_months[month]
    'e' => @written("%-d", at)
    'Y' => @written("%-Y", at)
    else => @written("%{rest[..1]}", at)
  }

  "{plain}{field}{@filled(rest[1..], at)}"
}

// Says whether the clock skips a tick or goes back, on its way from one tick to the next.
fn Scene.jumps(self, unit: Unit, one: Int, next: Int) -> Bool {
  if is_time_of_day(unit.kind) {
    return @reading(next) - @reading(one) != unit.count * longest_ms(unit.kind)
  }

  dates = date_at(@reading(one)).through(date_at(@reading(next)))
  dates[1..].count(date => @starts_on(unit, date)) != 1
}

fn Scene.left_out(self, kind: Kind, at: Int) -> Text {
  match kind {
    :millisecond => @written("%F %T", at)
    :second => @written("%F %H:%M", at)
    :minute => @written("%F %H", at)
    :hour if @halves() is not none => @written("%F %p", at)
    :day | :week | :half_month => @written("%Y-%m", at)
    else => ""
  }
}

// Returns the text of each band, given where each starts and ends.
pub fn Scene.band_texts(self, kind: Kind, bands: [(Int, Int)]) -> List<Text?> {
  formats: List<Text> = if is_time_of_day(kind) {
    in_order(@parts().day_bands)
  } else {
    [@parts().year]
  }

  whole = bands.filter(band => @is_whole(band) and formats.any(format => @holds(band, format)))
  shared = formats.find_where(format => whole.all(band => @holds(band, format))) else 0
  bands.map(band => {
    format = try (formats[shared..] + formats).first_where(format => @holds(band, format))
    @filled(format, band.0)
  })
}

// Says whether the clock comes into a day from an earlier one, and leaves it for a later one. Years
// have only one wording, so it doesn't matter which of those are whole.
fn Scene.is_whole(self, band: (Int, Int)) -> Bool {
  @written("%F", band.0 - 1) < @written("%F", band.0) < @written("%F", band.1)
}

fn Scene.holds(self, band: (Int, Int), format: Str) -> Bool {
  @are_apart_by(band.0, band.1, measure(@filled(format, band.0)) + @gap)
}

pub fn Scene.written(self, format: Str, at: Int) -> Text {
  zone.format(format, Moment.from_ms(@reading(at)))
}

fn date_at(reading: Int) -> time.Date { time.date(Moment.from_ms(reading)) }

pub fn is_time_of_day(kind: Kind) -> Bool { kind is :millisecond | :second | :minute | :hour }

table time_format(kind: Kind, wording: Wording, has_twelve_hours: Bool) -> Str {
  :millisecond | :terse | _     => ".%3f"
  :millisecond | _      | false => "%T.%3f"
  :millisecond | _      | true  => "%-I:%M:%S.%3f"
  :second      | :terse | _     => ":%S"
  :second      | _      | false => "%T"
  :second      | _      | true  => "%-I:%M:%S"
  :minute      | :terse | _     => ":%M"
  :minute      | _      | true  => "%-I:%M"
  :hour        | :terse | false => "%H"
  _            | _      | false => "%H:%M"
  _            | _      | true  => "%-I"
}

pub fn longest_ms(kind: Kind) -> Int {
  match kind {
    :millisecond => 1
    :second => 1000
    :minute => 60_000
    :hour => 3_600_000
    :day => 2 * day  // Every other day can take three.
    :week => 7 * day
    :half_month => 17 * day
    :month => 31 * day
    :year => 366 * day
  }
}
