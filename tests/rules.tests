// Tests the rules in NOTES.md on made-up clocks and on real ones.
import ticks { DayPatterns, LocaleParts, Weekday }
import zone
import ./checkers { check_rules, described, lay_out }
import ./languages { Language }
import ./model { Scene, Setting }
import ../src/samples { moment, zone_of }

// A change is placed by tenths of the span, from a little before it to a little after.
type Tenths = Int where -2 <= it <= 12
type OffsetSeconds = Int where -86_400 < it < 86_400
type Changes = Map<Tenths, (OffsetSeconds, Name)> where it.size <= 4
type Digits = Int where 1 <= it <= 999
type Length = Int where 0 <= it <= 900
type Gap = Int where 4 <= it <= 40
type Spacing = Int where 2 <= it <= 60
type OverhangHalves = Int where 0 <= it <= 40

// From about 1650 to 2300, which has century years with and without a leap day.
type Start = Int where -10_000_000_000_000 <= it <= 10_000_000_000_000

// There are few, so that two offsets often share one.
table Name | written: Str {
  unnamed  | ""
  summer   | "EDT"
  winter   | "EST"
  war      | "EWT"
}

// Changes, offsets and the span's start are rounded to this, so that they often meet a boundary.
table Grain    | ms: Int {
  second       | 1000
  quarter_hour | 900_000
  hour         | 3_600_000
}

table Magnitude | ms: Int {
  milliseconds  | 1
  seconds       | 1000
  minutes       | 60_000
  quarter_hours | 900_000
  quarter_days  | 21_600_000
  months        | 2_592_000_000
}

fn Grain.setting(self, drawn: (OffsetSeconds, Name)) -> Setting {
  Setting { offset: drawn.0 * 1000 / @ms * @ms, name: drawn.1.written }
}

test "the rules hold on made-up clocks" (
  near: Start,
  digits: Digits,
  magnitude: Magnitude,
  length: Length,
  gap: Gap,
  minor_spacing: Spacing,
  week_start: Weekday,
  first: (OffsetSeconds, Name),
  offset_from: Changes,
  grain: Grain,
  language: Language,
  overhangs: (OverhangHalves?, OverhangHalves?),
) {
  set_time_limit(120s)
  start = near / grain.ms * grain.ms
  span = digits * magnitude.ms
  var changes = Map<Int, Setting>()
  for tenths, drawn in offset_from {
    changes[(start + span * tenths / 10) / grain.ms * grain.ms] = grain.setting(drawn)
  }

  scene = Scene {
    start,
    end: start + span,
    length: F64(length),
    gap: F64(gap),
    minor_spacing: F64(minor_spacing),
    week_start,
    first: grain.setting(first),
    changes: changes.map((at, setting) => (at, setting)).sorted_by(change => change.0),
  }

  check_rules(scene)
  if language != :unset { check_rules(Scene { ..scene, locale: language.parts() }) }
  if overhangs is not (none, none) {
    check_rules(Scene {
      ..scene,
      locale: language.parts(),
      start_overhang: overhangs.0.map(halves => F64(halves) / 2.0),
      end_overhang: overhangs.1.map(halves => F64(halves) / 2.0),
    })
  }
}

type Sixtieths = Int where 0 <= it < 60
type Jump = Int where -120 <= it <= 120

// The clock jumps just after the span starts, and the lengths pass through each unit's wordings.
test "the rules hold when the clock jumps between the first ticks" (
  minute: Sixtieths,
  jump_minutes: Jump,
  lead: Sixtieths,
) {
  set_time_limit(120s)
  at = moment("2027-03-14T02:00:00Z").ms() + (minute * 1m).ms()
  changes: List<(Int, Setting)> = [(at, Setting { offset: (jump_minutes * 1m).ms() })]
  for span in [600ms, 1m, 1h] {
    start = at - (span * lead / 200).ms()
    for length in [160.0, 250.0] {
      check_rules(Scene { start, end: start + span.ms(), length, gap: 8.0, changes })
    }
  }
}

type Minutes = Int where 0 <= it <= 300

// A day's tick is then at the jump, which may be near a minor tick on either side, or at an end.
test "the rules hold when the clock jumps over midnight" (
  before: Minutes,
  after: Minutes,
  minor_spacing: Spacing,
) {
  set_time_limit(120s)
  at = moment("2027-09-05T00:00:00Z") - before * 1m
  changes: List<(Int, Setting)> = [(at.ms(), Setting { offset: ((before + after) * 1m).ms() })]
  for (start, end) in [(at - 30h, at + 30h), (at, at + 60h), (at - 60h, at)] {
    check_rules(Scene {
      start: start.ms(),
      end: end.ms(),
      length: 400.0,
      gap: 80.0,
      minor_spacing: F64(minor_spacing),
      changes,
    })
  }
}

type HalfHours = Int where -48 < it < 48

// Noon and midnight fall between the first ticks, or later, and the clock may jump over either.
test "the rules hold on the 12-hour clock when it jumps near noon or midnight" (
  from: HalfHours,
  until_change: HalfHours,
  jump: HalfHours,
  language: Language,
) {
  set_time_limit(120s)
  start = moment("2027-03-14T00:00:00Z") + from * 30m
  changes: List<(Int, Setting)> = [
    ((start + until_change.abs() * 10m).ms(), Setting { offset: (jump * 30m).ms() }),
  ]
  for span in [2h, 8h, 30h] {
    for length in [130.0, 260.0] {
      end = (start + span).ms()
      check_rules(Scene {
        start: start.ms(),
        end,
        length,
        gap: 8.0,
        changes,
        locale: language.parts(),
      })
    }
  }
}

test "the rules hold in each language, from any hour and in units of every kind" {
  locale = each(Language.us_english, :text_first, :uneven).parts()
  span = each(4ms, 40s, 1h, 20h, 70h, 150h, 900h, 5000h, 50_000h)
  for i in 0..24 {
    start = moment("2027-12-31T00:00:00Z") + i * 1h - span / 8
    check_rules(Scene {
      start: start.ms(),
      end: (start + span).ms(),
      length: F64(100 + 40 * (i * 7 % 12)),
      gap: 8.0,
      locale,
    })
  }
}

// Each span starts and ends on a boundary or close to one, so that its end labels often slide.
test "the rules hold when labels slide at either end, in units of every kind" {
  set_time_limit(120s)
  (start_overhang, end_overhang): (F64?, F64?) = each((0.0, 0.0), (none, 2.5), (9.0, none))
  locale = each(Language.unset, :uneven).parts()
  span = each(4ms, 40s, 1h, 20h, 144h, 1416h, 8760h, 35_064h)
  for i in 0..24 {
    start = moment("2027-01-01T00:00:00Z") - span * (i % 3) / 50
    check_rules(Scene {
      start: start.ms(),
      end: (moment("2027-01-01T00:00:00Z") + span).ms(),
      length: F64(30 + 17 * i),
      gap: 8.0,
      locale,
      start_overhang,
      end_overhang,
    })
  }
}

type Hundreds = Int where 1 <= it <= 12

// Round spans on round lengths put ticks a round distance apart. Each gap or spacing that's tried
// here is all the room that the first layout had.
test "the rules hold when there's nothing to spare" (start: Start, hundreds: Hundreds) {
  set_time_limit(120s)
  for span in [10s, 50m, 120h] {
    scene = Scene { start, end: start + span.ms(), length: 100.0 * F64(hundreds), gap: 8.0 }
    axis = lay_out(scene) else continue
    if least_room(axis.minor.map(tick => (tick.position, tick.position))) is some(minor_spacing) {
      check_rules(Scene { ..scene, minor_spacing })
    }

    for row in [axis.labeled.map(each => each.label), axis.bands.filter_map(band => band.label)] {
      if least_room(row.map(label => (label.left, label.right))) is some(gap) {
        check_rules(Scene { ..scene, gap })
      }
    }
  }
}

test "the rules hold when a label that slid has nothing to spare" {
  set_time_limit(120s)
  start = moment("2027-03-01T09:00:00Z").ms()
  (start_overhang, end_overhang): (F64?, F64?) = each((0.0, none), (none, 0.0), (7.5, 2.5))
  span = each(10s, 50m, 120h)
  for length in 100..=1200 by 100 {
    scene = Scene {
      start,
      end: start + span.ms(),
      length: F64(length),
      gap: 8.0,
      start_overhang,
      end_overhang,
    }

    axis = lay_out(scene) else continue
    gap = least_room(axis.labeled.map(each => (each.label.left, each.label.right))) else continue
    check_rules(Scene { ..scene, gap })
    check_rules(Scene { ..scene, gap: gap + 0.5 })
  }
}

// Returns the least room between one extent and the next, to the nearest half.
fn least_room(extents: [(F64, F64)]) -> F64? {
  if extents.size < 2 { return none }
  least = try List.filled_by(extents.size - 1, i => extents[i + 1].0 - extents[i].1).min()
  (2.0 * least).round() / 2.0
}

test "the package has the model's units, in the same order" {
  expect ticks.Unit.all.map(described) == model.units
}

// Generated spans stop at 80 years, and needn't reach every unit below that.
test "every unit is chosen for some span, and the rules hold there" {
  unit = each(model.units)
  start = moment("0001-01-01T00:00:00Z").ms()
  span =
    min(6 * unit.count * model.longest_ms(unit.kind), moment("9999-01-01T00:00:00Z").ms() - start)

  scenes =
    List.filled_by(30, i => Scene { start, end: start + span, length: 50.0 * F64(i), gap: 80.0 })

  scene = scenes.first_where(each => lay_out(each).map(axis => described(axis.unit)) == unit)
    else panic("the unit is never chosen")
  check_rules(scene)
  check_rules(Scene { ..scene, minor_spacing: each(20.0, 45.0) })
}

test "the rules hold for weeks that start on any day" {
  start = moment("2028-02-10T12:00:00Z").ms()
  scene = Scene {
    start,
    end: start + (35 * 24h).ms(),
    length: 420.0,
    gap: 30.0,
    minor_spacing: each(2.0, 8.0, 13.0),
    week_start: each(Weekday.all),
  }

  expect lay_out(scene)?.unit == :week
  check_rules(scene)
}

test "the rules hold for an hour that's shown three times, under any names" {
  hour = 1h.ms()
  first = Setting { offset: 0, name: each(Name.all).written }
  changes: List<(Int, Setting)> = [
    (2 * hour, Setting { offset: -hour, name: each(Name.all).written }),
    (3 * hour, Setting { offset: -2 * hour, name: each(Name.all).written }),
  ]

  var wordings = Set<ticks.Wording>()
  for length in [300.0, 340.0, 460.0] {
    scene = Scene { start: 0, end: 4 * hour, length, gap: 40.0, first, changes }
    check_rules(scene)
    if lay_out(scene) is some(axis) and axis.unit == :hour { wordings.add(axis.wording) }
  }

  expect wordings.has(:full) and wordings.has(:short)
}

test "the rules hold for rows of days that are cut short at either end" {
  days = each(2, 5, 9)
  start = moment("2027-09-01T00:00:00Z") + each(0h, 15h)
  end = moment("2027-09-01T00:00:00Z") + days * 24h + each(0h, 7h, 15h)
  for day_length in 50..200 by 20 {
    length = F64(day_length * days)
    check_rules(Scene { start: start.ms(), end: end.ms(), length, gap: 8.0 })
  }
}

// The months' names differ in width, so any of these can be the only one that fits a day. The span
// is a month's last day, and more and more of the next.
test "the rules hold for a day that's cut short, where later wordings may be wider" {
  day_bands = each(
    DayPatterns { full: "%e %B", medium: "%d/%m/%Y", short: "%d/%m/%Y", terse: "%d/%m/%Y" },
    DayPatterns { full: "%e %B %Y", medium: "%e %B", short: "%d/%m/%Y", terse: "%a %e %B" },
  )

  midnight = moment("2027-{each(1..=12).zero_pad(2)}-01T00:00:00Z")
  for hours in 8..24 by 2 {
    check_rules(Scene {
      start: (midnight - 24h).ms(),
      end: (midnight + hours * 1h).ms(),
      length: 3.0 * F64(24 + hours),
      gap: 8.0,
      locale: LocaleParts { day_bands },
    })
  }
}

// Each span ends just before a new year, at it or after it, and has little room for its bands. The
// clock may skip that midnight, or go back across it.
test "the rules hold on short axes that end near a new day and year" {
  set_time_limit(120s)
  midnight = moment("2028-01-01T00:00:00Z")
  changes: List<(Int, Setting)> = each(
    [],
    [(midnight.ms(), Setting { offset: 1h.ms() })],
    [((midnight + 1m).ms(), Setting { offset: (-1h).ms() })],
  )

  locale = each(Language.unset, :uneven).parts()
  span = each(40s, 10h, 70h, 720h, 20_000h)
  for past_end in [-1ms, 0ms, span / 20, span / 2] {
    for i in 0..10 {
      check_rules(Scene {
        start: (midnight - span).ms(),
        end: (midnight + past_end).ms(),
        length: F64(30 + 13 * i),
        gap: 4.0,
        changes,
        locale,
        end_overhang: if i % 2 == 0 { 0.0 } else { none },
      })
    }
  }
}

// Each is a zone, and a day just before one of its changes.
const real_changes: List<(Text, Text)> = [
  ("America/New_York", "2027-03-13"),
  ("America/New_York", "2027-11-06"),
  ("Australia/Lord_Howe", "2027-04-01"),  // Back half an hour.
  ("America/Havana", "2027-11-06"),       // Back to midnight.
  ("America/Sao_Paulo", "2017-10-14"),    // Forward from midnight.
  ("America/Sao_Paulo", "2018-02-16"),    // Back from midnight.
  ("America/St_Johns", "2010-11-06"),     // Back across midnight.
  ("Pacific/Apia", "2011-12-28"),         // Forward a whole day.
  ("America/Sitka", "1867-10-01"),        // Back a whole day.
  ("Pacific/Kiritimati", "1994-12-01"),   // Forward over a year's last day.
  ("Africa/Monrovia", "1972-01-01"),      // From an offset that has seconds.
]

fn setting_at(place: zone.Zone, at: Moment) -> Setting {
  offset = place.offset_at(at)
  Setting { offset: offset.seconds * 1000, name: offset.name }
}

test "the rules hold around real clock changes" {
  (name, day) = each(real_changes)
  locale = each(Language.unset, :us_english).parts()
  place = zone_of(name)
  before = moment("{day}T00:00:00Z")
  at = place.next_change(before) else panic("no change")
  for span in [10s, 20m, 3h, 24h, 96h, 720h, 9000h] {
    for length in [150.0, 700.0] {
      check_rules(Scene {
        start: (at - span / 4).ms(),
        end: (at + span * 3 / 4).ms(),
        length,
        gap: 8.0,
        first: setting_at(place, before),
        changes: [(at.ms(), setting_at(place, at))],
        locale,
      })
    }
  }
}
