// Checks the rules in NOTES.md on one axis, against the model. rules.tests chooses the axes.
import ticks { Axis, Change, HalfDays, Locale, Offset, Offsets, Options }
import ./model { Scene, Setting, measure }

fn offset_of(setting: Setting) -> Offset {
  Offset { from_utc: 1ms * setting.offset, name: setting.name }
}

pub fn lay_out(scene: Scene) -> Axis? {
  changes = scene.changes.map(((at, to)) => Change { at: Moment.from_ms(at), to: offset_of(to) })
  offsets = Offsets.new(offset_of(scene.first), changes)
  start = Moment.from_ms(scene.start)
  end = Moment.from_ms(scene.end)
  var options = Options {
    gap: scene.gap,
    minor_spacing: scene.minor_spacing,
    week_start: scene.week_start,
    start_overhang: scene.start_overhang,
    end_overhang: scene.end_overhang,
  }

  if scene.locale is some(parts) { options.locale = Locale.new(parts) }
  ticks.choose(start, end, scene.length, offsets, measure, options)
}

pub fn described(unit: ticks.Unit) -> model.Unit {
  model.Unit { kind: unit.kind, count: unit.count }
}

// Lays out the scene, compares the axis with the model's, and checks each rule on it.
pub fn check_rules(scene: Scene) {
  found = lay_out(scene)
  expected = scene.layout()
  expect found.map(axis => model.Layout {
    unit: described(axis.unit),
    wording: axis.wording,
    labels: axis.labeled.map(each => (each.tick.at.ms(), each.label.text)),
  }) == expected

  axis = found else return
  layout = expected else return
  expect (axis.minor_unit.map(described), axis.minor.map(tick => tick.at.ms()))
    == scene.minor(layout)
  check_ticks(scene, axis)
  check_labels(scene, axis)
  check_overhangs(scene, axis)
  check_reading(scene, axis)
  check_noon(scene, axis)
  check_bands(scene, axis)
}

fn check_ticks(scene: Scene, axis: Axis) {
  labeled = axis.labeled.map(each => each.tick)
  for tick in labeled + axis.minor {
    at = tick.at.ms()
    expect (tick.position - scene.position(at)).abs() < 1e-9
    expect tick.offset.ms() == scene.reading(at) - at
  }

  if axis.minor_unit is none { return }
  positions = (labeled + axis.minor).sorted_by(tick => tick.at).map(tick => tick.position)
  for i in 1..positions.size {
    expect positions[i] - positions[i - 1] >= scene.minor_spacing
  }
}

fn check_labels(scene: Scene, axis: Axis) {
  for row in [axis.labeled.map(each => each.label), axis.bands.filter_map(band => band.label)] {
    for i, label in row {
      expect (label.right - label.left - measure(label.text)).abs() < 1e-9
      expect row[..i].all(earlier => earlier.right + scene.gap < label.left + 1e-9)
    }
  }

  // Two ticks at which the clock shows the same never have the same label.
  shown = axis.labeled.map(each => (each.tick.at + each.tick.offset, each.label.text))
  expect Set.of(shown).size == shown.size
}

fn check_overhangs(scene: Scene, axis: Axis) {
  for each in axis.labeled {
    expect (each.label.left - scene.left((each.tick.at.ms(), each.label.text))).abs() < 1e-9
    expect each.label.left <= each.tick.position <= each.label.right
  }

  for label in axis.labeled.map(each => each.label) + axis.bands.filter_map(band => band.label) {
    if scene.start_overhang is some(overhang) { expect -label.left <= overhang }
    if scene.end_overhang is some(overhang) { expect label.right - scene.length <= overhang }
  }
}

// A label such as ":30" has to mean its tick's time to someone who sees only the row. They take the
// rest of it from the label before. If there's none, they count back from the label after.
fn check_reading(scene: Scene, axis: Axis) {
  left_out = match axis.unit.kind {
    :millisecond => 1s.ms()
    :second => 1m.ms()
    :minute => 1h.ms()
    else => return
  }

  shown = axis.labeled.map(each => scene.reading(each.tick.at.ms()))
  for i, each in axis.labeled {
    if starts_with_hour(scene, each.label.text) { continue }
    written = shown[i].floor_mod(left_out)
    understood = if i > 0 {
      shown[i - 1].floor_div(left_out) * left_out + written
    } else {
      expect starts_with_hour(scene, axis.labeled[1].label.text)
      (shown[1] - 1 - written).floor_div(left_out) * left_out + written
    }

    expect understood == shown[i]
  }
}

fn starts_with_hour(scene: Scene, text: Str) -> Bool {
  text[0].is_digit() or (scene.halves() is some(halves) and stated_hours(halves, text) is not none)
}

// Someone who sees only the row has to know whether each tick is before noon. Where a label doesn't
// say, it's the same as the label before. If there's none, they count back from the label after.
fn check_noon(scene: Scene, axis: Axis) {
  halves = scene.halves() else return
  if not model.is_time_of_day(axis.unit.kind) { return }

  texts = axis.labeled.map(each => each.label.text)
  var is_before_noon = false
  for i, each in axis.labeled {
    if stated_hours(halves, texts[i]) is some(hours) {
      is_before_noon = hours < 12
    } else if i == 0 {
      next = stated_hours(halves, texts[1]) else panic("neither of the first two labels says")

      // The second label is on the hour, or on a whole minute or second within it.
      is_on_hour = scene.reading(axis.labeled[1].tick.at.ms()) % 1h.ms() == 0
      is_before_noon = (next - if is_on_hour { 1 } else { 0 }).floor_mod(24) < 12
    }

    expect is_before_noon == (scene.reading(each.tick.at.ms()).floor_mod(24h.ms()) < 12h.ms())
  }
}

// Reads the hour, from 0 to 23, from a label that has one of the 12-hour texts.
fn stated_hours(halves: HalfDays, text: Str) -> Int? {
  digits = ascii_set("0123456789")
  first = try text.bytes.find_in(digits)
  hour = try text[first..text.bytes.skip(first, digits)].to_int()
  if halves.is_before_time {
    if text[..first] == halves.before_noon { return hour % 12 }
    return if text[..first] == halves.from_noon { hour % 12 + 12 } else { none }
  }

  // If one text starts with the other, the longer is the one that's read.
  after = text[text.bytes.skip(first, ascii_set("0123456789:."))..]
  half = try [halves.before_noon, halves.from_noon]
    .filter(each => after.starts_with(each))
    .max_by(each => each.size)
  hour % 12 + if half == halves.from_noon { 12 } else { 0 }
}

fn check_bands(scene: Scene, axis: Axis) {
  expect axis.bands.is_empty() == (axis.unit.kind == :year)
  expect axis.bands.map(band => band.label?.text)
    == scene.band_texts(axis.unit.kind, axis.bands.map(band => (band.start.ms(), band.end.ms())))

  format = if model.is_time_of_day(axis.unit.kind) { "%F" } else { "%Y" }
  var reached = scene.start
  for band in axis.bands {
    start = band.start.ms()
    end = band.end.ms()
    expect start == reached
    expect (band.left - scene.position(start)).abs() < 1e-9
    expect (band.right - scene.position(end)).abs() < 1e-9

    name = scene.written(format, start)
    around_changes = scene.changes.flat_map(change => [change.0 - 1, change.0])
    for at in around_changes.filter(at => start <= at < end) + [end - 1] {
      expect scene.written(format, at) == name
    }

    expect end == scene.end or scene.written(format, end) != name
    reached = end
  }

  expect axis.bands.is_empty() or reached == scene.end
}
