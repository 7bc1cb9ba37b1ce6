// Measures labels, and places a row of them on a unit's ticks.
part specs/fitting, specs/noon
part proofs/fitting, proofs/noon_told, proofs/sliding, proofs/told_apart

import ./boundaries { is_tick }
import ./grid { Grid, hour }
import ./locale { Locale }
import ./offsets { Instant, Offsets }
import ./repeats
import ./scale { Scale, Tick, is_after, is_before, first_tick_after, last_tick_before }
import ./units { Kind }
import ./wording { Wording, has_half, shares_context, tick_text }

// The text takes up the axis from `left` to `right`.
pub data Label { text: Text, left: F64, right: F64 }

// The label is centered on the tick, unless it had to slide to stay within an overhang.
pub data LabeledTick { tick: Tick, label: Label }

// The measuring function returned a width that's negative or not finite, or that's 0 when the gap
// is too. With no width and no gap, any number of labels would fit.
pub data BadWidth { text: Text, width: F64 }

pub BadWidth is Shown {
  fn text(self) -> Text { "the label \"{@text}\" can't have a width of {@width}" }
}

// One way to label an axis.
pub data Style {
  grid: Grid,
  kind: Kind,
  wording: Wording,
  locale: read Locale,
  gap: F64,
  start_overhang: F64?,
  end_overhang: F64?,
}

// Says whether the overhangs are ones that `choose` accepts.
spec fn Style.has_valid_overhangs(self) -> Bool {
  0.0 <= (@start_overhang else 0.0) < F64.infinity()
    and 0.0 <= (@end_overhang else 0.0) < F64.infinity()
}

// Says whether the measuring function really gave this width, and it can't be used.
pub spec fn BadWidth.is_fair(self, gap: F64, measure: fn(Str) -> F64) -> Bool {
  identical(@width, measure(@text))
    and (not @width.is_finite() or @width < 0.0 or (@width == 0.0 and gap == 0.0))
}

pub fn width_of(text: Str, gap: F64, measure: fn(Str) -> F64) -> F64 fails BadWidth {
  claim if succeeds { result.is_finite() and result >= 0.0 }
  claim if succeeds { identical(result, measure(text)) }
  claim if gap >= 0.0 and fails problem { problem.is_fair(gap, measure) }

  width = measure(text)
  if not (width.is_finite() and width >= 0.0 and width + gap > 0.0) {
    fail BadWidth { text, width }
  }

  width
}

pub fn centered(text: Str, width: F64, middle: F64) -> Label {
  require width >= 0.0
  claim not (result.right < result.left)

  Label { text, left: middle - width / 2.0, right: middle + width / 2.0 }
}

// Centers a tick's label, unless it would then pass a limit, in which case it stops there.
fn placed(text: Str, width: F64, position: F64, length: F64, style: Style) -> Label {
  require width >= 0.0
  claim not (result.right < result.left)
  claim result.text == text and is_on_tick(result, width, position, length, style)
  claim identical(result, label_on(text, width, position, length, style))

  spec is_sound = style.has_valid_overhangs()
    and length.is_finite()
    and 0.0 <= position <= length
    and width <= length
  claim if is_sound {
    is_within(result, length, style.start_overhang, style.end_overhang)
  }

  claim if is_sound and length <= 1e30 { result.left <= position <= result.right }

  label = centered(text, width, position)
  if style.start_overhang is some(overhang) and label.left < -overhang {
    proof if is_sound { slides_from_start(width, position, overhang) }
    left = 0.0 - overhang  // Negating 0 would give -0.
    return Label { text, left, right: width - overhang }
  }

  if style.end_overhang is some(overhang) and label.right > length + overhang {
    right = length + overhang
    proof if is_sound { slides_from_end(width, position, right) }
    return Label { text, left: right - width, right }
  }

  label
}

// Says whether the label reaches half of its text's width to each side of the middle.
pub spec fn is_centered(label: Label, middle: F64, measure: fn(Str) -> F64) -> Bool {
  half = measure(label.text) / 2.0
  identical(label.left, middle - half) and identical(label.right, middle + half)
}

// Says whether the label has this width, and is centered on the position unless it would then pass
// a limit. In that case it stops at that limit.
pub spec fn is_on_tick(label: Label, width: F64, position: F64, length: F64, style: Style) -> Bool {
  opaque
  half = width / 2.0
  if style.start_overhang is some(overhang) and position - half < -overhang {
    return label.left == -overhang and identical(label.right, width - overhang)
  }

  if style.end_overhang is some(overhang) and position + half > length + overhang {
    return label.right == length + overhang and identical(label.left, label.right - width)
  }

  identical(label.left, position - half) and identical(label.right, position + half)
}

// Says whether the label reaches no further past either end of the axis than is allowed.
pub spec fn is_within(label: Label, length: F64, start_overhang: F64?, end_overhang: F64?) -> Bool {
  (if start_overhang is some(overhang) { -overhang <= label.left })
    and if end_overhang is some(overhang) { label.right <= length + overhang }
}

pub spec fn are_in_order(row: [LabeledTick]) -> Bool {
  every later in 0..row.size {
    every earlier in 0..later { row[earlier].tick.at < row[later].tick.at }
  }
}

// Says whether each label ends at least the gap before any later one starts.
pub spec fn are_apart(row: [LabeledTick], gap: F64) -> Bool {
  every later in 0..row.size {
    every earlier in 0..later { row[earlier].label.right + gap <= row[later].label.left }
  }
}

// Says whether two ticks at which the clock shows the same always have different labels.
pub spec fn are_told_apart(row: [LabeledTick], offsets: Offsets) -> Bool {
  every later in 0..row.size {
    every earlier in 0..later {
      offsets.reading(row[earlier].tick.at.micros()) != offsets.reading(row[later].tick.at.micros())
        or row[earlier].label.text != row[later].label.text
    }
  }
}

// Says whether the row has all of the grid's ticks from the start of the span to just before `end`,
// and no others.
pub spec fn has_ticks(
  row: [LabeledTick],
  offsets: Offsets,
  grid: Grid,
  start: Int,
  end: Int,
) -> Bool {
  every at: Instant {
    (any each in row { each.tick.at.micros() == at })
      == (start <= at < end and is_tick(offsets, grid, at))
  }
}

// Labels every tick, or returns none if there are no ticks or their labels don't fit. It stops at
// the first label that doesn't fit, so trying milliseconds on a century costs almost nothing.
pub fn label_ticks(
  scale: Scale,
  offsets: Offsets,
  style: Style,
  measure: fn(Str) -> F64,
) -> List<LabeledTick>? fails BadWidth {
  require style.gap >= 0.0
  claim if succeeds and result is some(row) { row.size > 0 and are_apart(row, style.gap) }
  claim if succeeds and result is some(row) {
    has_ticks(row, offsets, style.grid, scale.start, scale.end + 1)
  }

  claim if succeeds and result is some(row) {
    every each in row { scale.places(offsets, each.tick) }
  }

  claim if succeeds and result is some(row) {
    every each in row {
      is_on_tick(each.label, measure(each.label.text), each.tick.position, scale.length, style)
    }
  }

  claim if succeeds and result is some(row) and scale.is_valid() and style.has_valid_overhangs() {
    every each in row {
      is_within(each.label, scale.length, style.start_overhang, style.end_overhang)
        and if scale.length <= 1e30 { each.label.left <= each.tick.position <= each.label.right }
    }
  }

  claim if succeeds and result is some(row) { are_in_order(row) }
  claim if succeeds and result is some(row) { are_told_apart(row, offsets) }
  claim if succeeds and result is some(row) { tell_noon(row, offsets, style) }
  claim if succeeds and result is some(row) { has_labels(row, scale, offsets, style, measure) }
  claim if succeeds and result is not none { fits(scale, offsets, style, measure) }
  claim if succeeds and result is none { not fits(scale, offsets, style, measure) }
  claim if fails problem { problem.is_fair(style.gap, measure) }

  var row = List<LabeledTick>(), next = scale.tick_after(offsets, style.grid, none)
  while next is some(tick) {
    // No label is inside out, so it's enough to compare each with the one before it.
    invariant every each in row { not (each.label.right < each.label.left) }
    invariant has_ticks(row, offsets, style.grid, scale.start, next?.at.micros() else scale.end + 1)
    invariant if next is some(coming) {
      scale.has_tick(offsets, style.grid, coming.at.micros()) and scale.places(offsets, coming)
    }

    decreases scale.end + 1 - (next?.at.micros() else scale.end + 1)

    at = tick.at.micros()
    after = scale.tick_after(offsets, style.grid, tick)
    proof last_is_before(row, scale, offsets, style.grid, at)
    proof is_after(scale, offsets, style.grid, at, after?.at.micros())
    text = label_text(offsets, style, row.last()?.tick.at.micros(), at, after?.at.micros())
    width = width_of(text, style.gap, measure)
    label = placed(text, width, tick.position, scale.length, style)
    prove identical(label, label_at(scale, offsets, style, at, measure))
    if width > scale.length { return none }
    if row.last() is some(previous) and not (previous.label.right + style.gap <= label.left) {
      return none
    }

    proof stays_apart(row, LabeledTick { tick, label }, style.gap)
    prove helps_in_span(LabeledTick { tick, label }, scale, offsets, style)
    row.push(LabeledTick { tick, label })
    next = after
  }

  if row.is_empty() { return none }
  proof row_is_told_apart(row, offsets, style)
  proof row_tells_noon(row, scale, offsets, style)
  proof whole_row_fits(row, scale, offsets, style, measure)
  row
}

fn label_text(
  offsets: Offsets,
  style: Style,
  before: Instant?,
  at: Instant,
  after: Instant?,
) -> Text {
  claim is_marked(result, offsets, style, at)
  claim helps_with_noon(result, offsets, style, before, at, after)

  // A terse row spells out each tick that starts a new month, half day, hour, minute or second. It
  // spells out its first tick too, unless it's about to spell out the second, which would crowd it.
  // The reader then counts back from the second, which only works if the clock didn't jump in
  // between.
  is_spelled_out = if before is some(previous) {
    not continues(offsets, style, previous, at)
  } else if after is some(following) {
    continues(offsets, style, at, following) or not comes_next(offsets, style.grid, at, following)
  } else {
    true
  }

  wording: Wording = if style.wording == :terse and is_spelled_out { :short } else { style.wording }
  text = tick_text(style.kind, wording, style.locale, offsets.reading(at))

  // A time that's spelled out says its half of the day, with or without a mark.
  proof if needs_half(style) and wording != :terse {
    keeps_half(text, [], offsets, style, at)
    if style.grid is :clock(_)
        and repeats.mark(offsets, at, wording, style.locale.clock) returns mark {
      keeps_half(text, mark, offsets, style, at)
    }
  }

  match style.grid {
    :clock(_) => text + repeats.mark(offsets, at, wording, style.locale.clock)
    :dates(_) => text  // A day has only one tick.
  }
}

fn continues(offsets: Offsets, style: Style, one: Instant, other: Instant) -> Bool {
  shares_context(style.kind, style.locale.clock, offsets.reading(one), offsets.reading(other))
}

// Says whether the clock shows the very next period at the other instant.
fn comes_next(offsets: Offsets, grid: Grid, one: Instant, other: Instant) -> Bool {
  grid.period(offsets.reading(one)).end == grid.period(offsets.reading(other)).start
}
