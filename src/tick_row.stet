// The first row, which has a label on each of a unit's ticks.
part sliding, tick_wording
part specs/fitting, specs/noon, specs/sliding, specs/tick_row
part proofs/fitting, proofs/noon_told, proofs/sliding, proofs/told_apart

import ./boundaries { is_tick }
import ./grid { Grid, hour }
import ./labels { BadWidth, Label, centered, width_of }
import ./locale { Locale }
import ./offsets { Instant, Offsets }
import ./repeats
import ./scale {
  Scale, Tick, is_first_tick_after, is_last_tick_before, first_tick_after, last_tick_before,
}
import ./units { Kind, is_time_of_day }
import ./wording { Wording, has_half, leave_out_the_same, tick_text }

// The label is centered on the tick, unless it had to slide to stay within an overhang.
pub data LabeledTick { tick: Tick, label: Label }

// One way to label an axis.
pub data Style {
  grid: Grid,
  kind: Kind,
  wording: Wording,
  locale: read Locale,
  gap: F64,
  start_overhang: F64?,
  end_overhang: F64?,
}

// Labels every tick, or returns none if there are no ticks or their labels don't fit. It stops at
// the first label that doesn't fit, so trying milliseconds on a century costs almost nothing.
pub fn label_ticks(
  scale: Scale,
  offsets: Offsets,
  style: Style,
  measure: fn(Str) -> F64,
) -> List<LabeledTick>? fails BadWidth {
  require style.gap >= 0.0
  claim if succeeds and result is some(row) { row.size > 0 and are_apart(row, style.gap) }
  claim if succeeds and result is some(row) {
    lists_every_tick(row, offsets, style.grid, scale.start, scale.end + 1)
  }

  claim if succeeds and result is some(row) {
    every each in row { scale.places(offsets, each.tick) }
  }

  claim if succeeds and result is some(row) {
    every each in row { is_at_tick(each, scale.length, style, measure) }
  }

  claim if succeeds and result is some(row) and scale.is_valid() and style.has_valid_overhangs() {
    every each in row {
      is_within(each.label, scale.length, style.start_overhang, style.end_overhang)
        and if scale.length <= 1e30 { each.label.left <= each.tick.position <= each.label.right }
    }
  }

  claim if succeeds and result is some(row) { are_in_order(row) }
  claim if succeeds and result is some(row) { are_told_apart(row, offsets) }
  claim if succeeds and result is some(row) { tell_noon(row, offsets, style) }
  claim if succeeds and result is some(row) { has_labels(row, scale, offsets, style, measure) }
  claim if succeeds and result is not none { fits(scale, offsets, style, measure) }
  claim if succeeds and result is none { not fits(scale, offsets, style, measure) }
  claim if fails problem { problem.is_fair(style.gap, measure) }

  var row = List<LabeledTick>(), next = scale.tick_after(offsets, style.grid, none)
  while next is some(tick) {
    // No label is inside out, so it's enough to compare each with the one before it.
    invariant every each in row { not (each.label.right < each.label.left) }
    invariant lists_every_tick(
      row,
      offsets,
      style.grid,
      scale.start,
      next?.at.micros() else scale.end + 1,
    )
    invariant if next is some(coming) {
      scale.has_tick_at(offsets, style.grid, coming.at.micros()) and scale.places(offsets, coming)
    }

    decreases scale.end + 1 - (next?.at.micros() else scale.end + 1)

    at = tick.at.micros()
    after = scale.tick_after(offsets, style.grid, tick)
    proof row_ends_at_last_tick(row, scale, offsets, style.grid, at)
    proof is_first_tick_after(scale, offsets, style.grid, at, after?.at.micros())
    text = label_text(offsets, style, row.last()?.tick.at.micros(), at, after?.at.micros())
    width = width_of(text, style.gap, measure)
    label = placed(text, width, tick.position, scale.length, style)
    prove identical(label, label_at(scale, offsets, style, at, measure))
    if width > scale.length { return none }
    if row.last() is some(previous) and not (previous.label.right + style.gap <= label.left) {
      return none
    }

    proof keeps_gap_from_row(row, LabeledTick { tick, label }, style.gap)

    // Each label does its part, and `row_tells_noon` puts those together.
    prove helps_in_span(LabeledTick { tick, label }, scale, offsets, style)
    row.push(LabeledTick { tick, label })
    next = after
  }

  if row.is_empty() { return none }
  proof row_is_told_apart(row, offsets, style)
  proof row_tells_noon(row, scale, offsets, style)
  proof whole_row_fits(row, scale, offsets, style, measure)
  row
}
