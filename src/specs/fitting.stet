// What it means for labels to fit. This speaks of every instant in the span, and doesn't follow the
// walk that `label_ticks` makes.
part of tick_row

// Says whether the span has a tick, no label is wider than the axis, and every two keep the gap.
pub spec fn fits(scale: Scale, offsets: Offsets, style: Style, measure: fn(Str) -> F64) -> Bool {
  opaque
  (any at: Instant { scale.has_tick_at(offsets, style.grid, at) })
    and (every at: Instant {
      if scale.has_tick_at(offsets, style.grid, at) {
        not (measure(label_at(scale, offsets, style, at, measure).text) > scale.length)
      }
    })
    and every earlier: Instant {
      every later: Instant {
        if earlier < later
            and scale.has_tick_at(offsets, style.grid, earlier)
            and scale.has_tick_at(offsets, style.grid, later) {
          label_at(scale, offsets, style, earlier, measure).right + style.gap
            <= label_at(scale, offsets, style, later, measure).left
        }
      }
    }
}

// Returns the label for a tick, after any sliding. Its text can depend on the ticks beside it.
pub spec fn label_at(
  scale: Scale,
  offsets: Offsets,
  style: Style,
  at: Instant,
  measure: fn(Str) -> F64,
) -> Label {
  opaque
  before = last_tick_before(scale, offsets, style.grid, at)
  text = label_text(offsets, style, before, at, first_tick_after(scale, offsets, style.grid, at))
  label_on(text, measure(text), scale.position(at), scale.length, style)
}

// Says whether the row has the very labels that `fits` is about.
pub spec fn has_labels(
  row: [LabeledTick],
  scale: Scale,
  offsets: Offsets,
  style: Style,
  measure: fn(Str) -> F64,
) -> Bool {
  every each in row {
    identical(each.label, label_at(scale, offsets, style, each.tick.at.micros(), measure))
  }
}
