// Where a tick's label belongs, given the overhangs. This calls nothing in src/sliding.stet, so
// that one slip can't change both.
part of tick_row

// Returns a label of this width that's centered on the position, or else stops at the limit that it
// would pass.
spec fn label_on(text: Str, width: F64, position: F64, length: F64, style: Style) -> Label {
  opaque
  (left, right) = (position - width / 2.0, position + width / 2.0)
  if style.start_overhang is some(overhang) and left < -overhang {
    Label { text, left: 0.0 - overhang, right: width - overhang }
  } else if style.end_overhang is some(overhang) and right > length + overhang {
    Label { text, left: length + overhang - width, right: length + overhang }
  } else {
    Label { text, left, right }
  }
}

// Says whether a tick's label is the one that `label_on` gives for its text's measured width.
pub spec fn is_at_tick(
  each: LabeledTick,
  length: F64,
  style: Style,
  measure: fn(Str) -> F64,
) -> Bool {
  text = each.label.text
  identical(each.label, label_on(text, measure(text), each.tick.position, length, style))
}

// Says whether the label reaches no further past either end of the axis than is allowed.
pub spec fn is_within(label: Label, length: F64, start_overhang: F64?, end_overhang: F64?) -> Bool {
  (if start_overhang is some(overhang) { -overhang <= label.left })
    and if end_overhang is some(overhang) { label.right <= length + overhang }
}

// Says whether the overhangs are ones that `choose` accepts.
spec fn Style.has_valid_overhangs(self) -> Bool {
  0.0 <= (@start_overhang else 0.0) < F64.infinity()
    and 0.0 <= (@end_overhang else 0.0) < F64.infinity()
}
