// Where a tick's label belongs, given the overhangs.
part of tick_row

// Returns a label that's centered on the position, or else stops at the limit that it would pass.
spec fn label_on(text: Str, width: F64, position: F64, length: F64, style: Style) -> Label {
  opaque
  (left, right) = (position - width / 2.0, position + width / 2.0)
  if style.start_overhang is some(overhang) and left < -overhang {
    Label { text, left: 0.0 - overhang, right: width - overhang }
  } else if style.end_overhang is some(overhang) and right > length + overhang {
    Label { text, left: length + overhang - width, right: length + overhang }
  } else {
    Label { text, left, right }
  }
}

// Says whether the label has this width, and is centered on the position unless it would then pass
// a limit. In that case it stops at that limit.
pub spec fn is_on_tick(label: Label, width: F64, position: F64, length: F64, style: Style) -> Bool {
  opaque
  half = width / 2.0
  if style.start_overhang is some(overhang) and position - half < -overhang {
    return label.left == -overhang and identical(label.right, width - overhang)
  }

  if style.end_overhang is some(overhang) and position + half > length + overhang {
    return label.right == length + overhang and identical(label.left, label.right - width)
  }

  identical(label.left, position - half) and identical(label.right, position + half)
}

// Says whether the label reaches no further past either end of the axis than is allowed.
pub spec fn is_within(label: Label, length: F64, start_overhang: F64?, end_overhang: F64?) -> Bool {
  (if start_overhang is some(overhang) { -overhang <= label.left })
    and if end_overhang is some(overhang) { label.right <= length + overhang }
}

// Says whether the overhangs are ones that `choose` accepts.
spec fn Style.has_valid_overhangs(self) -> Bool {
  0.0 <= (@start_overhang else 0.0) < F64.infinity()
    and 0.0 <= (@end_overhang else 0.0) < F64.infinity()
}
