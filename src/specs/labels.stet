// What it means for a width to be bad, and for a label to be centered.
part of labels

// Says whether the measuring function really gave this width, and it can't be used.
pub spec fn BadWidth.is_fair(self, gap: F64, measure: fn(Str) -> F64) -> Bool {
  identical(@width, measure(@text))
    and (not @width.is_finite() or @width < 0.0 or (@width == 0.0 and gap == 0.0))
}

// Says whether the label reaches half of its text's width to each side of the middle.
pub spec fn is_centered(label: Label, middle: F64, measure: fn(Str) -> F64) -> Bool {
  half = measure(label.text) / 2.0
  identical(label.left, middle - half) and identical(label.right, middle + half)
}
