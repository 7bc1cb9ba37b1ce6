// Keeps a tick's label within the overhangs.
part of tick_row

// Centers a tick's label, unless it would then pass a limit, in which case it stops there.
fn placed(text: Str, width: F64, position: F64, length: F64, style: Style) -> Label {
  require width >= 0.0
  claim not (result.right < result.left)
  claim result.text == text
  claim identical(result, label_on(text, width, position, length, style))

  spec is_sound = style.has_valid_overhangs()
    and length.is_finite()
    and 0.0 <= position <= length
    and width <= length
  claim if is_sound {
    is_within(result, length, style.start_overhang, style.end_overhang)
  }

  claim if is_sound and length <= 1e30 { result.left <= position <= result.right }

  label = centered(text, width, position)
  if style.start_overhang is some(overhang) and label.left < -overhang {
    proof if is_sound { slides_from_start(width, position, overhang) }
    left = 0.0 - overhang  // Negating 0 would give -0.
    return Label { text, left, right: width - overhang }
  }

  if style.end_overhang is some(overhang) and label.right > length + overhang {
    right = length + overhang
    proof if is_sound { slides_from_end(width, position, right) }
    return Label { text, left: right - width, right }
  }

  label
}
