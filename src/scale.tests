test "rounding doesn't move the span's end from the end of the axis" {
  // Multiplying by 3 and dividing by it again takes 0.1 up, and 0.7 down.
  length = each(0.1, 0.7)
  expect 3.0 * length / 3.0 != length
  expect Scale { start: 0, end: 3, length }.position(3) == length
}

test "rounding doesn't move an earlier tick past the end" {
  // As floats, the span and a microsecond less are the same number.
  scale = Scale { start: 0, end: 3 << 57, length: 0.1 }
  expect scale.position(scale.end - 1) == 0.1
}
