// Measures and centers the text of a label, in either row.
part specs/labels

// The text takes up the axis from `left` to `right`.
pub data Label { text: Text, left: F64, right: F64 }

// The measuring function returned a width that's negative or not finite, or that's 0 when the gap
// is too. With no width and no gap, any number of labels would fit.
pub data BadWidth { text: Text, width: F64 }

pub BadWidth is Shown {
  fn text(self) -> Text { "the label \"{@text}\" can't have a width of {@width}" }
}

pub fn width_of(text: Str, gap: F64, measure: fn(Str) -> F64) -> F64 fails BadWidth {
  claim if succeeds { result.is_finite() and result >= 0.0 }
  claim if succeeds { identical(result, measure(text)) }
  claim if gap >= 0.0 and fails problem { problem.is_fair(gap, measure) }

  width = measure(text)
  if not (width.is_finite() and width >= 0.0 and width + gap > 0.0) {
    fail BadWidth { text, width }
  }

  width
}

pub fn centered(text: Str, width: F64, middle: F64) -> Label {
  require width >= 0.0
  claim not (result.right < result.left)

  Label { text, left: middle - width / 2.0, right: middle + width / 2.0 }
}
