// The claims on `choose` are proved for the measuring functions that the project passes to it.
// These two stand for every function that a user might pass.
import ./ticks { Axis, BadArgument, BadWidth, Offsets, Options }

// This gives any series of answers, even two widths for one text. The claims that speak of a text's
// width leave it out.
pub fn choose_with_any_widths(
  start: Moment,
  end: Moment,
  length: F64,
  offsets: Offsets,
  edit widths: List<F64>,
  options: Options,
) -> Axis? fails BadArgument | BadWidth {
  ticks.choose(start, end, length, offsets, _ => widths.pop() else 0.0, options)
}

// This gives each text any width, and always the same one.
pub fn choose_with_any_font(
  start: Moment,
  end: Moment,
  length: F64,
  offsets: Offsets,
  widths: Map<Text, F64>,
  usual_width: F64,
  options: Options,
) -> Axis? fails BadArgument | BadWidth {
  ticks.choose(start, end, length, offsets, text => widths.get(text) else usual_width, options)
}
