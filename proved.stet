// The claims on `choose` are proved for the measuring functions that the project passes to it. This
// one can give any series of answers, so it stands for every function that a user might pass.
import ./ticks { Axis, BadArgument, BadWidth, Offsets, Options }

pub fn choose_with_any_widths(
  start: Moment,
  end: Moment,
  length: F64,
  offsets: Offsets,
  edit widths: List<F64>,
  options: Options,
) -> Axis? fails BadArgument | BadWidth {
  ticks.choose(start, end, length, offsets, _ => widths.pop() else 0.0, options)
}
