// Proves that rounding to a whole number of steps keeps positions in order, and in proportion to
// their times.
part of scale

proof fn share_is_near(taken: Int, steps: Int, elapsed: Int, whole: Int) {
  require 1 << 52 <= steps < 1 << 53, 0 < elapsed < whole <= 1 << 60, 0 <= taken <= steps
  require (taken - 1) * whole <= steps * elapsed <= (taken + 1) * whole
  claim (F64(taken) / F64(steps) - F64(elapsed) / F64(whole)).abs() <= 2e-15
  claim 0.0 <= F64(elapsed) / F64(whole) <= 1.0

  // Converting to floats keeps the order, so the share can't pass 1.
  prove 1.0 <= F64(elapsed) <= F64(whole)
}

proof fn position_is_near(taken: F64, steps: F64, share: F64, length: F64) {
  require 4e15 <= steps <= 1e16, 0.0 <= taken <= 1e16, 0.0 <= share <= 1.0, 1e-9 <= length <= 1e30
  require (taken / steps - share).abs() <= 2e-15
  claim (min(taken * (length / steps), length) - share * length).abs() <= 1e-14 * length

  prove (taken * (length / steps) - taken / steps * length).abs() <= 2e-15 * length
  prove (taken / steps * length - share * length).abs() <= 4e-15 * length
  prove (taken * (length / steps) - share * length).abs() <= 8e-15 * length
  prove share * length <= length
}

pub proof fn later_is_further(scale: Scale, earlier: Instant, later: Instant) {
  require scale.is_valid(), scale.start <= earlier <= later <= scale.end
  claim scale.position(earlier) <= scale.position(later)

  if scale.start < earlier and later < scale.end {
    steps = steps_in(scale.length)
    whole = scale.end - scale.start
    fewer = steps.mul_div(earlier - scale.start, whole, :half_up) else 0
    more = steps.mul_div(later - scale.start, whole, :half_up) else 0
    step = scale.length / F64(steps)
    prove 0 <= fewer <= more <= 1 << 53
    prove step >= 0.0 and step.is_finite()
    prove F64(fewer) * step <= F64(more) * step
  }
}
