// Lays a span of time along an axis.
part specs/neighbors, proofs/neighbors, proofs/positions

import ./boundaries { is_tick }
import ./grid { Grid }
import ./offsets { Instant, Offsets }

// `position` is the distance from the start of the axis, and `offset` is how far the local clock is
// ahead of UTC.
pub data Tick { at: Moment, position: F64, offset: Duration }

pub data Scale { start: Instant, end: Instant, length: F64 } where start < end

// Says whether the length is one that `choose` accepts.
pub spec fn Scale.is_valid(self) -> Bool { @length >= 0.0 and @length.is_finite() }

pub fn Scale.position(self, at: Instant) -> F64 {
  claim if @is_valid() and @start <= at <= @end { 0.0 <= result <= @length }
  claim if @is_valid() and at == @start { result == 0.0 }
  claim if @is_valid() and at == @end { result == @length }

  // It's in proportion to the time, apart from rounding.
  claim if 1e-9 <= @length <= 1e30 and @start <= at <= @end {
    (result - F64(at - @start) / F64(@end - @start) * @length).abs() <= 1e-14 * @length
  }

  if at <= @start { return 0.0 }
  if at >= @end { return @length }

  // A position is a whole number of steps, which is found in exact arithmetic. So two ticks that
  // are exactly 8 apart get positions that are too, wherever the span starts, and what fits with
  // nothing to spare does fit.
  steps = steps_in(@length)
  taken = steps.mul_div(at - @start, @end - @start, :half_up) else never
  proof if 1e-9 <= @length <= 1e30 {
    share_is_near(taken, steps, at - @start, @end - @start)
    position_is_near(F64(taken), F64(steps), F64(at - @start) / F64(@end - @start), @length)
  }

  min(F64(taken) * (@length / F64(steps)), @length)
}

// Returns the length's significand. That many steps of its last bit make up the length, and a float
// can hold any smaller number of them exactly.
fn steps_in(length: F64) -> Int {
  claim 1 << 52 <= result < 1 << 53

  (1 << 52) + Int(length.bits() % (1 << 52))
}

pub spec fn Scale.has_tick_at(self, offsets: Offsets, grid: Grid, at: Instant) -> Bool {
  @start <= at <= @end and is_tick(offsets, grid, at)
}

// Says whether the tick has the position and the offset of its instant.
pub spec fn Scale.places(self, offsets: Offsets, tick: Tick) -> Bool {
  identical(tick.position, @position(tick.at.micros()))
    and tick.offset.micros() == offsets.shift_at(tick.at.micros())
}

// Returns the tick that comes after another, or the first one. Both ends of the span can have one.
pub fn Scale.tick_after(self, offsets: Offsets, grid: Grid, previous: Tick?) -> Tick? {
  spec from = if previous is some(tick) { tick.at.micros() + 1 } else { @start }
  claim if result is some(tick) {
    from <= tick.at.micros() <= @end and is_tick(offsets, grid, tick.at.micros())
  }

  claim if result is some(tick) { @places(offsets, tick) }
  claim every at: Instant {
    if from <= at < (result?.at.micros() else @end + 1) { not is_tick(offsets, grid, at) }
  }

  first = if previous is some(tick) { tick.at.micros() + 1 } else { @start }
  if first > @end { return none }
  at = try boundaries.next_tick(offsets, grid, first, @end)
  Tick { at: moment_of(at), position: @position(at), offset: 1us * offsets.shift_at(at) }
}

pub fn moment_of(at: Instant) -> Moment {
  claim result.micros() == at

  Moment.epoch() + 1us * at
}
