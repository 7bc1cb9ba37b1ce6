// Lays a span of time along an axis.
part neighbors

import ./boundaries { is_tick }
import ./grid { Grid }
import ./offsets { Instant, Offsets }

// `position` is the distance from the start of the axis, and `offset` is how far the local clock is
// ahead of UTC.
pub data Tick { at: Moment, position: F64, offset: Duration }

pub data Scale { start: Instant, end: Instant, length: F64 } where start < end

// Says whether the length is one that `choose` accepts.
pub spec fn Scale.is_valid(self) -> Bool {
  @length >= 0.0 and (@length * F64(@end - @start)).is_finite()
}

pub fn Scale.position(self, at: Instant) -> F64 {
  claim if @is_valid() and @start <= at <= @end { 0.0 <= result <= @length }
  claim if @is_valid() and at == @start { result == 0.0 }
  claim if @is_valid() and at == @end { result == @length }

  // It's in proportion to the time, apart from rounding.
  claim if 1e-9 <= @length <= 1e30 and @start <= at <= @end {
    (result - F64(at - @start) / F64(@end - @start) * @length).abs() <= 1e-14 * @length
  }

  // Multiplying first keeps round numbers exact, so labels that fit with nothing to spare do fit.
  // The other cases keep a rounding error from moving a tick off the end.
  if at == @end { return @length }
  prove F64(@end - @start) >= 1.0
  prove F64(@end - @start).is_finite()
  prove if @start <= at { F64(at - @start) >= 0.0 }
  prove if @start <= at <= @end { F64(at - @start) <= F64(@end - @start) }
  prove if @is_valid() { @length.is_finite() }
  prove if @is_valid() and @start <= at { F64(at - @start) * @length >= 0.0 }
  prove if @is_valid() and @start <= at { F64(at - @start) * @length / F64(@end - @start) >= 0.0 }
  min(F64(at - @start) * @length / F64(@end - @start), @length)
}

pub proof fn later_is_further(scale: Scale, earlier: Instant, later: Instant) {
  require scale.is_valid(), scale.start <= earlier <= later <= scale.end
  claim scale.position(earlier) <= scale.position(later)
}

pub spec fn Scale.has_tick(self, offsets: Offsets, grid: Grid, at: Instant) -> Bool {
  @start <= at <= @end and is_tick(offsets, grid, at)
}

// Says whether the tick has the position and the offset of its instant.
pub spec fn Scale.places(self, offsets: Offsets, tick: Tick) -> Bool {
  identical(tick.position, @position(tick.at.micros()))
    and tick.offset.micros() == offsets.shift_at(tick.at.micros())
}

// Returns the tick that comes after another, or the first one. Both ends of the span can have one.
pub fn Scale.tick_after(self, offsets: Offsets, grid: Grid, previous: Tick?) -> Tick? {
  spec from = if previous is some(tick) { tick.at.micros() + 1 } else { @start }
  claim if result is some(tick) {
    from <= tick.at.micros() <= @end and is_tick(offsets, grid, tick.at.micros())
  }

  claim if result is some(tick) { @places(offsets, tick) }
  claim every at: Instant {
    if from <= at < (result?.at.micros() else @end + 1) { not is_tick(offsets, grid, at) }
  }

  first = if previous is some(tick) { tick.at.micros() + 1 } else { @start }
  if first > @end { return none }
  at = try boundaries.next_tick(offsets, grid, first, @end)
  Tick { at: moment_of(at), position: @position(at), offset: 1us * offsets.shift_at(at) }
}

pub fn moment_of(at: Instant) -> Moment {
  claim result.micros() == at

  Moment.epoch() + 1us * at
}
