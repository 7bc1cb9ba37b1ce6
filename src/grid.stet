// Divides what a clock shows into periods, such as quarter hours or months. Nothing here knows
// about clock changes.
import ./calendar { Date, date_of }
import ./date_grid { DateGrid, round_down }

// Lengths of time, in microseconds.
pub const millisecond = 1000
pub const second = 1000 * millisecond
pub const minute = 60 * second
pub const hour = 60 * minute
pub const day = 24 * hour

// What a local clock and calendar show, in microseconds since they showed the start of 1970. The
// range has room for every Moment at any offset.
pub type Reading = Int where -(1 << 60) <= it <= 1 << 60

// Where a period starts or ends, which may be thousands of years from a Reading.
pub type Boundary = Int where -(1 << 61) <= it <= 1 << 61

// It divides a day, so every midnight is on the grid.
pub type ClockStep = Int where 1 <= it <= day and day % it == 0

pub type Grid = clock(ClockStep) | dates(DateGrid)

// The start is in the period, and the end is not.
pub data Period { start: Boundary, end: Boundary }

pub fn Period.has(self, reading: Reading) -> Bool { @start <= reading < @end }

pub spec fn Grid.is_boundary(self, reading: Boundary) -> Bool {
  match self {
    :clock(step) => reading % step == 0
    :dates(dates) => reading % day == 0 and dates.starts_on(reading / day)
  }
}

// Returns the period that a reading is in.
pub fn Grid.period(self, reading: Reading) -> Period {
  claim never panics
  claim terminates
  claim result.start <= reading < result.end
  claim @is_boundary(result.start) and @is_boundary(result.end)
  claim every inside: Boundary {
    if result.start < inside < result.end { not @is_boundary(inside) }
  }

  match self {
    :clock(step) => {
      start = round_down(reading, step)
      Period { start, end: start + step }
    }
    :dates(dates) => {
      (start, end) = dates.days_around(reading.floor_div(day))
      Period { start: start * day, end: end * day }
    }
  }
}

pub fn date_at(reading: Reading) -> Date { date_of(reading.floor_div(day)) }
