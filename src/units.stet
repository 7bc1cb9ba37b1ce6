// The units that an axis can be marked in.
import ./calendar { Weekday }
import ./grid { Boundary, Grid, day, hour, millisecond, minute, second }

// Half months start on the 1st and the 15th.
pub type Kind = millisecond | second | minute | hour | day | week | half_month | month | year

// The code lists these kinds for itself, so that the claims notice if it leaves one out.
pub spec fn is_time_of_day(kind: Kind) -> Bool { kind is :millisecond | :second | :minute | :hour }

// Finest first. Days are counted from the 1st of each month, and years from the year 0.
pub table Unit              | count: Int | kind: Kind {
  millisecond               | 1          | :millisecond
  two_milliseconds          | 2          | :millisecond
  five_milliseconds         | 5          | :millisecond
  ten_milliseconds          | 10         | :millisecond
  twenty_milliseconds       | 20         | :millisecond
  fifty_milliseconds        | 50         | :millisecond
  hundred_milliseconds      | 100        | :millisecond
  two_hundred_milliseconds  | 200        | :millisecond
  five_hundred_milliseconds | 500        | :millisecond
  second                    | 1          | :second
  two_seconds               | 2          | :second
  five_seconds              | 5          | :second
  ten_seconds               | 10         | :second
  quarter_minute            | 15         | :second
  half_minute               | 30         | :second
  minute                    | 1          | :minute
  two_minutes               | 2          | :minute
  five_minutes              | 5          | :minute
  ten_minutes               | 10         | :minute
  quarter_hour              | 15         | :minute
  half_hour                 | 30         | :minute
  hour                      | 1          | :hour
  two_hours                 | 2          | :hour
  three_hours               | 3          | :hour
  six_hours                 | 6          | :hour
  twelve_hours              | 12         | :hour
  day                       | 1          | :day
  two_days                  | 2          | :day
  week                      | 1          | :week
  half_month                | 1          | :half_month
  month                     | 1          | :month
  quarter                   | 3          | :month
  half_year                 | 6          | :month
  year                      | 1          | :year
  two_years                 | 2          | :year
  five_years                | 5          | :year
  decade                    | 10         | :year
  twenty_years              | 20         | :year
  fifty_years               | 50         | :year
  century                   | 100        | :year
  two_hundred_years         | 200        | :year
  five_hundred_years        | 500        | :year
  millennium                | 1000       | :year
  two_thousand_years        | 2000       | :year
  five_thousand_years       | 5000       | :year
}

pub fn grid_of(unit: Unit, week_start: Weekday) -> Grid {
  match unit.kind {
    :millisecond => :clock(unit.count * millisecond)
    :second => :clock(unit.count * second)
    :minute => :clock(unit.count * minute)
    :hour => :clock(unit.count * hour)
    :day => :dates(:days(unit.count))
    :week => :dates(:weeks(week_start))
    :half_month => :dates(:days(14))
    :month => :dates(:months(unit.count))
    :year => :dates(:months(unit.count * 12))
  }
}

// Says whether a unit can give the minor ticks for a coarser one. It has to have a boundary
// wherever the coarser one does. Weeks don't, and every other day would be mistaken for every day.
pub fn subdivides(finer: Unit, coarser: Unit) -> Bool {
  if Int(finer) >= Int(coarser) or finer is :two_days | :week { return false }
  finer.kind != coarser.kind or coarser.count % finer.count == 0
}

pub proof fn subdivisions_line_up(
  finer: Unit,
  coarser: Unit,
  week_start: Weekday,
  reading: Boundary,
) {
  require subdivides(finer, coarser), grid_of(coarser, week_start).is_boundary(reading)
  claim grid_of(finer, week_start).is_boundary(reading)
}

// What a band names.
pub table BandUnit | grid: Grid {
  day              | :dates(:days(1))
  year             | :dates(:months(12))
}

// Years get no bands, since their labels say everything.
pub table band_unit_of(kind: Kind) -> BandUnit? {
  :millisecond or :second or :minute or :hour => :day
  :day or :week or :half_month or :month      => :year
  :year                                       => none
}
