// Divides the calendar into runs of whole days, such as weeks or quarters.
import ./calendar { DayNumber, Weekday, first_day, month_of, weekday_of }

pub type DayStep = Int where 1 <= it <= 28
pub type MonthStep = Int where 1 <= it <= 60_000

// `days` counts from the 1st of each month, and a remainder joins the month's last run. So a step
// of 14 gives the 1st and the 15th. `months` counts from January of the year 0.
pub type DateGrid = days(DayStep) | weeks(Weekday) | months(MonthStep)

// A day whose longest run is still within the range of a DayNumber.
pub type InnerDay = Int where -15_000_000 <= it <= 15_000_000

pub spec fn DateGrid.starts_on(self, day: DayNumber) -> Bool {
  month = month_of(day)
  match self {
    :days(step) => (day - first_day(month)) % step == 0 and day + step <= first_day(month + 1)
    :weeks(first) => weekday_of(day) == first
    :months(step) => day == first_day(month) and month % step == 0
  }
}

pub spec fn DateGrid.is_run(self, start: DayNumber, end: DayNumber) -> Bool {
  @starts_on(start) and @starts_on(end) and every day in start + 1..end { not @starts_on(day) }
}

// Returns the first day of the run that a day is in, and the first day of the next.
pub fn DateGrid.days_around(self, day: InnerDay) -> (DayNumber, DayNumber) {
  claim result.0 <= day < result.1 and @is_run(result.0, result.1)

  match self {
    :days(step) => part_of_month(day, step)
    :weeks(first) => week(day, first)
    :months(step) => whole_months(day, step)
  }
}

fn part_of_month(day: InnerDay, step: DayStep) -> (DayNumber, DayNumber) {
  claim result.0 <= day < result.1 and DateGrid.days(step).is_run(result.0, result.1)

  month = month_of(day)
  month_start = first_day(month)
  month_end = first_day(month + 1)
  start = month_start + round_down(min(day, month_end - step) - month_start, step)
  end = if start + 2 * step <= month_end { start + step } else { month_end }
  prove 28 <= month_end - month_start
  prove 28 <= first_day(month + 2) - month_end
  prove month_of(month_end) == month + 1
  prove every inside in month_start..month_end { month_of(inside) == month }
  (start, end)
}

fn week(day: InnerDay, first: Weekday) -> (DayNumber, DayNumber) {
  claim result.0 <= day < result.1 and DateGrid.weeks(first).is_run(result.0, result.1)

  start = day - (Int(weekday_of(day)) - Int(first)).floor_mod(7)
  (start, start + 7)
}

fn whole_months(day: InnerDay, step: MonthStep) -> (DayNumber, DayNumber) {
  claim result.0 <= day < result.1 and DateGrid.months(step).is_run(result.0, result.1)

  month = round_down(month_of(day), step)
  prove month_of(first_day(month)) == month
  prove month_of(first_day(month + step)) == month + step
  (first_day(month), first_day(month + step))
}

// Returns the last multiple of the step that isn't above the number.
pub fn round_down(number: Int, step: Int) -> Int {
  require -(1 << 60) <= number <= 1 << 60, 1 <= step <= 1 << 60
  claim result <= number < result + step
  claim result % step == 0 and (result + step) % step == 0
  claim every other in result + 1..result + step { other % step != 0 }

  number - number.floor_mod(step)
}
