// The Gregorian calendar, on plain counts of days and months.
//
// std's dates stop at the years 0 and 9999, but a Moment goes further, and so does the boundary
// after a span's last tick.

// Days since 1 January 1970. The range has room for every Moment and the boundaries around it.
pub type DayNumber = Int where -30_000_000 <= it <= 30_000_000

// Months since January of the year 0. The range has room for the month of every DayNumber.
pub type MonthNumber = Int where -1_100_000 <= it <= 1_100_000

pub table Weekday | title: Str {
  monday          | "Monday"
  tuesday         | "Tuesday"
  wednesday       | "Wednesday"
  thursday        | "Thursday"
  friday          | "Friday"
  saturday        | "Saturday"
  sunday          | "Sunday"
}

// The month and the day count from 1.
pub data Date { year: Int, month: Int, day: Int } where 1 <= month <= 12

pub spec fn days_in_month(month: Int) -> Int {
  year = month.floor_div(12)
  is_leap_year = year % 4 == 0 and (year % 100 != 0 or year % 400 == 0)
  match month.floor_mod(12) + 1 {
    2 => if is_leap_year { 29 } else { 28 }
    4 | 6 | 9 | 11 => 30
    else => 31
  }
}

// Returns the number of the month's first day.
pub fn first_day(month: MonthNumber) -> Int {
  // A year that starts in March has its leap day last, so its months always start on the same days.
  year = (month - 2).floor_div(12)
  months_since_march = (month - 2).floor_mod(12)
  leap_days = year.floor_div(4) - year.floor_div(100) + year.floor_div(400)
  365 * year + leap_days + (153 * months_since_march + 2) / 5 - 719_468
}

// These two facts determine `first_day` for every month.
pub proof fn months_are_gregorian(month: MonthNumber) {
  require month < 1_100_000
  claim first_day(1970 * 12) == 0
  claim first_day(month + 1) == first_day(month) + days_in_month(month)
}

// Returns the month that the day is in.
pub fn month_of(day: DayNumber) -> MonthNumber {
  claim first_day(result) <= day < first_day(result + 1)
  claim every month: MonthNumber { (month <= result) == (first_day(month) <= day) }

  // 400 years have 4,800 months and 146,097 days. No month starts as much as 15 days from where
  // that average puts it, so this is either the right month or the one after it.
  guess = ((day + 15) * 4800).floor_div(146_097) + 1970 * 12
  if first_day(guess) <= day { guess } else { guess - 1 }
}

pub fn date_of(day: DayNumber) -> Date {
  month = month_of(day)
  Date {
    year: month.floor_div(12),
    month: month.floor_mod(12) + 1,
    day: day - first_day(month) + 1,
  }
}

pub fn weekday_of(day: DayNumber) -> Weekday {
  // Day 0 was a Thursday.
  Weekday.all[(day + Int(Weekday.thursday)).floor_mod(7)]
}

// These two facts determine `weekday_of` for every day.
pub proof fn weekdays_go_round(day: DayNumber) {
  require day < 30_000_000
  claim weekday_of(0) == :thursday
  claim Int(weekday_of(day + 1)) == (Int(weekday_of(day)) + 1) % 7
}
