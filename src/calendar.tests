import time

test "dates and weekdays agree with std's" (day: time.DayNumber) {
  expected = time.Date.from_day_number(day)
  expect date_of(day) == Date { year: expected.year, month: expected.month, day: expected.day }
  expect Int(weekday_of(day)) + 1 == expected.weekday()
}

test "every month of std's years starts on the same day as std's" {
  for month in 0..120_000 {
    expected = time.Date.of(month / 12, month % 12 + 1, 1) else panic("std has these years")
    expect first_day(month) == expected.day_number()
    expect month_of(expected.day_number()) == month
    expect month_of(expected.day_number() - 1) == month - 1
  }
}

test date_of {
  11_016   => Date { year: 2000, month: 2, day: 29 }
  -25_508  => Date { year: 1900, month: 3, day: 1 }
  -719_529 => Date { year: -1, month: 12, day: 31 }
}
