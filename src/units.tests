// Returns the length of the unit's period at the start of 1970.
fn first_length(unit: Unit) -> Int {
  period = grid_of(unit, :monday).period(0)
  period.end - period.start
}

test "each unit is longer than the one before it, but at most four times as long" {
  for i in 1..Unit.all.size {
    finer = first_length(Unit.all[i - 1])
    expect finer < first_length(Unit.all[i]) <= 4 * finer
  }
}

test "a unit is as long as its name says" {
  expect first_length(:fifty_milliseconds) == 50 * millisecond
  expect first_length(:half_minute) == 30 * second
  expect first_length(:quarter_hour) == 15 * minute
  expect first_length(:six_hours) == 6 * hour
  expect first_length(:two_days) == 2 * day
  expect first_length(:week) == 7 * day
  expect first_length(:half_month) == 14 * day
  expect first_length(:quarter) == 90 * day
  expect first_length(:decade) == 3652 * day
}

test "a unit has a boundary wherever one that it subdivides does" (moment: Moment, first: Weekday) {
  for coarser in Unit.all {
    boundary = grid_of(coarser, first).period(moment.micros()).start
    for finer in Unit.all.filter(each => subdivides(each, coarser)) {
      expect grid_of(finer, first).period(boundary).start == boundary
    }
  }
}
