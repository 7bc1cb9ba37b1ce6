import ./samples { moment }

fn reading(local: Str) -> Reading { moment("{local}Z").micros() }

fn wordings(kind: Kind, local: Str) -> Text {
  Wording.all.map(wording => tick_text(kind, wording, Locale.default(), reading(local))).join(" / ")
}

test wordings {
  :millisecond, "1969-12-31T09:05:07.050" => "09:05:07.050 / 09:05:07.050 / 09:05:07.050 / .050"
  :second, "2027-03-01T23:59:05"          => "23:59:05 / 23:59:05 / 23:59:05 / :05"
  :minute, "2027-03-01T00:15:00"          => "00:15 / 00:15 / 00:15 / :15"
  :hour, "2027-03-01T06:00:00"            => "06:00 / 06:00 / 06:00 / 06"
  :day, "2028-02-29T00:00:00"             => "Tuesday 29 February / Tue 29 Feb / 29 Feb / 29"
  :week, "1969-12-29T00:00:00"            => "Monday 29 December / Mon 29 Dec / 29 Dec / 29"
  :month, "2027-09-01T00:00:00"           => "September / Sep / Sep / Sep"
  :year, "0800-01-01T00:00:00"            => "800 / 800 / 800 / 800"
}

fn us_wordings(kind: Kind, time_of_day: Str) -> Text {
  at = reading("1969-12-31T{time_of_day}")
  Wording.all.map(wording => tick_text(kind, wording, Locale.us_english(), at)).join(" / ")
}

test us_wordings {
  :millisecond, "13:05:07.250" => "1:05:07.250 PM / 1:05:07.250 PM / 1:05:07.250 PM / .250"
  :second, "11:59:59"          => "11:59:59 AM / 11:59:59 AM / 11:59:59 AM / :59"
  :minute, "00:15:00"          => "12:15 AM / 12:15 AM / 12:15 AM / :15"
  :hour, "12:00:00"            => "12 PM / 12 PM / 12 PM / 12"
  :hour, "23:00:00"            => "11 PM / 11 PM / 11 PM / 11"
  :day, "00:00:00"             => "Wednesday, December 31 / Wed, Dec 31 / Dec 31 / 31"
}

fn same_left_out(kind: Kind, one: Str, other: Str) -> Bool {
  leave_out_the_same(kind, :twenty_four_hour, reading("2027-{one}"), reading("2027-{other}"))
}

test same_left_out {
  :millisecond, "03-01T10:00:00", "03-01T10:00:00.999" => true
  :millisecond, "03-01T10:00:00.999", "03-01T10:00:01" => false
  :second, "03-01T10:00:00", "03-01T10:00:59"          => true
  :second, "03-01T10:00:59", "03-01T10:01:00"          => false
  :minute, "03-01T10:00:00", "03-01T10:59:00"          => true
  :minute, "03-01T10:59:00", "03-01T11:00:00"          => false
  :week, "03-01T00:00:00", "03-29T00:00:00"            => true
  :week, "03-29T00:00:00", "04-05T00:00:00"            => false
}
