import ./samples { moment, month }

fn calendar(time_zone: Str, minutes: IntervalMinutes) -> Calendar {
  Calendar.of(time_zone, minutes) else panic("no such zone")
}

test "a month follows the site's clock" {
  chicago = calendar("America/Chicago", 15)
  expect chicago.month_of(moment("2026-02-01T05:45:00Z")) == month("2026-01")
  expect chicago.month_of(moment("2026-02-01T06:00:00Z")) == month("2026-02")
  expect chicago.text(moment("2026-02-01T05:45:00Z")) == "2026-01-31T23:45:00-06:00"
  expect Calendar.of("America/Nowhere", 15) is none
}

test "a month gains or loses intervals when the clocks change" {
  chicago = calendar("America/Chicago", 15)
  expect chicago.starts(month("2026-03")).size == 31 * 96 - 4
  expect chicago.starts(month("2026-11")).size == 30 * 96 + 4
  expect chicago.starts(month("2028-02")).size == 29 * 96
}

test "intervals line up with the site's clock, and not with UTC" {
  kolkata = calendar("Asia/Kolkata", 60)
  expect kolkata.month_of(moment("2026-01-10T09:00:00+05:30")) == month("2026-01")
  expect kolkata.month_of(moment("2026-01-10T09:00:00Z")) is none
  expect kolkata.month_of(moment("2026-01-10T09:00:00.001+05:30")) is none
}

// St John's put its clocks back at 00:01 on 1 November 2009, and Lord Howe moves by half an hour.
test "every interval of a month is found to be in that month" {
  site = calendar(each("America/St_Johns", "Australia/Lord_Howe", "UTC"), each(15, 60))
  billed = month(each("2009-10", "2009-11", "0000-01", "9999-12"))
  expect site.starts(billed).all(start => site.month_of(start) == billed)
}

test "no interval starts outside the years 0 to 9999" {
  utc = calendar("UTC", 15)
  expect utc.month_of(utc.start_of(month("0000-01")) - 15m) is none
  expect utc.month_of(utc.end_of(month("9999-12"))) is none
}
