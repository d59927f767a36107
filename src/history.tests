import ./meters { Reading }
import ./samples { moment, month, small_contract }

// Readings for every hour from the start of 2026.
fn hourly(days: Int) -> List<Reading> {
  var readings = List<Reading>()
  for hour in 0..24 * days {
    start = moment("2026-01-01T00:00:00Z") + 1h * hour
    for feed in ["A", "B"] { readings.push(Reading { start, feed, kw: 100 }) }
  }

  readings
}

fn count_intervals(billed: Str, readings: [Reading], gaps: Gaps, excusals: [Excusal] = []) -> Int {
  contract = small_contract()
  meters = Meters.of(contract.calendar(), contract.feeds, readings)
  gather(needed_months(contract, [month(billed)]), meters, excusals, gaps).size
}

fn first_hours(hours: Int) -> Excusal {
  Excusal {
    start: moment("2026-01-01T00:00:00Z"),
    end: moment("2026-01-01T00:00:00Z") + 1h * hours,
  }
}

test "a bill needs its month and its look-back window, back to the start of service" {
  expect count_intervals("2026-01", hourly(120), :refused) == 24 * 31
  expect count_intervals("2026-04", hourly(120)[48 * 31..], :refused) == 24 * (28 + 31 + 30)
  expect count_intervals("2026-03", hourly(120)[48 * 31..], each(Gaps.all)) fails :missing_month(
    YearMonth { year: 2026, month: 1 }
  )
}

test "an interval with no readings is refused, unless it's excused or gaps are allowed" {
  readings = hourly(31)
  expect count_intervals(
    "2026-01",
    readings[..readings.size - 2],
    :refused,
  ) fails :missing_interval("2026-01-31T23:00:00+00:00")
  expect count_intervals("2026-01", readings[2..], :refused, [first_hours(1)]) == 743
  expect count_intervals("2026-01", readings[2..], :allowed) == 743
}

test "an interval that lacks one feed is refused, unless it's excused" {
  gaps = each(Gaps.all)
  expect count_intervals("2026-01", hourly(31)[1..], gaps) fails :missing_reading("A", _)
  expect count_intervals("2026-01", hourly(31)[1..], gaps, [first_hours(1)]) == 743
}

test "excusing all of an extract leaves the peak unknown, but a whole month can be excused" {
  expect count_intervals("2026-01", hourly(1), :allowed, [first_hours(24)]) fails :missing_month(_)
  expect count_intervals("2026-01", hourly(1), :refused, [first_hours(24 * 31)]) == 24
}
