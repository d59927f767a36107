import ./samples { moment, noon }

fn excusal(first_day: Str, end_day: Str) -> Excusal {
  Excusal { start: moment("{first_day}T12:00:00Z"), end: moment("{end_day}T12:00:00Z") }
}

fn two_months() -> List<Interval> {
  [
    noon("2026-01-01", 500),
    noon("2026-01-02", 900),
    noon("2026-01-03", 700),
    noon("2026-01-04", 700),
    noon("2026-02-01", 100),
  ]
}

test "each month's peak is its highest interval" {
  expect monthly_peaks(two_months(), []) == [noon("2026-01-02", 900), noon("2026-02-01", 100)]
  expect monthly_peaks([], []) == []
}

test "an excusal includes its start but not its end, and the first of two equal intervals wins" {
  expect monthly_peaks(two_months(), [excusal("2026-01-02", "2026-01-03")])
    == [noon("2026-01-03", 700), noon("2026-02-01", 100)]
}

test "excusals may overlap, and a month that's wholly excused has no peak" {
  excusals = [excusal("2026-01-03", "2026-03-01"), excusal("2026-01-02", "2026-01-04")]
  expect monthly_peaks(two_months(), excusals) == [noon("2026-01-01", 500)]
}
