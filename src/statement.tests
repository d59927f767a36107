import ./samples { moment, month, noon }

test "excusing a peak refunds its month, and the months that it held up" {
  ratchet = Ratchet { percent: 80, look_back_months: 2 }
  intervals = [
    noon("2026-01-05", 600),
    noon("2026-01-20", 1000),
    noon("2026-02-05", 400),
    noon("2026-03-05", 700),
    noon("2026-04-05", 500),
  ]
  bills = [
    Bill { month: month("2026-01"), rate: 10, paid: 10_000 },
    Bill { month: month("2026-02"), rate: 10, paid: 8000 },
    Bill { month: month("2026-03"), rate: 12.5, paid: 10_000 },
    Bill { month: month("2026-04"), rate: 12.5, paid: 7000 },
  ]
  expect settle(bills, ratchet, intervals, []).all(line => line.adjustment == 0)

  excusal = Excusal { start: moment("2026-01-20T12:00:00Z"), end: moment("2026-01-20T12:15:00Z") }
  lines = settle(bills, ratchet, intervals, [excusal])
  expect lines.map(line => "{line.adjustment}") == ["-4000.00", "-3200.00", "-1250.00", "0.00"]
  expect lines.map(line => line.demand.control)
    == [:peak(intervals[0]), :ratchet(intervals[0]), :peak(intervals[3]), :ratchet(intervals[3])]
}

test "a month that was underpaid gets a charge" {
  bill = Bill { month: month("2026-01"), rate: 10, paid: 999.99 }
  ratchet = Ratchet { percent: 80, look_back_months: 11 }
  expect settle([bill], ratchet, [noon("2026-01-05", 100)], [])[0].adjustment == 0.01
}
