// The lemmas behind `rebill`'s claims.
part of rebilling

// Within each paid month and its look-back window, these are exactly the intervals that count.
spec fn are_gathered(intervals: [Interval], account: Account, readings: [Reading]) -> Bool {
  every month, _ in account.paid_bills { are_those_that_count(intervals, month, account, readings) }
}

spec fn are_those_that_count(
  intervals: [Interval],
  month: YearMonth,
  account: Account,
  readings: [Reading],
) -> Bool {
  every interval: Interval {
    rules.counts(interval, month, account, readings)
      == (intervals.has(interval)
        and 0 <= ratchet.age(interval, month) <= account.contract.ratchet.look_back_months)
  }
}

// Lines that are right for the gathered intervals are right for the readings.
proof fn lines_follow_from_readings(
  lines: [Line],
  intervals: [Interval],
  account: Account,
  readings: [Reading],
) {
  spec billable = counted(intervals, account.corrections.excusals)

  require are_gathered(billable, account, readings)
  require every line in lines {
    account.paid_bills.has(line.bill.month)
      and settles(line, line.bill, billable, account.contract.ratchet)
  }

  claim every line in lines {
    is_billed_rightly(line.demand, line.bill.month, account, readings)
      and is_shown_rightly(line.demand, line.bill.month, account, readings)
  } by {
    line_follows_from_readings(line, billable, account, readings)
  }
}

proof fn line_follows_from_readings(
  line: Line,
  intervals: [Interval],
  account: Account,
  readings: [Reading],
) {
  require are_those_that_count(intervals, line.bill.month, account, readings)
  require settles(line, line.bill, intervals, account.contract.ratchet)

  claim is_billed_rightly(line.demand, line.bill.month, account, readings)
  claim is_shown_rightly(line.demand, line.bill.month, account, readings)
}

// Adding up the adjustments can't overflow, since a calendar names only 120,000 months.
proof fn total_fits(lines: [Line], account: Account) {
  require lines.size == account.paid_bills.size
  require every line in lines {
    line.bill.paid.units + line.adjustment.units == line.due.units
  }

  claim lines.size <= 120_000
  claim every line in lines {
    -10_000_000_000_000 <= line.adjustment.units <= 10_000_000_000_000
  }

  pigeonhole_in_range(
    account.paid_bills.keys(),
    month => 12 * month.year + month.month - 1,
    0,
    120_000,
  )
}
