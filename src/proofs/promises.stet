// The lemmas behind the promises.
part of promises

proof fn more_readings_record_the_same(
  start: Moment,
  fewer: [Reading],
  more: [Reading],
  calendar: Calendar,
  feeds: [Text],
) {
  require all_fit(more, calendar, feeds)
  require every reading in fewer { more.has(reading) }

  claim every feed in feeds {
    if recorded(fewer, feed, start) is some(draw) { recorded(more, feed, start) == draw }
  }
}

proof fn agreeing_requests_supply_the_same(start: Moment, one: Request, other: Request) {
  require identical(one.account.contract, other.account.contract)
  require has_sound_readings(one.account, one.readings, one.gaps)
  require has_sound_readings(other.account, other.readings, other.gaps)
  require agree_at(start, one, other)

  claim supplied(one.account, one.readings, start) == supplied(other.account, other.readings, start)

  terms = one.account.contract
  if Calendar.of(terms.time_zone, terms.interval_minutes) is some(calendar) {
    same_readings_record_the_same(start, one.readings, other.readings, calendar, terms.feeds)
    same_readings_record_the_same(
      start, one.account.corrections.readings, other.account.corrections.readings, calendar,
      terms.feeds,
    )
  }
}

proof fn same_readings_record_the_same(
  start: Moment,
  one: [Reading],
  other: [Reading],
  calendar: Calendar,
  feeds: [Text],
) {
  require all_fit(one, calendar, feeds), all_fit(other, calendar, feeds)
  require have_same_at(start, one, other)

  claim every feed in feeds { recorded(one, feed, start) == recorded(other, feed, start) }
}

// If every interval that counts for `low` counts for `high` too, `low` is charged no more.
proof fn fewer_intervals_cost_no_more(low: Request, high: Request, month: YearMonth) {
  require identical(low.account.contract, high.account.contract)
  require every interval: Interval {
    if counts(interval, month, low.account, low.readings) {
      counts(interval, month, high.account, high.readings)
    }
  }

  claim if low.line_for(month) returns some(lows) and high.line_for(month) returns some(highs) {
    lows.due <= highs.due
  }

  if low.line_for(month) returns some(lows) and high.line_for(month) returns some(highs) {
    prove lows.demand.billed_kw <= highs.demand.billed_kw
    prove lows.bill.rate == highs.bill.rate
  }
}
