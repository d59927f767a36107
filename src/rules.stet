// What `rebill` has to do, in terms of the account and the readings as the caller gave them. Only
// claims use these, so they say nothing of how the readings are stored or gathered.
import time { YearMonth }
import ./calendar { Calendar }
import ./history { depends_on, is_billable }
import ./meters { Draw, Reading, add_up_to, recorded }
import ./ratchet {
  Demand, Interval, age, columns_cover, covers, has_right_columns, is_right, sets_minimum,
}
import ./rebilling { Account }
import ./units { share_of }

// What each feed drew in the interval that begins at `start`. A correction overrides a reading.
pub spec fn supplied(account: Account, readings: [Reading], start: Moment) -> [Draw?] {
  account.contract.feeds.map(feed => {
    recorded(account.corrections.readings, feed, start) else recorded(readings, feed, start)
  })
}

// The interval counts toward the bill for `month`. It's on the site's calendar, in that month or
// its look-back window, and not excused, and its demand is the sum of its own readings.
pub spec fn counts(
  interval: Interval,
  month: YearMonth,
  account: Account,
  readings: [Reading],
) -> Bool {
  terms = account.contract
  Calendar.of(terms.time_zone, terms.interval_minutes) is some(calendar)
    and is_billable(interval.start, interval.month, calendar, account.corrections.excusals)
    and depends_on(month, interval.month, terms)
    and add_up_to(supplied(account, readings, interval.start), interval.kw)
}

// The month is billed for the highest of its own peak, the ratchet's share of a peak in its window,
// and the contract's minimum. Any interval that's named counts, and gives exactly that number.
pub spec fn is_billed_rightly(
  demand: Demand,
  month: YearMonth,
  account: Account,
  readings: [Reading],
) -> Bool {
  ratchet = account.contract.ratchet
  is_explained = match demand.control {
    :peak(own) =>
      counts(own, month, account, readings) and age(own, month) == 0 and demand.billed_kw == own.kw
    :ratchet(earlier) => counts(earlier, month, account, readings)
      and age(earlier, month) > 0
      and demand.billed_kw == share_of(earlier.kw, ratchet.percent)
    :contract_minimum => demand.billed_kw == ratchet.minimum_kw
  }

  is_explained and demand.billed_kw >= ratchet.minimum_kw and every interval: Interval {
    if counts(interval, month, account, readings) { covers(demand, interval, ratchet, month) }
  }
}

// The Peak column is the month's highest interval that counts, if any does. The Minimum column is
// the higher of the contract's minimum and the ratchet's share of the window's highest.
pub spec fn is_shown_rightly(
  demand: Demand,
  month: YearMonth,
  account: Account,
  readings: [Reading],
) -> Bool {
  ratchet = account.contract.ratchet
  (if demand.peak is some(peak) {
    counts(peak, month, account, readings) and age(peak, month) == 0
  } else {
    true
  })
    and demand.minimum_kw >= ratchet.minimum_kw
    and (demand.minimum_kw == ratchet.minimum_kw or any interval: Interval {
      counts(interval, month, account, readings) and sets_minimum(demand, interval, ratchet, month)
    })
    and every interval: Interval {
      if counts(interval, month, account, readings) {
        columns_cover(demand, interval, ratchet, month)
      }
    }
}

// Within the month and its look-back window, these are exactly the intervals that count.
pub spec fn are_those_that_count(
  intervals: [Interval],
  month: YearMonth,
  account: Account,
  readings: [Reading],
) -> Bool {
  every interval: Interval {
    counts(interval, month, account, readings)
      == (intervals.has(interval)
        and 0 <= age(interval, month) <= account.contract.ratchet.look_back_months)
  }
}

// A demand that's right for the intervals that count is right for the readings.
pub proof fn follows_from_intervals(
  demand: Demand,
  month: YearMonth,
  account: Account,
  readings: [Reading],
  intervals: [Interval],
) {
  require are_those_that_count(intervals, month, account, readings)
  require is_right(demand, intervals, account.contract.ratchet, month)
  require has_right_columns(demand, intervals, account.contract.ratchet, month)

  claim is_billed_rightly(demand, month, account, readings)
  claim is_shown_rightly(demand, month, account, readings)
}
