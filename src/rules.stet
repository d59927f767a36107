// What `rebill` has to do, in terms of the account and the readings as the caller gave them. Only
// claims use these, so they say nothing of how the readings are stored or gathered.
import time { YearMonth }
import ./calendar { Calendar }
import ./history { Gaps, depends_on, is_billable, is_needed, needed_months }
import ./meters { Draw, Reading, add_up_to, all_fit, can_be_added, is_blank, recorded }
import ./ratchet { Demand, Interval, age, columns_cover, covers, sets_minimum }
import ../rebilling { Account }
import ./units { share_of }

// What each feed drew in the interval that begins at `start`. A correction overrides a reading.
pub spec fn supplied(account: Account, readings: [Reading], start: Moment) -> [Draw?] {
  account.contract.feeds.map(feed => {
    recorded(account.corrections.readings, feed, start) else recorded(readings, feed, start)
  })
}

// The interval counts toward the bill for `month`. It's on the site's calendar, in that month or
// its look-back window, and not excused, and its demand is the sum of its own readings.
pub spec fn counts(
  interval: Interval,
  month: YearMonth,
  account: Account,
  readings: [Reading],
) -> Bool {
  terms = account.contract
  Calendar.of(terms.time_zone, terms.interval_minutes) is some(calendar)
    and is_billable(interval.start, interval.month, calendar, account.corrections.excusals)
    and depends_on(month, interval.month, terms)
    and add_up_to(supplied(account, readings, interval.start), interval.kw)
}

// The month is billed for the highest of its own peak, the ratchet's share of a peak in its window,
// and the contract's minimum. Any interval that's named counts, and gives exactly that number.
pub spec fn is_billed_rightly(
  demand: Demand,
  month: YearMonth,
  account: Account,
  readings: [Reading],
) -> Bool {
  ratchet = account.contract.ratchet
  is_explained = match demand.control {
    :peak(own) =>
      counts(own, month, account, readings) and age(own, month) == 0 and demand.billed_kw == own.kw
    :ratchet(earlier) => counts(earlier, month, account, readings)
      and age(earlier, month) > 0
      and demand.billed_kw == share_of(earlier.kw, ratchet.percent)
    :contract_minimum => demand.billed_kw == ratchet.minimum_kw
  }

  is_explained and demand.billed_kw >= ratchet.minimum_kw and every interval: Interval {
    if counts(interval, month, account, readings) { covers(demand, interval, ratchet, month) }
  }
}

// The Peak column is the month's highest interval that counts, if any does. The Minimum column is
// the higher of the contract's minimum and the ratchet's share of the window's highest.
pub spec fn is_shown_rightly(
  demand: Demand,
  month: YearMonth,
  account: Account,
  readings: [Reading],
) -> Bool {
  ratchet = account.contract.ratchet
  (if demand.peak is some(peak) {
    counts(peak, month, account, readings) and age(peak, month) == 0
  } else {
    true
  })
    and demand.minimum_kw >= ratchet.minimum_kw
    and (demand.minimum_kw == ratchet.minimum_kw or any interval: Interval {
      counts(interval, month, account, readings) and sets_minimum(demand, interval, ratchet, month)
    })
    and every interval: Interval {
      if counts(interval, month, account, readings) {
        columns_cover(demand, interval, ratchet, month)
      }
    }
}

// The months that have a reading, not counting corrections.
pub spec fn months_read(readings: [Reading], calendar: Calendar) -> [YearMonth] {
  readings.filter_map(reading => calendar.month_of(reading.start))
}

// The readings and the corrections fit the contract, and each other.
pub spec fn fit_together(account: Account, readings: [Reading], calendar: Calendar) -> Bool {
  needed = needed_months(account.contract, account.paid_bills.keys())
  all_fit(readings, calendar, account.contract.feeds)
    and all_fit(account.corrections.readings, calendar, account.contract.feeds)
    and account.corrections.fit(months_read(readings, calendar), needed, calendar)
    and every month in months_read(readings, calendar) { month >= account.contract.first_month }
}

// Each of the month's intervals that isn't excused has readings that can be added. If gaps are
// allowed, it may have none instead, as long as another has some.
pub spec fn is_supplied(
  month: YearMonth,
  account: Account,
  readings: [Reading],
  calendar: Calendar,
  gaps: Gaps,
) -> Bool {
  excusals = account.corrections.excusals
  every start: Moment {
    if is_billable(start, month, calendar, excusals)
        and not can_be_added(supplied(account, readings, start)) {
      gaps is :allowed and is_blank(supplied(account, readings, start)) and any other: Moment {
        is_billable(other, month, calendar, excusals)
          and can_be_added(supplied(account, readings, other))
      }
    }
  }
}

// The time zone is known, the inputs fit together, and no month that a bill depends on is lacking.
pub spec fn has_sound_readings(account: Account, readings: [Reading], gaps: Gaps) -> Bool {
  terms = account.contract
  Calendar.of(terms.time_zone, terms.interval_minutes) is some(calendar)
    and fit_together(account, readings, calendar)
    and every month: YearMonth {
      if is_needed(month, account.paid_bills.keys(), terms) {
        is_supplied(month, account, readings, calendar, gaps)
      }
    }
}
