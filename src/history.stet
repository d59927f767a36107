// Gathers the intervals that the bills depend on, and makes sure that none was left out. A missing
// interval may have been the peak, and the result would then be a refund that isn't owed.
import time { YearMonth }
import ./calendar { Calendar }
import ./contract { Contract }
import ./meters { Meters, add_up_to, can_be_added, is_blank }
import ./excusals { Excusal, ExcusedTime, is_excused }
import ./problem { Problem }
import ./ratchet { Interval, months_between }

// Whether an interval may have no readings at all. Allow that only if the missing intervals are
// known not to be peaks, as in an extract of each month's highest ones.
pub type Gaps = refused | allowed

// The bill for `billed` depends on `month`: it's that month or in its look-back window, and service
// had begun.
pub spec fn depends_on(billed: YearMonth, month: YearMonth, contract: Contract) -> Bool {
  months_between(contract.first_month, month) >= 0
    and 0 <= months_between(month, billed) <= contract.ratchet.look_back_months
}

pub spec fn is_needed(month: YearMonth, billed: [YearMonth], contract: Contract) -> Bool {
  any later in billed { depends_on(later, month, contract) }
}

// It's one of its month's intervals, and its demand is the sum of what the meters hold for it.
pub spec fn is_metered(interval: Interval, meters: Meters) -> Bool {
  meters.calendar.is_start(interval.start, interval.month)
    and add_up_to(meters.draws_at(interval.start), interval.kw)
}

// One of the month's intervals starts then, and it isn't excused.
pub spec fn is_billable(
  start: Moment,
  month: YearMonth,
  calendar: Calendar,
  excusals: [Excusal],
) -> Bool {
  calendar.is_start(start, month) and not is_excused(start, excusals)
}

// Each of the month's intervals that isn't excused has readings that can be added. If gaps are
// allowed, it may have none instead, as long as another has some.
pub spec fn is_complete(month: YearMonth, meters: Meters, excusals: [Excusal], gaps: Gaps) -> Bool {
  every start: Moment {
    if is_billable(start, month, meters.calendar, excusals)
        and not can_be_added(meters.draws_at(start)) {
      gaps is :allowed and is_blank(meters.draws_at(start)) and any other: Moment {
        is_billable(other, month, meters.calendar, excusals)
          and can_be_added(meters.draws_at(other))
      }
    }
  }
}

// Returns each billed month and those of its look-back window, in order.
pub fn needed_months(contract: Contract, billed: [YearMonth]) -> List<YearMonth> {
  claim every month: YearMonth { result.has(month) == is_needed(month, billed, contract) }

  last_month = billed.max() else return []
  months = contract.first_month.through(last_month)
  prove months.size == max(0, months_between(contract.first_month, last_month) + 1)
  prove every at, month in months { months_between(contract.first_month, month) == at }
  var needed = List<YearMonth>()
  for done, month in months {
    invariant every earlier: YearMonth {
      needed.has(earlier)
        == (is_needed(earlier, billed, contract)
          and months_between(contract.first_month, earlier) < done)
    }

    if billed.any(later => later == month or contract.ratchet.reaches(month, later)) {
      needed.push(month)
    }
  }

  needed
}

// Returns the intervals of these months, in order.
pub fn gather(
  months: [YearMonth],
  meters: Meters,
  excusals: [Excusal],
  gaps: Gaps,
) -> List<Interval> {
  claim succeeds == every month in months { is_complete(month, meters, excusals, gaps) }
  claim if succeeds {
    every interval: Interval {
      result.has(interval) == (months.has(interval.month) and is_metered(interval, meters))
    }
  }

  excused = ExcusedTime.of(excusals)
  var intervals = List<Interval>()
  for month in months { intervals.append(intervals_in(month, meters, excused, gaps)) }

  intervals
}

fn intervals_in(
  month: YearMonth,
  meters: Meters,
  excused: ExcusedTime,
  gaps: Gaps,
) -> List<Interval> {
  spec excusals = excused.excusals

  claim succeeds == is_complete(month, meters, excusals, gaps)
  claim if succeeds {
    every interval: Interval {
      result.has(interval) == (interval.month == month and is_metered(interval, meters))
    }
  }

  var intervals = List<Interval>(), first_gap: Moment? = none
  starts = meters.calendar.starts(month)
  for done, start in starts {
    invariant every interval in intervals {
      interval.month == month and is_metered(interval, meters)
    }

    invariant every earlier in starts[..done] {
      if can_be_added(meters.draws_at(earlier)) {
        any interval in intervals { interval.start == earlier }
      } else {
        is_excused(earlier, excusals)
          or (is_blank(meters.draws_at(earlier)) and first_gap is not none)
      }
    }

    invariant if first_gap is some(gap) {
      is_billable(gap, month, meters.calendar, excusals) and not can_be_added(meters.draws_at(gap))
    }

    combined = meters.combined(start) catch problem {
      // An excused interval can't affect a bill, so its readings needn't make sense.
      if excused.has(start) { continue }
      fail problem
    }

    if combined is some(kw) {
      intervals.push(Interval { start, month, kw })
    } else if first_gap is none and not excused.has(start) {
      first_gap = start
    }
  }

  if first_gap is some(gap) {
    if intervals.all(each => excused.has(each.start)) { fail Problem.missing_month(month) }
    if gaps is :refused { fail Problem.missing_interval(meters.calendar.text(gap)) }
  }

  intervals
}
