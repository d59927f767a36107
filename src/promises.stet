// The harms that rebilling must never do. Each compares one month's lines from two calls of
// `rebill`, and says nothing about how a bill is worked out.
part proofs/promises

import time { YearMonth }
import ./calendar { Calendar }
import ./contract { Contract, is_in_force }
import ./meters { all_fit, can_be_added, recorded }
import ./excusals { is_excused }
import ./ratchet { months_between }
import ../rebilling { Account, Gaps, Interval, Line, Reading, rebill }
import ./rules { counts, has_sound_readings, is_billed_rightly, supplied }
import ./units { charge_for }

// The arguments of one call of `rebill`.
pub data Request { account: Account, readings: List<Reading>, gaps: Gaps }

// Returns the statement's line for `month`, or none if the request is refused or has no such bill.
pub fn Request.line_for(self, month: YearMonth) -> Line? {
  claim (result is not none)
    == (@account.paid_bills.has(month)
      and @account.contract.can_bill(@account.paid_bills)
      and has_sound_readings(@account, @readings, @gaps))
  claim if result is some(line) { @is_charged_by(line, month) }

  statement = rebill(@account, @readings, @gaps) catch _ { return none }
  statement.lines.first_where(line => line.bill.month == month)
}

// What these proofs need of `rebill`'s claims.
pub spec fn Request.is_charged_by(self, line: Line, month: YearMonth) -> Bool {
  has_sound_readings(@account, @readings, @gaps)
    and is_billed_rightly(line.demand, month, @account, @readings)
    and is_in_force(line.bill.rate, @account.contract.rates, month)
    and line.due == charge_for(line.demand.billed_kw, line.bill.rate)
}

// Excusing more time never raises a month's demand charge, however the excusals are written.
pub proof fn excusing_never_raises_a_charge(fewer: Request, more: Request, month: YearMonth) {
  require identical(more.account.contract, fewer.account.contract)
  require more.readings == fewer.readings
  require more.account.corrections.readings == fewer.account.corrections.readings
  require every start: Moment {
    if is_excused(start, fewer.account.corrections.excusals) {
      is_excused(start, more.account.corrections.excusals)
    }
  }

  claim if fewer.line_for(month) returns some(before) and more.line_for(month) returns some(after) {
    after.due <= before.due
  }

  fewer_intervals_cost_no_more(more, fewer, month)
}

// One of the intervals of `month` or of its look-back window starts then.
pub spec fn is_in_window(start: Moment, month: YearMonth, terms: Contract) -> Bool {
  Calendar.of(terms.time_zone, terms.interval_minutes) is some(calendar)
    and any earlier: YearMonth {
      calendar.is_start(start, earlier)
        and 0 <= months_between(earlier, month) <= terms.ratchet.look_back_months
    }
}

// Both requests have the same readings and corrections for this interval, in whatever order.
pub spec fn agree_at(start: Moment, one: Request, other: Request) -> Bool {
  is_excused(start, one.account.corrections.excusals)
      == is_excused(start, other.account.corrections.excusals)
    and have_same_at(start, one.readings, other.readings)
    and have_same_at(start, one.account.corrections.readings, other.account.corrections.readings)
}

spec fn have_same_at(start: Moment, one: [Reading], other: [Reading]) -> Bool {
  (every reading in one { reading.start != start or other.has(reading) })
    and every reading in other { reading.start != start or one.has(reading) }
}

// Two requests that agree on a month and its look-back window give it the same charge, whichever
// other bills were paid. So an older peak can't affect it, either directly or through the minimums
// that it set in between.
pub proof fn only_the_window_matters(one: Request, other: Request, month: YearMonth) {
  require identical(one.account.contract, other.account.contract)
  require every start: Moment {
    if is_in_window(start, month, one.account.contract) { agree_at(start, one, other) }
  }

  claim if one.line_for(month) returns some(ones) and other.line_for(month) returns some(others) {
    ones.due == others.due
  }

  if one.line_for(month) returns some(_) and other.line_for(month) returns some(_) {
    prove every start: Moment {
      if agree_at(start, one, other) {
        supplied(one.account, one.readings, start) == supplied(other.account, other.readings, start)
      }
    } by {
      agreeing_requests_supply_the_same(start, one, other)
    }

    fewer_intervals_cost_no_more(one, other, month)
    fewer_intervals_cost_no_more(other, one, month)
  }
}

// Unless gaps were allowed, no refund comes from readings that were left out: supplying the rest
// changes no charge.
pub proof fn forgotten_readings_change_nothing(partial: Request, full: Request, month: YearMonth) {
  require partial.gaps is :refused
  require identical(full.account, partial.account)
  require every reading in partial.readings { full.readings.has(reading) }

  claim if partial.line_for(month) returns some(before)
      and full.line_for(month) returns some(after) {
    after.due == before.due
  }

  terms = partial.account.contract
  if partial.line_for(month) returns some(_)
      and full.line_for(month) returns some(_)
      and Calendar.of(terms.time_zone, terms.interval_minutes) is some(calendar) {
    prove every start: Moment {
      if can_be_added(supplied(partial.account, partial.readings, start)) {
        supplied(full.account, full.readings, start)
          == supplied(partial.account, partial.readings, start)
      }
    } by {
      more_readings_record_the_same(start, partial.readings, full.readings, calendar, terms.feeds)
    }

    prove every interval: Interval {
      if counts(interval, month, full.account, full.readings) {
        counts(interval, month, partial.account, partial.readings)
      }
    }

    fewer_intervals_cost_no_more(partial, full, month)
    fewer_intervals_cost_no_more(full, partial, month)
  }
}
