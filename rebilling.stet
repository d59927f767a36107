// Recalculates a site's demand charges after past peaks are corrected or excused.
//
// This is the library's front door: call `rebill`. It uses no files, clock or network.
pub module

part proofs/rebilling

import json { Json }
import time { YearMonth }
import ./src/calendar
import ./src/contract { is_in_force }
import ./src/corrections
import ./src/history
import ./src/meters { Meters }
import ./src/excusals
import ./src/problem
import ./src/ratchet
import ./src/rules { has_sound_readings, is_billed_rightly, is_shown_rightly, supplied }
import ./src/statement { counted, settle, settles }
import ./src/units { charge_for }

// What goes in.
pub type Contract = contract.Contract
pub type Corrections = corrections.Corrections
pub type Excusal = excusals.Excusal
pub type Feeds = meters.Feeds
pub type Gaps = history.Gaps
pub type IntervalMinutes = calendar.IntervalMinutes
pub type Ratchet = ratchet.Ratchet
pub type Reading = meters.Reading

// What comes out. A contract's `calendar()` shows a moment on the site's clock.
pub type Bill = statement.Bill
pub type Calendar = calendar.Calendar
pub type Control = ratchet.Control
pub type Demand = ratchet.Demand
pub type Interval = ratchet.Interval
pub type Line = statement.Line
pub type Problem = problem.Problem

// The quantities in both.
pub type Charge = units.Charge
pub type Draw = meters.Draw
pub type Hundredths = units.Hundredths
pub type Kw = units.Kw
pub type Percent = units.Percent
pub type Rate = units.Rate
pub type Usd = units.Usd

// `paid_bills` has the demand charge that has been paid for each month to be rebilled.
pub data Account {
  contract: Contract,
  paid_bills: Map<YearMonth, Charge>,
  corrections: Corrections = Corrections {},
}

Account is Json

// `total` is a further charge if it's positive, or else a refund.
pub data Statement { lines: List<Line>, total: Usd }

// Returns a line for each paid bill, earliest first, or fails with a Problem.
pub fn rebill(account: Account, readings: [Reading], gaps: Gaps = :refused) -> Statement
    fails Problem {
  claim never panics
  claim terminates

  // A sound account is never refused, and any other always is.
  claim succeeds
    == (account.contract.can_bill(account.paid_bills)
      and has_sound_readings(account, readings, gaps))

  // Each paid bill is settled once, at its own month's rate.
  claim if succeeds {
    result.lines.map(line => line.bill.month) == account.paid_bills.keys().sorted()
  }

  claim if succeeds {
    every line in result.lines {
      account.paid_bills.get(line.bill.month) == line.bill.paid
        and is_in_force(line.bill.rate, account.contract.rates, line.bill.month)
    }
  }

  claim if succeeds {
    result.total.units == result.lines.sum(line => line.adjustment.units)
  }

  // Its refund or charge leaves just what's due as having been paid.
  claim if succeeds {
    every line in result.lines {
      line.due == charge_for(line.demand.billed_kw, line.bill.rate)
        and line.bill.paid.units + line.adjustment.units == line.due.units
    }
  }

  // Each line follows from the readings, the corrections and the ratchet.
  claim if succeeds {
    every line in result.lines {
      is_billed_rightly(line.demand, line.bill.month, account, readings)
        and is_shown_rightly(line.demand, line.bill.month, account, readings)
    }
  }

  bills = account.contract.bills(account.paid_bills)
  intervals = combined_demand(account, readings, gaps)
  lines = settle(bills, account.contract.ratchet, intervals, account.corrections.excusals)
  proof lines_follow_from_readings(lines, intervals, account, readings)
  proof total_fits(lines, account)
  Statement { total: lines.sum(line => line.adjustment), lines }
}

// Returns the corrected demand of each interval that the paid bills depend on, excused or not.
fn combined_demand(account: Account, readings: [Reading], gaps: Gaps) -> List<Interval> {
  claim succeeds == has_sound_readings(account, readings, gaps)
  claim if succeeds {
    are_gathered(counted(result, account.corrections.excusals), account, readings)
  }

  terms = account.contract
  needed = history.needed_months(terms, account.paid_bills.keys())
  var site = Meters.of(terms.calendar(), terms.feeds, readings)
  spec read = rules.months_read(readings, site.calendar)
  prove every month: YearMonth { site.months.has(month) == read.has(month) }
  proof corrections.fit_ignores_order(
    account.corrections,
    site.months.keys(),
    read,
    needed,
    site.calendar,
  )

  // If `first_month` were set too late, skipping these would drop the minimums that they set.
  for month in site.months {
    if month < terms.first_month { fail Problem.before_service(month) }
  }

  corrections.check(account.corrections, site, needed)
  site.correct(account.corrections.readings)
  prove every start: Moment { site.draws_at(start) == supplied(account, readings, start) }
  prove rules.fit_together(account, readings, site.calendar)
  prove every month: YearMonth {
    history.is_complete(month, site, account.corrections.excusals, gaps)
      == rules.is_supplied(month, account, readings, site.calendar, gaps)
  }

  history.gather(needed, site, account.corrections.excusals, gaps)
}
