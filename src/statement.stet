// Prices each paid month again, and compares that with what was paid.
import time { YearMonth }
import ./excusals { Excusal, is_excused }
import ./peaks { is_topped, monthly_peaks }
import ./ratchet { Demand, Interval, Ratchet, has_right_columns, is_right }
import ./units { Charge, Rate, Usd, charge_for }

// A demand charge that was paid, and the contract's rate for its month.
pub data Bill { month: YearMonth, rate: Rate, paid: Charge }

// One month, rebilled. `adjustment` is a further charge if it's positive, or else a refund.
pub data Line { bill: Bill, demand: Demand, due: Charge, adjustment: Usd }

// The intervals that can affect a bill.
pub spec fn counted(intervals: [Interval], excusals: [Excusal]) -> [Interval] {
  intervals.filter(interval => not is_excused(interval.start, excusals))
}

// The line bills the right demand at the bill's rate, and makes up the difference to the cent.
pub spec fn settles(line: Line, bill: Bill, intervals: [Interval], ratchet: Ratchet) -> Bool {
  line.bill == bill
    and is_right(line.demand, intervals, ratchet, bill.month)
    and has_right_columns(line.demand, intervals, ratchet, bill.month)
    and line.due == charge_for(line.demand.billed_kw, bill.rate)
    and bill.paid.units + line.adjustment.units == line.due.units
}

// Returns a line for each bill, in the same order.
pub fn settle(
  bills: [Bill],
  ratchet: Ratchet,
  intervals: [Interval],
  excusals: [Excusal],
) -> List<Line> {
  claim result.size == bills.size
  claim every at, bill in bills {
    settles(result[at], bill, counted(intervals, excusals), ratchet)
  }

  peaks = monthly_peaks(intervals, excusals)
  spec billable = counted(intervals, excusals)
  prove every peak in peaks { billable.has(peak) }
  prove every interval in billable { is_topped(interval, peaks) }
  bills.map(bill => settle_one(bill, ratchet, peaks))
}

fn settle_one(bill: Bill, ratchet: Ratchet, peaks: [Interval]) -> Line {
  claim settles(result, bill, peaks, ratchet)

  demand = ratchet.demand(bill.month, peaks)
  due = charge_for(demand.billed_kw, bill.rate)
  Line { bill, demand, due, adjustment: due - bill.paid }
}
