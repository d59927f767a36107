// The contract's terms, and the rate that they give each paid bill.
import time { YearMonth }
import ./calendar { Calendar, IntervalMinutes }
import ./meters { Feeds }
import ./problem { Problem }
import ./ratchet { Ratchet }
import ./statement { Bill }
import ./units { Charge, Rate }

pub data Contract {
  time_zone: Text,  // An IANA name, such as America/Chicago.
  interval_minutes: IntervalMinutes,
  first_month: YearMonth,  // When service began. No look-back window reaches before it.
  feeds: Feeds,
  ratchet: Ratchet,
  rates: Map<YearMonth, Rate>,  // Each applies from its month until the next one's.
}

pub fn Contract.calendar(self) -> Calendar fails Problem {
  Calendar.of(@time_zone, @interval_minutes) else fail Problem.unknown_time_zone(@time_zone)
}

// Of the rates that have begun by `month`, this is the latest.
pub spec fn is_in_force(rate: Rate, rates: Map<YearMonth, Rate>, month: YearMonth) -> Bool {
  any since, listed in rates {
    listed == rate
      and since <= month
      and every other, _ in rates { other <= since or other > month }
  }
}

fn Contract.rate_in(self, month: YearMonth) -> Rate? {
  claim (result is none) == every since, _ in @rates { since > month }
  claim if result is some(rate) { is_in_force(rate, @rates, month) }

  latest = try @rates.keys().filter(since => since <= month).max()
  @rates[latest]
}

// Each paid month is after service began, and has a rate.
pub spec fn Contract.can_bill(self, paid: Map<YearMonth, Charge>) -> Bool {
  every month, _ in paid {
    month >= @first_month and any since, _ in @rates { since <= month }
  }
}

// Returns a bill for each month that was paid, earliest first.
pub fn Contract.bills(self, paid: Map<YearMonth, Charge>) -> List<Bill> fails Problem {
  claim succeeds == @can_bill(paid)
  claim if succeeds { result.map(bill => bill.month) == paid.keys().sorted() }
  claim if succeeds {
    every bill in result {
      paid.get(bill.month) == bill.paid and is_in_force(bill.rate, @rates, bill.month)
    }
  }

  var bills = List<Bill>()
  for month in paid.keys().sorted() {
    if month < @first_month { fail Problem.before_service(month) }
    rate = @rate_in(month) else fail Problem.no_rate(month)
    bills.push(Bill { month, rate, paid: paid[month] })
  }

  bills
}
