// Decides how many kilowatts a month is billed for, and which interval set that number.
import time { YearMonth }
import ./units { Kw, Percent, share_of }

// The combined demand of all the feeds in one interval, and the billing month that it starts in.
pub data Interval { start: Moment, month: YearMonth, kw: Kw }

// A peak makes `percent` of itself the minimum for each of the next `look_back_months` months.
// No month is billed for less than `minimum_kw`, whatever the peaks were.
pub data Ratchet { percent: Percent, look_back_months: Size, minimum_kw: Kw = 0 }

// What set a month's billed demand: its own peak, an earlier month's peak, or neither.
pub type Control = peak(Interval) | ratchet(Interval) | contract_minimum

// `peak` is none if no interval of the month counts. `minimum_kw` is the higher of the ratcheted
// minimum and the contract's.
pub data Demand { peak: Interval?, minimum_kw: Kw, billed_kw: Kw, control: Control }

// Whether a peak in the month `earlier` sets a minimum for `month`.
pub fn Ratchet.reaches(self, earlier: YearMonth, month: YearMonth) -> Bool {
  1 <= earlier.months_until(month) <= @look_back_months
}

// Claims count months for themselves, so that a slip in `reaches` can't hide behind them.
pub spec fn months_between(earlier: YearMonth, later: YearMonth) -> Int {
  12 * later.year + later.month - (12 * earlier.year + earlier.month)
}

pub spec fn age(interval: Interval, month: YearMonth) -> Int {
  months_between(interval.month, month)
}

// The bill is at least as high as this interval requires.
pub spec fn covers(demand: Demand, interval: Interval, ratchet: Ratchet, month: YearMonth) -> Bool {
  if age(interval, month) == 0 {
    demand.billed_kw >= interval.kw
  } else if 1 <= age(interval, month) <= ratchet.look_back_months {
    demand.billed_kw >= share_of(interval.kw, ratchet.percent)
  } else {
    true
  }
}

// The bill is exactly what its control requires, and any interval that it names is one of these.
pub spec fn is_explained(
  demand: Demand,
  intervals: [Interval],
  ratchet: Ratchet,
  month: YearMonth,
) -> Bool {
  match demand.control {
    :peak(own) => intervals.has(own) and age(own, month) == 0 and demand.billed_kw == own.kw
    :ratchet(earlier) => intervals.has(earlier)
      and 1 <= age(earlier, month) <= ratchet.look_back_months
      and demand.billed_kw == share_of(earlier.kw, ratchet.percent)
    :contract_minimum => demand.billed_kw == ratchet.minimum_kw
  }
}

// The Peak and Minimum columns are at least as high as this interval requires.
pub spec fn columns_cover(
  demand: Demand,
  interval: Interval,
  ratchet: Ratchet,
  month: YearMonth,
) -> Bool {
  if age(interval, month) == 0 {
    demand.peak is some(peak) and peak.kw >= interval.kw
  } else if 1 <= age(interval, month) <= ratchet.look_back_months {
    demand.minimum_kw >= share_of(interval.kw, ratchet.percent)
  } else {
    true
  }
}

// The interval is in the look-back window, and the Minimum column is the ratchet's share of it.
pub spec fn sets_minimum(
  demand: Demand,
  interval: Interval,
  ratchet: Ratchet,
  month: YearMonth,
) -> Bool {
  1 <= age(interval, month) <= ratchet.look_back_months
    and demand.minimum_kw == share_of(interval.kw, ratchet.percent)
}

// The Peak column is the month's highest interval, if it has any. The Minimum column is the higher
// of the contract's minimum and the ratchet's share of the window's highest interval.
pub spec fn has_right_columns(
  demand: Demand,
  intervals: [Interval],
  ratchet: Ratchet,
  month: YearMonth,
) -> Bool {
  (if demand.peak is some(peak) { intervals.has(peak) and age(peak, month) == 0 } else { true })
    and demand.minimum_kw >= ratchet.minimum_kw
    and (demand.minimum_kw == ratchet.minimum_kw
      or any interval in intervals { sets_minimum(demand, interval, ratchet, month) })
    and every interval in intervals { columns_cover(demand, interval, ratchet, month) }
}

// The month is billed for the highest of its own peak, the ratchet's share of each interval in the
// look-back window, and the contract's minimum.
pub spec fn is_right(
  demand: Demand,
  intervals: [Interval],
  ratchet: Ratchet,
  month: YearMonth,
) -> Bool {
  demand.billed_kw >= ratchet.minimum_kw
    and is_explained(demand, intervals, ratchet, month)
    and every interval in intervals { covers(demand, interval, ratchet, month) }
}

// Works out one month's demand from measured peaks alone. It never sees another month's bill, so a
// ratcheted minimum can't become a peak. Of equal peaks, it names the first in the list.
pub fn Ratchet.demand(self, month: YearMonth, peaks: [Interval]) -> Demand {
  claim is_right(result, peaks, self, month)
  claim has_right_columns(result, peaks, self, month)

  peak = peaks.filter(each => each.month == month).max_by(each => each.kw)
  earlier = peaks.filter(each => @reaches(each.month, month)).max_by(each => each.kw)

  var minimum_kw = @minimum_kw, control = Control.contract_minimum
  if earlier is some(highest) and share_of(highest.kw, @percent) >= minimum_kw {
    minimum_kw = share_of(highest.kw, @percent)
    control = :ratchet(highest)
  }

  if peak is some(own) and own.kw >= minimum_kw {
    return Demand { peak, minimum_kw, billed_kw: own.kw, control: :peak(own) }
  }

  Demand { peak, minimum_kw, billed_kw: minimum_kw, control }
}
