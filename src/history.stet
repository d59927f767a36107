// Gathers the intervals that the bills depend on, and makes sure that none was left out. A missing
// interval may have been the peak, and the result would then be a refund that isn't owed.
import time { YearMonth }
import ./contract { Contract }
import ./meters { Meters }
import ./peaks { Excusal, is_excused }
import ./problem { Problem }
import ./ratchet { Interval }

// Whether an interval may have no readings at all. Allow that only if the missing intervals are
// known not to be peaks, as in an extract of each month's highest ones.
pub type Gaps = refused | allowed

// Returns the intervals of each billed month and its look-back window, in order.
pub fn gather(
  contract: Contract,
  billed: [YearMonth],
  meters: Meters,
  excusals: [Excusal],
  gaps: Gaps,
) -> List<Interval> {
  last_month = billed.max() else return []
  var intervals = List<Interval>()
  for month in contract.first_month.through(last_month) {
    if billed.any(later => later == month or contract.ratchet.reaches(month, later)) {
      intervals.append(intervals_in(month, meters, excusals, gaps))
    }
  }

  intervals
}

fn intervals_in(
  month: YearMonth,
  meters: Meters,
  excusals: [Excusal],
  gaps: Gaps,
) -> List<Interval> {
  var intervals = List<Interval>(), first_gap: Moment? = none
  for start in meters.calendar.starts(month) {
    combined = meters.combined(start) catch problem {
      // An excused interval can't affect a bill, so its readings needn't make sense.
      if is_excused(start, excusals) { continue }
      fail problem
    }

    if combined is some(kw) {
      intervals.push(Interval { start, month, kw })
    } else if first_gap is none and not is_excused(start, excusals) {
      first_gap = start
    }
  }

  if first_gap is some(gap) {
    if intervals.all(each => is_excused(each.start, excusals)) { fail Problem.missing_month(month) }
    if gaps is :refused { fail Problem.missing_interval(meters.calendar.text(gap)) }
  }

  intervals
}
