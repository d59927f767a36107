// The harms that rebilling must never do. Each compares two whole settlements, and says nothing
// about how a bill is worked out.
import ./peaks { Excusal }
import ./ratchet { Interval, Ratchet, age }
import ./statement { Bill, settle }

// Excusing more intervals never raises any month's demand charge.
pub proof fn excusing_never_raises_a_charge(
  bills: [Bill],
  ratchet: Ratchet,
  intervals: [Interval],
  fewer: [Excusal],
  more: [Excusal],
  at: Size,
) {
  require at < bills.size
  require every excusal in fewer { more.has(excusal) }

  claim settle(bills, ratchet, intervals, more)[at].due
    <= settle(bills, ratchet, intervals, fewer)[at].due
}

// Two histories that agree on a month and its look-back window give it the same charge. So an older
// peak can't affect it, either directly or through the minimums that it set in between.
pub proof fn only_the_window_matters(
  bills: [Bill],
  ratchet: Ratchet,
  one: [Interval],
  other: [Interval],
  excusals: [Excusal],
  at: Size,
) {
  require at < bills.size
  require every interval in one {
    if 0 <= age(interval, bills[at].month) <= ratchet.look_back_months { other.has(interval) }
  }

  require every interval in other {
    if 0 <= age(interval, bills[at].month) <= ratchet.look_back_months { one.has(interval) }
  }

  claim settle(bills, ratchet, one, excusals)[at].due
    == settle(bills, ratchet, other, excusals)[at].due
}
