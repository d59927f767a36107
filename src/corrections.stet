// The changes that are made to past readings. A mistyped one would do nothing, and its refund would
// be lost unnoticed, so each has to fit the readings or the bills.
import time { YearMonth }
import ./calendar { Calendar }
import ./meters { Meters, Reading }
import ./excusals { Excusal }
import ./problem { Problem }

// An interval that's both corrected and excused is excused.
pub data Corrections { readings: List<Reading> = [], excusals: List<Excusal> = [] }

// The time from `start` to `end` is neither all before these months nor all after them.
spec fn overlaps(start: Moment, end: Moment, months: [YearMonth], calendar: Calendar) -> Bool {
  (any month in months { calendar.start_of(month) < end })
    and any month in months { start < calendar.end_of(month) }
}

// The excusal is one or more whole intervals. It overlaps the span of the months that were `read`,
// or else a month that's `needed` for a bill.
spec fn excusal_fits(
  excusal: Excusal,
  read: [YearMonth],
  needed: [YearMonth],
  calendar: Calendar,
) -> Bool {
  excusal.start < excusal.end
    and calendar.month_of(excusal.start) is not none
    and calendar.month_of(excusal.end) is not none
    and (overlaps(excusal.start, excusal.end, read, calendar) or any month in needed {
      calendar.start_of(month) < excusal.end and excusal.start < calendar.end_of(month)
    })
}

// Each corrected reading overlaps the span of the months that were `read`, and each excusal fits.
pub spec fn Corrections.fit(
  self,
  read: [YearMonth],
  needed: [YearMonth],
  calendar: Calendar,
) -> Bool {
  (every reading in @readings {
    overlaps(reading.start, reading.start + calendar.interval, read, calendar)
  }) and every excusal in @excusals { excusal_fits(excusal, read, needed, calendar) }
}

// Neither the order of the months nor their repeats matter.
pub proof fn fit_ignores_order(
  corrections: Corrections,
  one: [YearMonth],
  other: [YearMonth],
  needed: [YearMonth],
  calendar: Calendar,
) {
  require every month: YearMonth { one.has(month) == other.has(month) }

  claim corrections.fit(one, needed, calendar) == corrections.fit(other, needed, calendar)
}

pub fn check(corrections: Corrections, meters: Meters, needed: [YearMonth]) {
  claim succeeds == corrections.fit(meters.months.keys(), needed, meters.calendar)

  calendar = meters.calendar
  for reading in corrections.readings {
    if not overlaps_readings(meters, reading.start, reading.start + calendar.interval) {
      fail Problem.stray_correction(calendar.text(reading.start))
    }
  }

  for excusal in corrections.excusals { check_excusal(excusal, meters, needed) }
}

fn check_excusal(excusal: Excusal, meters: Meters, needed: [YearMonth]) {
  claim succeeds == excusal_fits(excusal, meters.months.keys(), needed, meters.calendar)

  calendar = meters.calendar
  (start, end) = (excusal.start, excusal.end)
  if end <= start { fail Problem.empty_excusal(calendar.text(start)) }

  // Whether part of an interval excuses all of it is for the contract to say, so it isn't guessed.
  for bound in [start, end] {
    if calendar.month_of(bound) is none { fail Problem.off_the_grid(calendar.text(bound)) }
  }

  if overlaps_readings(meters, start, end) { return }

  // A month that's wholly excused may have no readings, though a bill depends on it.
  if not needed.any(month => calendar.start_of(month) < end and start < calendar.end_of(month)) {
    fail Problem.stray_correction(calendar.text(start))
  }
}

// Returns false if the time from `start` to `end` is all before the readings' months, or all after.
fn overlaps_readings(meters: Meters, start: Moment, end: Moment) -> Bool {
  claim result == overlaps(start, end, meters.months.keys(), meters.calendar)

  meters.months.any(month => meters.calendar.start_of(month) < end)
    and meters.months.any(month => start < meters.calendar.end_of(month))
}
