// The changes that are made to past readings. A mistyped one would do nothing, and its refund would
// be lost unnoticed, so each has to fit the readings.
import time { YearMonth }
import ./calendar { Calendar }
import ./meters { Meters, Reading }
import ./peaks { Excusal }
import ./problem { Problem }

// An interval that's both corrected and excused is excused.
pub data Corrections { readings: List<Reading> = [], excusals: List<Excusal> = [] }

// The time from `start` to `end` is neither all before these months nor all after them.
spec fn overlaps(start: Moment, end: Moment, months: [YearMonth], calendar: Calendar) -> Bool {
  (any month in months { calendar.start_of(month) < end })
    and any month in months { start < calendar.end_of(month) }
}

// Each correction overlaps the span of these months, and each excusal is one or more whole
// intervals.
pub spec fn Corrections.fit(self, months: [YearMonth], calendar: Calendar) -> Bool {
  (every reading in @readings {
    overlaps(reading.start, reading.start + calendar.interval, months, calendar)
  })
    and every excusal in @excusals {
      excusal.start < excusal.end
        and calendar.month_of(excusal.start) is not none
        and calendar.month_of(excusal.end) is not none
        and overlaps(excusal.start, excusal.end, months, calendar)
    }
}

// Neither the order of the months nor their repeats matter.
pub proof fn fit_ignores_order(
  corrections: Corrections,
  one: [YearMonth],
  other: [YearMonth],
  calendar: Calendar,
) {
  require every month: YearMonth { one.has(month) == other.has(month) }

  claim corrections.fit(one, calendar) == corrections.fit(other, calendar)
}

pub fn check(corrections: Corrections, meters: Meters) {
  claim succeeds == corrections.fit(meters.months.keys(), meters.calendar)

  for reading in corrections.readings {
    check_overlaps(meters, reading.start, reading.start + meters.calendar.interval)
  }

  for excusal in corrections.excusals {
    if excusal.end <= excusal.start {
      fail Problem.empty_excusal(meters.calendar.text(excusal.start))
    }

    // Whether part of an interval excuses all of it is for the contract to say, so it isn't
    // guessed.
    for bound in [excusal.start, excusal.end] {
      if meters.calendar.month_of(bound) is none {
        fail Problem.off_the_grid(meters.calendar.text(bound))
      }
    }

    check_overlaps(meters, excusal.start, excusal.end)
  }
}

// Fails if the time from `start` to `end` is all before the readings' months, or all after them.
fn check_overlaps(meters: Meters, start: Moment, end: Moment) {
  claim succeeds == overlaps(start, end, meters.months.keys(), meters.calendar)

  calendar = meters.calendar
  is_too_early = meters.months.all(month => end <= calendar.start_of(month))
  is_too_late = meters.months.all(month => start >= calendar.end_of(month))
  if is_too_early or is_too_late { fail Problem.stray_correction(calendar.text(start)) }
}
