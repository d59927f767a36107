// The changes that are made to past readings. A mistyped one would do nothing, and its refund would
// be lost unnoticed, so each has to fit the readings.
import ./meters { Meters, Reading }
import ./peaks { Excusal }
import ./problem { Problem }

// An interval that's both corrected and excused is excused.
pub data Corrections { readings: List<Reading> = [], excusals: List<Excusal> = [] }

pub fn Corrections.check(self, meters: Meters) {
  for reading in @readings {
    check_overlaps(meters, reading.start, reading.start + meters.calendar.interval)
  }

  for excusal in @excusals {
    if excusal.end <= excusal.start {
      fail Problem.empty_excusal(meters.calendar.text(excusal.start))
    }

    // Whether part of an interval excuses all of it is for the contract to say, so it isn't
    // guessed.
    for bound in [excusal.start, excusal.end] {
      if meters.calendar.month_of(bound) is none {
        fail Problem.off_the_grid(meters.calendar.text(bound))
      }
    }

    check_overlaps(meters, excusal.start, excusal.end)
  }
}

// Fails if the time from `start` to `end` is all before the readings' months, or all after them.
fn check_overlaps(meters: Meters, start: Moment, end: Moment) {
  calendar = meters.calendar
  is_too_early = meters.months.all(month => end <= calendar.start_of(month))
  is_too_late = meters.months.all(month => start >= calendar.end_of(month))
  if is_too_early or is_too_late { fail Problem.stray_correction(calendar.text(start)) }
}
