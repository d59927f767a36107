// Divides time into billing months, and each month into metering intervals.
import time { YearMonth }
import tzdata
import zone

// An interval has to divide an hour, or it would drift off the clock when daylight saving starts.
pub type IntervalMinutes = Int where 1 <= it <= 60 and 60 % it == 0, "must divide an hour evenly"

pub type Calendar { zone: zone.Zone, pub readonly interval: Duration } where interval > 0s

// Returns none if there's no time zone with this name.
pub fn Calendar.of(time_zone: Str, interval_minutes: IntervalMinutes) -> Calendar? {
  claim identical(result?.zone, tzdata.load(time_zone))
  claim if result is some(calendar) { calendar.interval.micros() == interval_minutes * 60_000_000 }

  Calendar { zone: try tzdata.load(time_zone), interval: 1m * interval_minutes }
}

// The month that the site's clock shows.
pub spec fn Calendar.shows(self, moment: Moment) -> YearMonth {
  @zone.to_local(moment).date.year_month()
}

// The first moment at which the site's clock has reached the month.
pub fn Calendar.start_of(self, month: YearMonth) -> Moment {
  // Time zones are only specified away from the ends of the years that a date can have.
  claim if 0 < month.year < 9999 {
    @shows(result) >= month
      and every earlier: Moment { earlier >= result or @shows(earlier) < month }
  }

  @zone.start_of_day(month.first_day())
}

// The first moment after the month.
pub fn Calendar.end_of(self, month: YearMonth) -> Moment {
  claim every later: YearMonth {
    if month.months_until(later) == 1 { result == @start_of(later) }
  }

  next = month.plus_months(1) else return @zone.start_of_day(month.last_day()) + 24h
  @start_of(next)
}

// One of the month's intervals starts at `start`: it's in the month, and a whole number of
// intervals after the month began.
pub spec fn Calendar.is_start(self, start: Moment, month: YearMonth) -> Bool {
  @start_of(month) <= start
    and start < @end_of(month)
    and (start.micros() - @start_of(month).micros()) % @interval.micros() == 0
}

// When each of the month's intervals starts, in order.
pub fn Calendar.starts(self, month: YearMonth) -> List<Moment> {
  claim every start: Moment { result.has(start) == @is_start(start, month) }

  end = @end_of(month)
  var starts = List<Moment>(), start = @start_of(month)
  while start < end {
    invariant start >= end or @is_start(start, month)

    starts.push(start)
    start += @interval
  }

  starts
}

// Returns the month of the interval that starts at `start`, or none if no interval starts then.
pub fn Calendar.month_of(self, start: Moment) -> YearMonth? {
  claim if result is some(found) { @is_start(start, found) }
  claim every other: YearMonth {
    if 0 < other.year < 9998 and @is_start(start, other) { result == other }
  }

  on_the_clock = @zone.to_local(start).date.year_month()

  prove every other: YearMonth {
    if 0 < other.year < 9998 and @is_start(start, other) { 0 <= on_the_clock.months_until(other) }
  }

  // No zone is much more than a week off UTC, so a clock can't go back by a whole month.
  prove every other: YearMonth {
    if 0 < other.year < 9998 and @is_start(start, other) { on_the_clock.months_until(other) <= 1 }
  } by {
    prove @zone.to_local(start).date.day_number() >= other.first_day().day_number() - 16
  }

  // A clock that goes back just after midnight shows the old month again, though it has ended.
  month = if start < @end_of(on_the_clock) { on_the_clock } else { try on_the_clock.plus_months(1) }
  elapsed = start - @start_of(month)
  if elapsed >= 0s and elapsed % @interval == 0s { month } else { none }
}

// A moment on the site's clock, with its offset, as in 2026-07-14T15:00:00-05:00.
pub fn Calendar.text(self, moment: Moment) -> Text { @zone.format("%FT%T%.f%:z", moment) }
