// Finds each month's peak among the intervals that haven't been excused.
import ./ratchet { Interval }

// Excuses every interval that starts at `start` or later, and before `end`, on all the feeds.
// `reason` is a note for people, such as "generator test".
pub data Excusal { start: Moment, end: Moment, reason: Text = "" }

pub fn is_excused(start: Moment, excusals: [Excusal]) -> Bool {
  claim result == any excusal in excusals { excusal.start <= start and start < excusal.end }

  excusals.any(excusal => excusal.start <= start < excusal.end)
}

// Returns the highest interval that isn't excused, for each month that has one. Of equal intervals,
// it keeps the first. A month has just one peak if its intervals are next to each other.
pub fn monthly_peaks(intervals: [Interval], excusals: [Excusal]) -> List<Interval> {
  claim every peak in result { intervals.has(peak) and not is_excused(peak.start, excusals) }
  claim every interval in intervals {
    is_excused(interval.start, excusals) or is_topped(interval, result)
  }

  var peaks = List<Interval>()
  for interval in intervals {
    if is_excused(interval.start, excusals) { continue }
    if peaks.last() is some(last) and last.month == interval.month {
      if interval.kw > last.kw { peaks[peaks.size - 1] = interval }
    } else {
      peaks.push(interval)
    }
  }

  peaks
}

// One of the peaks is in the interval's month, and is at least as high.
pub spec fn is_topped(interval: Interval, peaks: [Interval]) -> Bool {
  any peak in peaks { peak.month == interval.month and peak.kw >= interval.kw }
}
