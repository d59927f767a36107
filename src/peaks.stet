// Finds each month's peak among the intervals that haven't been excused.
import ./excusals { Excusal, ExcusedTime, is_excused }
import ./ratchet { Interval }

// Returns the highest interval that isn't excused, for each month that has one. Of equal intervals,
// it keeps the first. A month has just one peak if its intervals are next to each other.
pub fn monthly_peaks(intervals: [Interval], excusals: [Excusal]) -> List<Interval> {
  claim every peak in result { intervals.has(peak) and not is_excused(peak.start, excusals) }
  claim every interval in intervals {
    is_excused(interval.start, excusals) or is_topped(interval, result)
  }

  excused = ExcusedTime.of(excusals)
  var peaks = List<Interval>()
  for interval in intervals {
    if excused.has(interval.start) { continue }
    if peaks.last() is some(last) and last.month == interval.month {
      if interval.kw > last.kw { peaks[peaks.size - 1] = interval }
    } else {
      peaks.push(interval)
    }
  }

  peaks
}

// One of the peaks is in the interval's month, and is at least as high.
pub spec fn is_topped(interval: Interval, peaks: [Interval]) -> Bool {
  any peak in peaks { peak.month == interval.month and peak.kw >= interval.kw }
}
