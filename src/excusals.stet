// The time that's excused. Every interval is looked up here, and each may have its own excusal.

// Excuses every interval that starts at `start` or later, and before `end`, on all the feeds.
// `reason` is a note for people, such as "generator test".
pub data Excusal { start: Moment, end: Moment, reason: Text = "" }

// Only claims can use this, as it would be too slow for code.
pub spec fn is_excused(start: Moment, excusals: [Excusal]) -> Bool {
  any excusal in excusals { excusal.start <= start and start < excusal.end }
}

// Excusals that are in order of their starts and of their ends too, for a binary search.
pub type ExcusedTime { pub readonly excusals: List<Excusal> }
  claim is_in_order(@excusals)

spec fn is_in_order(excusals: [Excusal]) -> Bool {
  every later in 0..excusals.size {
    every earlier in 0..later {
      excusals[earlier].start <= excusals[later].start
        and excusals[earlier].end <= excusals[later].end
    }
  }
}

// The excusals may come in any order, and may overlap.
pub fn ExcusedTime.of(excusals: [Excusal]) -> ExcusedTime {
  claim every start: Moment {
    is_excused(start, result.excusals) == is_excused(start, excusals)
  }

  sorted = excusals.sorted_by(excusal => excusal.start)
  var kept = List<Excusal>()
  for done, excusal in sorted {
    // The starts are sorted, and each one that's kept ends after the one before it.
    invariant is_in_order(kept)
    invariant every earlier in kept { sorted[..done].has(earlier) }
    invariant every start: Moment { is_excused(start, kept) == is_excused(start, sorted[..done]) }

    // One that's inside an earlier one adds nothing.
    if kept.last() is some(last) and excusal.end <= last.end { continue }
    kept.push(excusal)
  }

  ExcusedTime { excusals: kept }
}

// Whether the interval that begins at `start` is excused.
pub fn ExcusedTime.has(self, start: Moment) -> Bool {
  claim result == is_excused(start, @excusals)

  begun = @excusals.partition_point(excusal => excusal.start <= start)
  begun > 0 and start < @excusals[begun - 1].end
}
