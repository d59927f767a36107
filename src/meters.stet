// Lines up the feeds' readings, and adds those of the same interval.
import csv
import time { YearMonth }
import ./calendar { Calendar }
import ./problem { Problem }
import ./units { Kw, Millionths, max_kw }

// A feed's average draw in kilowatts. It has no range, since a faulty meter's value has to be taken
// in before it can be corrected or excused.
pub type Draw = Millionths

// One feed's draw over the interval that begins at `start`.
pub data Reading { start: Moment, feed: Text, kw: Draw }

Reading is csv.Csv

// A feed that was listed twice would be added twice.
pub type Feeds = List<Text>
  where not it.is_empty() and Set.of(it).size == it.size, "must name one or more feeds, each once"

// `draws` is keyed by an interval's start and a feed's position in `feeds`.
pub type Meters {
  pub readonly calendar: Calendar,
  pub readonly months: Set<YearMonth>,  // Those that have a reading, not counting corrections.
  pub readonly feeds: Feeds,
  draws: Map<(Moment, Int), Draw>,
}

// What these readings give for one feed, in the interval that begins at `start`.
pub spec fn recorded(readings: [Reading], feed: Str, start: Moment) -> Draw? {
  readings.first_where(reading => reading.feed == feed and reading.start == start)?.kw
}

// Each reading is for one of the feeds and starts where an interval does, and no two disagree.
pub spec fn all_fit(readings: [Reading], calendar: Calendar, feeds: [Text]) -> Bool {
  every reading in readings {
    feeds.has(reading.feed)
      and calendar.month_of(reading.start) is not none
      and recorded(readings, reading.feed, reading.start) == reading.kw
  }
}

// What the meters hold for the feed at this position, in the interval that begins at `start`.
pub spec fn Meters.draw(self, feed: Int, start: Moment) -> Draw? { @draws.get((start, feed)) }

// The readings may come in any order. One that's repeated counts once, as exports often overlap.
pub fn Meters.of(calendar: Calendar, feeds: Feeds, readings: [Reading]) -> Meters {
  claim succeeds == all_fit(readings, calendar, feeds)
  claim if succeeds {
    identical(result.calendar, calendar) and result.feeds == feeds
  }

  claim if succeeds {
    every start: Moment {
      every at, feed in feeds { result.draw(at, start) == recorded(readings, feed, start) }
    }
  }

  claim if succeeds {
    every month: YearMonth {
      result.months.has(month)
        == any reading in readings { calendar.month_of(reading.start) == month }
    }
  }

  positions = Set.of(feeds)
  prove positions.keys() == feeds
  var draws = Map<(Moment, Int), Draw>(), months = Set<YearMonth>()
  for done, reading in readings {
    invariant all_fit(readings[..done], calendar, feeds)
    invariant every start: Moment {
      every at, name in feeds {
        draws.get((start, at)) == recorded(readings[..done], name, start)
      }
    }

    invariant every listed: YearMonth {
      months.has(listed)
        == any earlier in readings[..done] { calendar.month_of(earlier.start) == listed }
    }

    feed = positions.position(reading.feed) else fail Problem.unknown_feed(reading.feed)
    month =
      calendar.month_of(reading.start) else fail Problem.off_the_grid(calendar.text(reading.start))
    months.add(month)
    if draws.get_or_insert((reading.start, feed), reading.kw) != reading.kw {
      fail Problem.conflicting_readings(reading.feed, calendar.text(reading.start))
    }
  }

  Meters { calendar, months, feeds: copy feeds, draws }
}

// Puts these readings in place of the meters' own, or where the meters had none.
pub fn Meters.correct(edit self, corrected: [Reading]) {
  claim succeeds == all_fit(corrected, @calendar, @feeds)
  claim identical(self, Meters { ..old self, draws: @draws })
  claim if succeeds {
    every start: Moment {
      every at, feed in @feeds {
        @draw(at, start) == (recorded(corrected, feed, start) else (old self).draw(at, start))
      }
    }
  }

  changes = Meters.of(@calendar, @feeds, corrected)
  for key, draw in changes.draws {
    invariant every other: (Moment, Int) {
      @draws.get(other)
        == if changes.draws.has(other) and not _rest.has(other) {
          changes.draws.get(other)
        } else {
          (old @draws).get(other)
        }
    }

    @draws[key] = draw
  }
}

// What each feed drew in the interval that begins at `start`.
pub spec fn Meters.draws_at(self, start: Moment) -> [Draw?] {
  range_list(0, @feeds.size).map(feed => @draw(feed, start))
}

// No feed has a reading.
pub spec fn is_blank(draws: [Draw?]) -> Bool {
  every draw in draws { draw is none }
}

spec fn millionths_in(draws: [Draw?]) -> Int { draws.sum(draw => draw?.units else 0) }

// Every feed has a reading, none is negative, and together they're within the limit.
pub spec fn can_be_added(draws: [Draw?]) -> Bool {
  (every draw in draws { draw is some(kw) and kw >= 0 })
    and millionths_in(draws) < max_kw * 1_000_000 + 500_000
}

// `kw` is the sum of every feed's reading, to the nearest kilowatt. A half is rounded up.
pub spec fn add_up_to(draws: [Draw?], kw: Int) -> Bool {
  can_be_added(draws) and -500_000 < kw * 1_000_000 - millionths_in(draws) <= 500_000
}

// Returns the combined demand of the interval that begins at `start`, or none if no feed has a
// reading for it.
pub fn Meters.combined(self, start: Moment) -> Kw? {
  spec held = @draws_at(start)

  claim succeeds == (is_blank(held) or can_be_added(held))
  claim if succeeds { (result is none) == is_blank(held) }
  claim if succeeds and result is some(kw) { add_up_to(held, kw) }

  prove every feed in 0..@feeds.size { held[feed] == @draws.get((start, feed)) }
  if not any feed in 0..@feeds.size { @draws.has((start, feed)) } { return none }

  var draws = List<Draw>()
  for feed, name in @feeds {
    invariant draws.size == feed
    invariant every at in 0..feed { held[at] == draws[at] and draws[at] >= 0 }
    invariant draws.sum(each => each.units) == millionths_in(held[..feed])

    draw = @draws.get((start, feed)) else fail Problem.missing_reading(name, @calendar.text(start))

    // Meters often write a negative number for "no data", and adding that would hide a peak.
    if draw < 0 { fail Problem.negative_reading(name, @calendar.text(start)) }
    draws.push(draw)
  }

  whole_kilowatts(draws) else fail Problem.demand_too_high(@calendar.text(start))
}

// Adds the draws exactly, and then rounds to the nearest kilowatt, with a half going up. Returns
// none if that's more than `max_kw`.
fn whole_kilowatts(draws: [Draw]) -> Kw? {
  proved require every draw in draws { draw >= 0 }

  spec exact = draws.sum(draw => draw.units)

  claim (result is none) == (exact >= max_kw * 1_000_000 + 500_000)
  claim if result is some(kw) { -500_000 < kw * 1_000_000 - exact <= 500_000 }

  total = draws.sum(draw => i128(draw.units))
  Kw.of(try Int.of((total + 500_000) / 1_000_000))
}
