// Lines up the feeds' readings, and adds those of the same interval.
import csv
import time { YearMonth }
import ./calendar { Calendar }
import ./problem { Problem }
import ./units { Kw, Millionths, max_kw }

// A feed's average draw in kilowatts. It has no range, since a faulty meter's value has to be taken
// in before it can be corrected or excused.
pub type Draw = Millionths

// One feed's draw over the interval that begins at `start`.
pub data Reading { start: Moment, feed: Text, kw: Draw }

Reading is csv.Csv

// `draws` is keyed by an interval's start and a feed's position in `feeds`.
pub type Meters {
  pub readonly calendar: Calendar,
  pub readonly months: Set<YearMonth>,  // Those that have a reading, not counting corrections.
  feeds: List<Text>,
  draws: Map<(Moment, Int), Draw>,
}

// The readings may come in any order. One that's repeated counts once, as exports often overlap.
pub fn Meters.of(calendar: Calendar, feeds: [Text], readings: [Reading]) -> Meters {
  var draws = Map<(Moment, Int), Draw>(), months = Set<YearMonth>()
  for reading in readings {
    feed = feeds.find(reading.feed) else fail Problem.unknown_feed(reading.feed)
    month =
      calendar.month_of(reading.start) else fail Problem.off_the_grid(calendar.text(reading.start))
    months.add(month)
    if draws.get_or_insert((reading.start, feed), reading.kw) != reading.kw {
      fail Problem.conflicting_readings(reading.feed, calendar.text(reading.start))
    }
  }

  Meters { calendar, months, feeds: copy feeds, draws }
}

// Puts these readings in place of the meters' own, or where the meters had none.
pub fn Meters.correct(edit self, corrected: [Reading]) {
  for key, draw in Meters.of(@calendar, @feeds, corrected).draws { @draws[key] = draw }
}

// Returns the combined demand of the interval that begins at `start`, or none if no feed has a
// reading for it.
pub fn Meters.combined(self, start: Moment) -> Kw? {
  if not any feed in 0..@feeds.size { @draws.has((start, feed)) } { return none }

  var draws = List<Draw>()
  for feed, name in @feeds {
    draw = @draws.get((start, feed)) else fail Problem.missing_reading(name, @calendar.text(start))

    // Meters often write a negative number for "no data", and adding that would hide a peak.
    if draw < 0 { fail Problem.negative_reading(name, @calendar.text(start)) }
    draws.push(draw)
  }

  whole_kilowatts(draws) else fail Problem.demand_too_high(@calendar.text(start))
}

// Adds the draws exactly, and then rounds to the nearest kilowatt, with a half going up. Returns
// none if that's more than `max_kw`.
fn whole_kilowatts(draws: [Draw]) -> Kw? {
  proved require every draw in draws { draw >= 0 }

  spec exact = draws.sum(draw => draw.units)

  claim (result is none) == (exact >= max_kw * 1_000_000 + 500_000)
  claim if result is some(kw) { -500_000 < kw * 1_000_000 - exact <= 500_000 }

  total = draws.sum(draw => i128(draw.units))
  Kw.of(try Int.of((total + 500_000) / 1_000_000))
}
