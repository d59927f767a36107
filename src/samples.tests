// Short ways to write the values that tests need.
import time { YearMonth }
import ./ratchet { Interval }
import ./units { Kw }

pub fn month(text: Str) -> YearMonth { YearMonth.parse(text) else panic("not a month") }

pub fn moment(text: Str) -> Moment { time.parse(text) else panic("not a time") }

// An interval at noon UTC on a day such as "2026-01-15".
pub fn noon(day: Str, kw: Kw) -> Interval {
  Interval { start: moment("{day}T12:00:00Z"), month: month(day[..7]), kw }
}
