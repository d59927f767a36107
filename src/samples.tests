// Short ways to write the values that tests need.
import time { YearMonth }
import ./contract { Contract }
import ./ratchet { Interval, Ratchet }
import ./units { Kw }

pub fn month(text: Str) -> YearMonth { YearMonth.parse(text) else panic("not a month") }

pub fn moment(text: Str) -> Moment { time.parse(text) else panic("not a time") }

// An interval at noon UTC on a day such as "2026-01-15".
pub fn noon(day: Str, kw: Kw) -> Interval {
  Interval { start: moment("{day}T12:00:00Z"), month: month(day[..7]), kw }
}

// Two hourly feeds from January 2026, at $10 a kilowatt, with an 80% ratchet that lasts two months.
pub fn small_contract() -> Contract {
  Contract {
    time_zone: "UTC",
    interval_minutes: 60,
    first_month: month("2026-01"),
    feeds: ["A", "B"],
    ratchet: Ratchet { percent: 80, look_back_months: 2 },
    rates: Map.of_pairs([(month("2026-01"), 10)]),
  }
}
