import ./samples { moment }

const nine = "2026-01-10T09:00:00+00:00"
const ten = "2026-01-10T10:00:00+00:00"

fn reading(start: Str, feed: Str, kw: Draw) -> Reading {
  Reading { start: moment(start), feed, kw }
}

fn meters(readings: [Reading]) -> Meters {
  Meters.of(Calendar.of("UTC", 15) else panic("UTC is a zone"), ["A", "B"], readings)
}

fn combined(a: Draw, b: Draw) -> Kw? {
  meters([reading(nine, "A", a), reading(nine, "B", b)]).combined(moment(nine))
}

test "feeds are added at the same interval, in whatever order and offset they're given" {
  site = meters([
    reading(ten, "B", 900),
    reading(nine, "A", 800),
    reading("2026-01-10T04:00:00-06:00", "A", 100),
    reading(nine, "B", 50),
    reading(nine, "B", 50),
  ])
  expect site.combined(moment(nine)) == 850
  expect site.combined(moment(ten)) == 1000
  expect site.combined(moment("2026-01-10T11:00:00Z")) is none
}

test "the sum is rounded, and not each feed" {
  expect combined(0.4, 0.4) == 1
  expect combined(0.5, 0.5) == 1
  expect combined(0.25, 0.25) == 1
  expect combined(0.25, 0.249999) == 0
}

test "a correction replaces a reading, or supplies a missing one" {
  var site = meters([reading(nine, "A", 800), reading(nine, "B", -9999), reading(ten, "A", 100)])
  expect site.combined(moment(nine)) fails :negative_reading("B", nine)
  expect site.combined(moment(ten)) fails :missing_reading("B", ten)

  site.correct([reading(nine, "B", 20), reading(ten, "B", 30)])
  expect site.combined(moment(nine)) == 820
  expect site.combined(moment(ten)) == 130
}

test "demand beyond the limit is refused, however large" {
  expect combined(10_000_000, 0.499999) == max_kw
  expect combined(10_000_000, 0.5) fails :demand_too_high(nine)
  expect combined(9_000_000_000_000, 9_000_000_000_000) fails :demand_too_high(nine)
}

test "a reading or a correction that doesn't fit is refused" {
  twice = [reading(nine, "A", 1), reading(nine, "A", 2)]
  expect meters(twice) fails :conflicting_readings("A", nine)
  expect meters([reading(nine, "C", 1)]) fails :unknown_feed("C")
  expect meters([reading("2026-01-10T09:05:00Z", "A", 1)]) fails :off_the_grid(
    "2026-01-10T09:05:00+00:00"
  )

  var site = meters([])
  expect site.correct(twice) fails :conflicting_readings("A", nine)
}
