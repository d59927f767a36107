// Small sites for generated tests: six months across a new year, in which the clocks may change
// twice. Four intervals of each month are generated: its first, its last, and the two on either
// side of its clock change, or of noon on the 15th if it has none.
import time { YearMonth }
import ./meters { Draw }
import ../rebilling { Account, Contract, Corrections, Excusal, Gaps, Ratchet, Reading }
import ./samples { moment }
import ./units { Hundredths, Millionths, Usd }

// Each zone's offsets in minutes, and when the second one begins and ends. They're written out
// here, so that the tests share no calendar with the library.
pub table Clock | zone: Str          | usual: Int | shifted: Int | since: Str             | until: Str {
  chicago       | "America/Chicago"  | -300       | -360         | "2025-11-02T07:00:00Z" | "2026-03-08T08:00:00Z"
  berlin        | "Europe/Berlin"    | 120        | 60           | "2025-10-26T01:00:00Z" | "2026-03-29T01:00:00Z"
  sydney        | "Australia/Sydney" | 600        | 660          | "2025-10-04T16:00:00Z" | "2026-04-04T16:00:00Z"
  kolkata       | "Asia/Kolkata"     | 330        | 330          | "2025-10-20T06:30:00Z" | "2026-03-20T06:30:00Z"
}

fn Clock.offset_at(self, at: Moment) -> Int {
  if moment(@since) <= at < moment(@until) { @shifted } else { @usual }
}

// Month 0 is October 2025.
pub fn month_at(index: Int) -> YearMonth {
  YearMonth { year: 2025 + (index + 9) / 12, month: (index + 9) % 12 + 1 }
}

pub fn Clock.start_of(self, index: Int) -> Moment {
  midnight = moment("{month_at(index)}-01T00:00:00Z")
  midnight - 1m * @offset_at(midnight)
}

pub fn Clock.text(self, at: Moment) -> Text {
  offset = @offset_at(at)
  sign = if offset < 0 { "-" } else { "+" }
  local = time.format(at + 1m * offset)
  "{local[..19]}{sign}{(offset.abs() / 60).zero_pad(2)}:{(offset.abs() % 60).zero_pad(2)}"
}

// Slots 0 to 3 are the first month's generated intervals, and so on.
pub type Slot = Int where 0 <= it < 24
pub type Feed = Int where 0 <= it < 3
pub type Tenths = Int where 0 <= it <= 400
pub type Small = Int where 0 <= it <= 6
pub type WholePercent = Int where 0 <= it <= 100
pub type FewSlots = List<Slot> where it.size <= 4

pub table Length | minutes: Int {
  hour           | 60
  half_hour      | 30
  quarter_hour   | 15
}

// What's known of all the intervals that aren't slots.
pub type Rest = absent | excused | metered

// An excusal from one slot through some of the next, with all the intervals between them.
pub data Stretch { first: Slot, more: Small }

pub data Site {
  clock: Clock,
  length: Length,
  last_feed: Feed,
  draws: [[Tenths; 3]; 24],
  unread: FewSlots,
  rest: Rest,
  corrected: List<(Slot, Tenths, Feed)>,
  excused: List<Stretch>,
  percent: WholePercent,
  look_back: Small,
  minimum_kw: Small,
  paid_cents: [u16?; 6],
}

// What's passed to `rebill`, and the site's clock.
pub data Case { account: Account, readings: List<Reading>, gaps: Gaps, clock: Clock }

pub fn Site.interval(self) -> Duration { 1m * @length.minutes }

pub fn Site.start_of(self, slot: Int) -> Moment {
  start = @clock.start_of(slot / 4)
  end = @clock.start_of(slot / 4 + 1)
  changes = [moment(@clock.since), moment(@clock.until)]
  middle = changes.first_where(change => start <= change < end) else (start + 348h)
  [start, middle - @interval(), middle, end - @interval()][slot % 4]
}

pub fn Site.reading(self, start: Moment, feed: Int, tenths: Int) -> Reading {
  Reading {
    start,
    feed: ["A", "B", "C"][feed % (@last_feed + 1)],
    kw: Draw.units(tenths * 100_000),
  }
}

// The time between the slots, as pairs of a start and an end.
fn Site.between_slots(self) -> List<(Moment, Moment)> {
  var spans = List<(Moment, Moment)>()
  for slot in 0..24 by 2 {
    spans.push((@start_of(slot) + @interval(), @start_of(slot + 1)))
  }

  spans
}

// The readings aren't in the order of their times, nor of the contract's feeds.
fn Site.readings(self) -> List<Reading> {
  var readings = List<Reading>()
  for feed in reverse 0..@last_feed + 1 {
    for slot in reverse 0..24 {
      if not @unread.has(slot) {
        readings.push(@reading(@start_of(slot), feed, @draws[slot][feed]))
      }
    }

    if @rest is not :metered { continue }
    for (start, end) in @between_slots() {
      for step in 0..(end - start) / @interval() {
        readings.push(@reading(start + @interval() * step, feed, 7))
      }
    }
  }

  readings
}

fn Site.corrections(self) -> Corrections {
  var corrections = Corrections {}
  for (slot, tenths, feed) in @corrected {
    reading = @reading(@start_of(slot), feed, tenths)
    corrections.readings.retain(other => other.start != reading.start or other.feed != reading.feed)
    corrections.readings.push(reading)
  }

  for stretch in @excused {
    end = @start_of(min(stretch.first + stretch.more, 23)) + @interval()
    corrections.excusals.push(Excusal { start: @start_of(stretch.first), end })
  }

  if @rest is :excused {
    for (start, end) in @between_slots() { corrections.excusals.push(Excusal { start, end }) }
  }

  corrections
}

pub fn Site.case(self, gaps: Gaps) -> Case {
  contract = Contract {
    time_zone: @clock.zone,
    interval_minutes: @length.minutes,
    first_month: month_at(0),
    feeds: ["A", "B", "C"][..@last_feed + 1].map(name => "{name}"),
    ratchet: Ratchet {
      percent: Hundredths(@percent),
      look_back_months: @look_back,
      minimum_kw: @minimum_kw,
    },
    rates: Map.of_pairs([(month_at(3), Millionths.units(12_345_000)), (month_at(-9), 9)]),
  }

  var account = Account { contract, paid_bills: Map(), corrections: @corrections() }
  for index, paid in reverse @paid_cents {
    if paid is some(cents) { account.paid_bills[month_at(index)] = Usd.units(cents) }
  }

  Case { account, readings: @readings(), gaps, clock: @clock }
}
