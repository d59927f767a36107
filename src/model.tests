// Compares the whole library with a slow, plain model of the spec, on a small site: two feeds, six
// months across a new year, and readings in just the first and last hour of each month.
import ./meters { Draw }
import ./rebilling { Account, Contract, Corrections, Excusal, Ratchet, Reading, rebill }
import ./samples { moment, month }
import ./units { Hundredths, Millionths, Usd }

const months: [Str; 6] = ["2025-10", "2025-11", "2025-12", "2026-01", "2026-02", "2026-03"]
const last_days = [31, 30, 31, 31, 28, 31]
const feeds: [Str; 2] = ["A", "B"]

// Slots 0 and 1 are the first month's two hours, and so on.
type Slot = Int where 0 <= it < 12
type Feed = Int where 0 <= it < 2
type Tenths = Int where 0 <= it <= 400
type Small = Int where 0 <= it <= 6
type WholePercent = Int where 0 <= it <= 100

data Site {
  draws: [[Tenths; 2]; 12],
  corrected: List<(Slot, Feed, Tenths)>,
  excused: List<Slot>,
  percent: WholePercent,
  look_back: Small,
  minimum_kw: Small,
  paid_cents: [u16?; 6],
}

fn start_of(slot: Int) -> Moment {
  hour = if slot % 2 == 0 { "01T00" } else { "{last_days[slot / 2]}T23" }
  moment("{months[slot / 2]}-{hour}:00:00+09:00")
}

// An extract needs one interval in each month that isn't excused, so these hours read zero.
fn quiet_hour(index: Int) -> Moment { moment("{months[index]}-15T00:00:00+09:00") }

fn reading(start: Moment, feed: Int, tenths: Int) -> Reading {
  Reading { start, feed: feeds[feed], kw: Draw.units(tenths * 100_000) }
}

fn Site.readings(self) -> List<Reading> {
  var readings = List<Reading>()
  for feed in 0..2 {
    for slot in reverse 0..12 {
      readings.push(reading(start_of(slot), feed, @draws[slot][feed]))
    }

    for index in 0..6 { readings.push(reading(quiet_hour(index), feed, 0)) }
  }

  readings
}

fn Site.draw(self, slot: Int, feed: Int) -> Int {
  for (at, which, tenths) in @corrected {
    if at == slot and which == feed { return tenths }
  }

  @draws[slot][feed]
}

fn Site.account(self) -> Account {
  var account = Account {
    contract: Contract {
      time_zone: "Asia/Tokyo",
      interval_minutes: 60,
      first_month: month(months[0]),
      feeds: ["A", "B"],
      ratchet: Ratchet {
        percent: Hundredths(@percent),
        look_back_months: @look_back,
        minimum_kw: @minimum_kw,
      },
      rates: Map.of_pairs([
        (month("2026-01"), Millionths.units(12_345_000)),
        (month("2020-01"), 9),
      ]),
    },
    paid_bills: Map(),
    corrections: Corrections {
      readings: @corrected.map(
        ((slot, feed, _)) => reading(start_of(slot), feed, @draw(slot, feed))
      ),
      excusals: @excused.map(slot => Excusal { start: start_of(slot), end: start_of(slot) + 1h }),
    },
  }

  for index, paid in reverse @paid_cents {
    if paid is some(cents) { account.paid_bills[month(months[index])] = Usd.units(cents) }
  }

  account
}

// The month's highest interval that isn't excused, and of equal ones the earliest.
fn Site.peak(self, index: Int) -> (Int, Moment) {
  var peak = (-1, Moment.epoch())
  for slot in [2 * index, -1, 2 * index + 1] {
    if slot < 0 {
      if peak.0 < 0 { peak = (0, quiet_hour(index)) }
    } else if not @excused.any(excused => excused == slot) {
      kw = (@draw(slot, 0) + @draw(slot, 1) + 5) / 10
      if kw > peak.0 { peak = (kw, start_of(slot)) }
    }
  }

  peak
}

// The month's billed kilowatts, and the interval that controls them.
fn Site.billed(self, index: Int) -> (Int, Moment?) {
  var highest = (-1, Moment.epoch())
  for earlier in max(0, index - @look_back)..index {
    if @peak(earlier).0 > highest.0 { highest = @peak(earlier) }
  }

  ratcheted = if highest.0 < 0 { -1 } else { (highest.0 * @percent + 50) / 100 }
  (own, start) = @peak(index)
  kw = max(own, max(ratcheted, @minimum_kw))
  (kw, if kw == own { start } else if kw == ratcheted { highest.1 } else { none })
}

test "rebilling agrees with the model" (site: Site) {
  var expected = List<(Text, Int, Moment?, Int)>()
  for index, paid in site.paid_cents {
    cents = paid else continue
    (kw, start) = site.billed(index)
    due = if index < 3 { kw * 900 } else { (kw * 12_345 + 5) / 10 }
    expected.push((months[index], kw, start, due - cents))
  }

  rebilled = rebill(site.account(), site.readings(), :allowed)
  found = rebilled.lines.map(line => {
    start: Moment? = match line.demand.control {
      :peak(interval) | :ratchet(interval) => interval.start
      :contract_minimum => none
    }

    ("{line.bill.month}", Int(line.demand.billed_kw), start, line.adjustment.units)
  })

  expect found == expected
  expect rebilled.total.units == expected.sum(line => line.3)
}

test "excusing one more interval never raises a charge" (site: Site, slot: Slot) {
  more = Site { ..site, excused: site.excused + [slot] }
  before = rebill(site.account(), site.readings(), :allowed)
  after = rebill(more.account(), site.readings(), :allowed)
  for at, line in after.lines { expect line.due <= before.lines[at].due }
}

test "once a statement is paid, rebilling again changes nothing" (site: Site) {
  var account = site.account()
  for line in rebill(account, site.readings(), :allowed).lines {
    account.paid_bills[line.bill.month] += line.adjustment
  }

  expect rebill(account, site.readings(), :allowed).lines.all(line => line.adjustment == 0)
}
