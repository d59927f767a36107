import ./src/meters { Draw }
import ./src/samples { moment, month, noon, small_contract }

fn at_noon(day: Str, feed: Str, kw: Draw) -> Reading {
  Reading { start: moment("{day}T12:00:00Z"), feed, kw }
}

// Each feed has its own peak in January, but they're highest together on the 20th.
fn extract() -> List<Reading> {
  days: List<(Text, Draw, Draw)> = [
    ("2026-01-05", 700, 100),
    ("2026-01-06", 100, 650),
    ("2026-01-20", 500, 500),
    ("2026-02-05", 200, 200),
    ("2026-03-05", 300, 400),
    ("2026-04-05", 300, 300),
  ]
  days.flat_map(((day, a, b)) => [at_noon(day, "A", a), at_noon(day, "B", b)])
}

fn account(corrections: Corrections = Corrections {}) -> Account {
  paid_bills = Map<YearMonth, Charge>.of_pairs([
    (month("2026-01"), 10_000),
    (month("2026-02"), 8000),
    (month("2026-03"), 8000),
    (month("2026-04"), 6000),
  ])
  Account { contract: small_contract(), paid_bills, corrections }
}

fn excusing(start: Str, end: Str) -> Account {
  account(Corrections { excusals: [Excusal { start: moment(start), end: moment(end) }] })
}

fn adjustments(rebilled: Statement) -> Text {
  rebilled.lines.map(line => "{line.adjustment}").join(" ") + " = {rebilled.total}"
}

test "with no corrections, bills that were right stay as they are" {
  expect adjustments(rebill(account(), extract(), :allowed)) == "0.00 0.00 0.00 0.00 = 0.00"
  expect rebill(Account { ..account(), paid_bills: Map() }, []) == Statement { lines: [], total: 0 }
}

test "an excused generator test hands control to the next highest interval" {
  rebilled = rebill(excusing("2026-01-20T12:00:00Z", "2026-01-20T13:00:00Z"), extract(), :allowed)
  expect adjustments(rebilled) == "-2000.00 -1600.00 -1000.00 0.00 = -4600.00"
  expect rebilled.lines[1].demand.control == :ratchet(noon("2026-01-05", 800))
  expect rebilled.lines[2].demand.control == :peak(noon("2026-03-05", 700))
}

test "a reading that's corrected upward is charged for until its window ends" {
  raised = account(Corrections { readings: [at_noon("2026-01-06", "A", 600)] })
  rebilled = rebill(raised, extract(), :allowed)
  expect adjustments(rebilled) == "2500.00 2000.00 2000.00 0.00 = 6500.00"
  expect rebilled.lines[2].demand.control == :ratchet(noon("2026-01-06", 1250))
}

test "gaps are refused unless the caller allows them" {
  expect rebill(account(), extract()) fails :missing_interval("2026-01-01T00:00:00+00:00")
}

test "a correction that can't be what was meant is refused" {
  expect rebill(
    excusing("2026-01-20T12:00:00Z", "2026-01-20T12:00:00Z"),
    extract(),
    :allowed,
  ) fails :empty_excusal(_)
  expect rebill(
    excusing("2026-01-20T12:00:00Z", "2026-01-20T12:50:00Z"),
    extract(),
    :allowed,
  ) fails :off_the_grid("2026-01-20T12:50:00+00:00")
  expect rebill(
    excusing("2025-12-31T23:00:00Z", "2026-01-01T00:00:00Z"),
    extract(),
    :allowed,
  ) fails :stray_correction(_)

  next_year = account(Corrections { readings: [at_noon("2027-01-06", "A", 600)] })
  expect rebill(next_year, extract(), :allowed) fails :stray_correction(_)
}

test "a contract that doesn't fit the readings is refused" {
  expect rebill(account(), extract() + [at_noon("2025-12-31", "A", 1)]) fails :before_service(_)

  var lost = account()
  lost.contract.time_zone = "Mars/Olympus"
  expect rebill(lost, extract()) fails :unknown_time_zone("Mars/Olympus")
}

// The extract, less one month's readings.
fn extract_without(lost: Str) -> List<Reading> {
  extract().filter(reading => not time.format(reading.start).starts_with(lost))
}

test "a wholly excused month needs no readings, even if it's the first or the last" {
  january = excusing("2026-01-01T00:00:00Z", "2026-02-01T00:00:00Z")
  expect adjustments(rebill(january, extract_without("2026-01"), :allowed))
    == "-10000.00 -4000.00 -1000.00 0.00 = -15000.00"

  april = excusing("2026-04-01T00:00:00Z", "2026-05-01T00:00:00Z")
  expect adjustments(rebill(april, extract_without("2026-04"), :allowed))
    == "0.00 0.00 0.00 -400.00 = -400.00"
}

test "a corrected reading can't stand in for a last month whose readings were forgotten" {
  april = [at_noon("2026-04-05", "A", 1), at_noon("2026-04-05", "B", 1)]
  corrected = account(Corrections { readings: april })
  expect rebill(corrected, extract_without("2026-04"), :allowed) fails :stray_correction(_)
}
