// Compares the whole library with a slow, plain model of the spec, which shares no code with it.
import ./mistakes { Mistake, make }
import ./ratchet { Control, Demand }
import ../rebilling { Gaps, Interval, Line, Problem, Reading, Statement, rebill }
import ./sites { Case, Site, Stretch, month_at }
import ./statement { Bill }
import ./units { Usd }

// A month's highest interval that isn't excused, and every reason to refuse the month.
data Survey { peak: Interval? = none, problems: List<Problem> = [] }

// Each interval's draws in millionths of a kilowatt, by feed.
type Draws = Map<Moment, Map<Text, Int>>

fn corrected_draws(case: Case) -> Draws {
  var draws = Draws()
  for reading in case.readings + case.account.corrections.readings {
    draws.get_or_insert(reading.start, Map())[reading.feed] = reading.kw.units
  }

  draws
}

fn survey(case: Case, draws: Draws, index: Int) -> Survey {
  terms = case.account.contract
  if month_at(index) < terms.first_month { return Survey {} }

  first = case.clock.start_of(index)
  length = 1m * terms.interval_minutes
  var found = Survey {}, first_gap: Moment? = none
  for step in 0..(case.clock.start_of(index + 1) - first) / length {
    start = first + length * step
    if case.account.corrections.excusals.any(each => each.start <= start < each.end) { continue }
    by_feed = draws.get(start) else {
      first_gap = first_gap else start
      continue
    }

    for feed in terms.feeds {
      match by_feed.get(feed) {
        none => found.problems.push(:missing_reading(feed, case.clock.text(start)))
        some(draw) if draw < 0 =>
          found.problems.push(:negative_reading(feed, case.clock.text(start)))
        some(_) => {}
      }
    }

    kw = (by_feed.values().sum() + 500_000) / 1_000_000
    if kw > 10_000_000 {
      found.problems.push(:demand_too_high(case.clock.text(start)))
      continue
    }

    if kw > (found.peak?.kw else -1) { found.peak = Interval { start, month: month_at(index), kw } }
  }

  if first_gap is some(gap) and found.peak is none {
    found.problems.push(:missing_month(month_at(index)))
  } else if first_gap is some(gap) and case.gaps is :refused {
    found.problems.push(:missing_interval(case.clock.text(gap)))
  }

  found
}

// The months that a bill depends on, ending with its own.
fn window(case: Case, surveys: [Survey], index: Int) -> [Survey] {
  surveys[max(0, index - case.account.contract.ratchet.look_back_months)..index + 1]
}

fn demand(case: Case, months: [Survey]) -> Demand {
  ratchet = case.account.contract.ratchet
  peak = months[months.size - 1].peak
  var highest: Interval? = none
  for earlier in months[..months.size - 1] {
    if (earlier.peak?.kw else -1) > (highest?.kw else -1) { highest = earlier.peak }
  }

  ratcheted = highest.map(each => (each.kw * ratchet.percent.units + 5000) / 10_000) else -1
  minimum_kw = max(ratcheted, ratchet.minimum_kw)
  billed_kw = max(peak?.kw else 0, minimum_kw)
  control: Control = if peak is some(own) and own.kw == billed_kw {
    :peak(own)
  } else if highest is some(earlier) and ratcheted == billed_kw {
    :ratchet(earlier)
  } else {
    :contract_minimum
  }

  Demand { peak, minimum_kw, billed_kw, control }
}

// When each month begins, from the one before the six months to the second after them.
fn month_starts(case: Case) -> List<Moment> { List.filled_by(9, at => case.clock.start_of(at - 1)) }

fn month_index(starts: [Moment], at: Moment) -> Int { starts.count(start => start <= at) - 2 }

// Every zone here is off UTC by whole half hours, and shifts by a whole hour.
fn is_on_the_grid(case: Case, starts: [Moment], at: Moment) -> Bool {
  (at - starts[0]) % (1m * case.account.contract.interval_minutes) == 0s
}

fn misfits(case: Case, starts: [Moment], readings: [Reading]) -> List<Problem> {
  var problems = List<Problem>(), seen = Map<(Moment, Text), Int>()
  for reading in readings {
    if not case.account.contract.feeds.has(reading.feed) {
      problems.push(:unknown_feed(reading.feed))
    }

    if not is_on_the_grid(case, starts, reading.start) {
      problems.push(:off_the_grid(case.clock.text(reading.start)))
    }

    if seen.get_or_insert((reading.start, reading.feed), reading.kw.units) != reading.kw.units {
      problems.push(:conflicting_readings(reading.feed, case.clock.text(reading.start)))
    }
  }

  problems
}

fn is_depended_on(case: Case, index: Int) -> Bool {
  terms = case.account.contract
  month_at(index) >= terms.first_month
    and any later in index..index + terms.ratchet.look_back_months + 1 {
      case.account.paid_bills.has(month_at(later))
    }
}

// The reasons to refuse a case before any month is surveyed.
fn input_problems(case: Case) -> List<Problem> {
  terms = case.account.contract
  corrections = case.account.corrections
  starts = month_starts(case)
  var problems = misfits(case, starts, case.readings) + misfits(case, starts, corrections.readings)
  if terms.time_zone != case.clock.zone { problems.push(:unknown_time_zone(terms.time_zone)) }

  read = Set.of(case.readings.map(reading => month_index(starts, reading.start))).keys()
  for index in read {
    if month_at(index) < terms.first_month { problems.push(:before_service(month_at(index))) }
  }

  var spans = corrections.readings.map(reading => (reading.start, reading.start))
  for excusal in corrections.excusals {
    if excusal.end <= excusal.start {
      problems.push(:empty_excusal(case.clock.text(excusal.start)))
    }

    for bound in [excusal.start, excusal.end] {
      if not is_on_the_grid(case, starts, bound) {
        problems.push(:off_the_grid(case.clock.text(bound)))
      }
    }

    last = excusal.end - 1s
    (first_index, last_index) = (month_index(starts, excusal.start), month_index(starts, last))
    if not any index in first_index..last_index + 1 { is_depended_on(case, index) } {
      spans.push((excusal.start, last))
    }
  }

  for (first, last) in spans {
    if read.all(index => month_index(starts, last) < index)
        or read.all(index => month_index(starts, first) > index) {
      problems.push(:stray_correction(case.clock.text(first)))
    }
  }

  problems
}

// Returns the statement, and every reason to refuse the case instead.
fn model(case: Case) -> (Statement, List<Problem>) {
  terms = case.account.contract
  draws = corrected_draws(case)
  surveys = List.filled_by(6, index => survey(case, draws, index))
  var expected = Statement { lines: [], total: 0 }, problems = input_problems(case)
  for index in 0..6 {
    paid = case.account.paid_bills.get(month_at(index)) else continue
    months = window(case, surveys, index)
    for month in months { problems.extend(month.problems) }

    if month_at(index) < terms.first_month { problems.push(:before_service(month_at(index))) }
    since = terms.rates.keys().filter(month => month <= month_at(index)).max() else {
      problems.push(:no_rate(month_at(index)))
      continue
    }

    bill = Bill { month: month_at(index), rate: terms.rates[since], paid }
    billed = demand(case, months)
    due = Usd.units((billed.billed_kw * bill.rate.units + 5000) / 10_000)
    expected.lines.push(Line { bill, demand: billed, due, adjustment: due - paid })
    expected.total += due - paid
  }

  (expected, problems)
}

fn rebilled(case: Case) -> Statement { rebill(case.account, case.readings, case.gaps) }

// If there are several reasons to refuse a case, the library may give any of them.
fn expect_agreement(case: Case) {
  (expected, problems) = model(case)
  found = rebilled(case) catch problem {
    expect problems.has(problem)
    return
  }

  expect problems == []
  expect found == expected
}

test "rebilling agrees with the model" (site: Site, gaps: Gaps) {
  expect_agreement(site.case(gaps))
}

test "a mistake is refused just when the model refuses it, and for one of its reasons" (
  site: Site,
  gaps: Gaps,
  mistake: Mistake,
) {
  var case = site.case(gaps)
  make(mistake, site, edit case)
  expect_agreement(case)
}

test "excusing one more stretch never raises a charge" (site: Site, gaps: Gaps, stretch: Stretch) {
  more = Site { ..site, excused: site.excused + [stretch] }
  before = rebilled(site.case(gaps)) catch _ { return }
  after = rebilled(more.case(gaps)) catch problem {
    // Only an extract can be left with nothing to bill from.
    expect gaps is :allowed and problem is :missing_month(_)
    return
  }

  for at, line in after.lines { expect line.due <= before.lines[at].due }
}

type MonthIndex = Int where 0 <= it < 6

// Every month is paid, so a bill depends on each excusal, and none can be a typing mistake.
test "leaving out the readings of excused time changes nothing" (
  site: Site,
  gaps: Gaps,
  outage: MonthIndex,
) {
  excused = site.excused + [Stretch { first: 4 * outage, more: 3 }]
  var case = Site { ..site, excused, corrected: [], paid_cents: [0; 6] }.case(gaps)
  before = rebilled(case) catch _ { return }

  excusals = copy case.account.corrections.excusals
  case.readings.retain(reading => not excusals.any(each => each.start <= reading.start < each.end))
  expect rebilled(case) == before
}

test "once a statement is paid, rebilling again changes nothing" (site: Site, gaps: Gaps) {
  var case = site.case(gaps)
  first = rebilled(case) catch _ { return }
  for line in first.lines { case.account.paid_bills[line.bill.month] += line.adjustment }
  expect rebilled(case).lines.all(line => line.adjustment == 0)
}
