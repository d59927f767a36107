#!/bin/sh
# Uses the library as another project would: adds it as a package, builds an account in code, and
# takes the statement apart.
set -eu

library=$(cd "$(dirname "$0")/.." && pwd)
project=$(mktemp -d)
trap 'rm -rf "$project"' EXIT
cd "$project"

stet new . tool empty
stet add "$library" acme/rebilling

cat > src/main.stet <<'STET'
import acme/rebilling {
  Account, Charge, Contract, Control, Corrections, Excusal, Problem, Ratchet, Reading, Usd, rebill,
}
import time { YearMonth }

fn moment(text: Str) -> Moment { time.parse(text) else panic("not a time") }

fn describe(adjustment: Usd, control: Control) -> Text {
  match control {
    :peak(own) => "{adjustment} by a peak of {own.kw}"
    :ratchet(earlier) => "{adjustment} by the ratchet on {earlier.kw}"
    :contract_minimum => "{adjustment} by the contract"
  }
}

fn main() {
  (january, february) = (YearMonth { year: 2026, month: 1 }, YearMonth { year: 2026, month: 2 })
  generator_test = Excusal {
    start: moment("2026-01-05T12:00:00Z"),
    end: moment("2026-01-05T13:00:00Z"),
  }
  account = Account {
    contract: Contract {
      time_zone: "UTC",
      interval_minutes: 60,
      first_month: january,
      feeds: ["A"],
      ratchet: Ratchet { percent: 80, look_back_months: 11 },
      rates: Map.of_pairs([(january, 10)]),
    },
    paid_bills: Map<YearMonth, Charge>.of_pairs([(january, 9000), (february, 7200)]),
    corrections: Corrections { excusals: [generator_test] },
  }
  readings = [
    Reading { start: generator_test.start, feed: "A", kw: 900 },
    Reading { start: moment("2026-01-06T12:00:00Z"), feed: "A", kw: 500 },
    Reading { start: moment("2026-02-06T12:00:00Z"), feed: "A", kw: 300 },
  ]

  for line in rebill(account, readings, gaps: :allowed).lines {
    Console.print("{line.bill.month}: {describe(line.adjustment, line.demand.control)}")
  }

  _ = rebill(account, readings) catch Problem.missing_interval(at) {
    Console.print("gap at {at}")
    return
  }
}
STET

stet run src/main.stet > printed
diff - printed <<'TEXT'
2026-01: -4000.00 by a peak of 500
2026-02: -3200.00 by the ratchet on 500
gap at 2026-01-01T00:00:00+00:00
TEXT
