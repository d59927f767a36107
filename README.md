# Peak demand rebilling

Recalculates a data center's demand charges when a past peak is corrected or excused. It adds the
feeds at each interval, finds the new monthly peaks, rolls their ratcheted minimums forward, and
gives each paid month's refund or charge, with the interval that now controls it. It's a Stet
library, with a small command that drives it.

## The command

Build it, and run the example. There, a generator test in February is excused and a June reading is
corrected upward.

    $ stet build src/rebill/main.stet -o tmp/rebill
    $ tmp/rebill example/account.json example/readings.csv --allow-gaps
    Month    Peak kW  Minimum kW  Billed kW        Due        Paid        Adjustment  Controlled by
    2026-01    2,750       3,000      3,000  55,500.00   55,500.00         no change  contract minimum
    2026-02    4,400       3,000      4,400  81,400.00  111,000.00  refund 29,600.00  peak at 2026-02-24T11:30:00-06:00
    2026-03    3,300       3,520      3,520  65,120.00   88,800.00  refund 23,680.00  ratchet on 4,400 kW at 2026-02-24T11:30:00-06:00
    2026-04    3,750       3,520      3,750  69,375.00   88,800.00  refund 19,425.00  peak at 2026-04-21T15:00:00-05:00
    2026-05    3,450       3,520      3,520  65,120.00   88,800.00  refund 23,680.00  ratchet on 4,400 kW at 2026-02-24T11:30:00-06:00
    2026-06    4,100       3,000      4,100  87,125.00   82,875.00   charge 4,250.00  peak at 2026-06-23T16:00:00-05:00

    Total: refund 92,135.00

`--json` prints the statement as JSON, where a refund is negative. The exit code is 1 if the inputs
don't fit together, 2 if an option or a file can't be read, 3 if output was lost, and 141 if it
was piped to a program that stopped reading.

**The account** is a JSON file like [example/account.json](example/account.json).

| Field | Meaning |
|-|-|
| `contract.time_zone` | The IANA zone whose calendar months are billed |
| `contract.interval_minutes` | The length of an interval, which has to divide an hour |
| `contract.first_month` | When service began. No look-back window reaches before it |
| `contract.feeds` | The names of the feeds |
| `contract.ratchet` | A peak makes `percent` of itself the minimum for the next `look_back_months` months. No month is billed below the optional `minimum_kw` |
| `contract.rates` | Dollars per kW, by the month in which each rate begins |
| `paid_bills` | The demand charge that was paid, for each month to rebill |
| `corrections.excusals` | Intervals to leave out, from `start` up to but not including `end`, with an optional `reason` |
| `corrections.readings` | The right `kw` for a `feed` in the interval that begins at `start` |

**The readings** are one or more CSV files with the columns `start`, `feed` and `kw`, in any order.
A time needs its UTC offset. Every feed needs a reading for every interval that isn't excused, in
each paid month and its look-back window, since a missing peak would look like a refund. The example
is only an extract of the highest intervals, so it needs `--allow-gaps`. Leave that off for real
meter data.

Ten years of 15-minute readings on eight feeds (2.8 million rows) take about 2 seconds and 300 MB.

## The library

Add this folder to your project with `stet add DIR acme/rebilling`, where `acme` is any scope that
you like. Call [`rebill(account, readings)`](rebilling.stet), adding `gaps: :allowed` for an extract.
It returns a `Statement`, or fails with a [`Problem`](src/problem.stet). An `Account` and a `Reading`
are plain records with the fields above.

```stet
import acme/rebilling { Account, Reading, rebill }
import csv
import json

fn print_adjustments(account_json: Str, readings_csv: Str) {
  account = json.decode_strict<Account>(account_json)
  statement = rebill(account, csv.decode<Reading>(readings_csv, ','))
  for line in statement.lines {
    Console.print("{line.bill.month}: {line.adjustment}")
    if line.demand.control is :ratchet(peak) { Console.print("  held up by {peak.start}") }
  }
}
```

## What's proved, and what's only tested

These are proved of `rebill`, from the account and the readings that you give it. The terms that the
claims use are in [src/rules.stet](src/rules.stet).

- An interval's demand is every feed's reading for that same interval, added exactly and rounded to
  the nearest kilowatt. Where there's a corrected reading, that's the one used.
- A month is billed for the highest of its own peak, the ratchet's share of a peak in its look-back
  window, and the contract's minimum. No interval that has readings and isn't excused is overlooked.
- An interval that's named is a measured one that isn't excused, and gives exactly the billed demand.
  So a ratcheted minimum never counts as a new peak.
- The Peak column is the month's highest interval that isn't excused. The Minimum column is the
  higher of the ratcheted minimum, to the nearest kilowatt, and the contract's.
- Each paid bill gets one line, at its month's rate and to the nearest cent. What was paid plus the
  adjustment is what's due, and the total is the sum of the adjustments.
- An account is refused if it has one of the faults in [src/problem.stet](src/problem.stet), and
  never otherwise. In particular, unless gaps are allowed, it's refused if an interval that a bill
  depends on has no readings and isn't excused.
- It always ends, and never panics, unless memory runs out.

These compare two calls with the same contract, neither of which is refused. They're in
[src/promises.stet](src/promises.stet).

- Excusing more time never raises a demand charge.
- No reading, correction or excusal outside a month and its look-back window affects its charge.
- Unless gaps were allowed, supplying readings that were left out changes no charge.

**Where the proofs stop.** They rely on the claims of Stet's own libraries, and take its time zone
data as given. For the years 1 to 9997, it's proved that a month runs from when the clock in the
contract's zone first reaches it until the next one begins, and that each of its intervals is
recognized. Outside those years, that's only tested. With gaps allowed, nothing can show that a
missing interval wasn't the peak.

**Checked at run time.** The limits on the account's own values, such as a percentage of at most 100
or a feed that's listed only once, are checked as the account is read or built.

**Only tested:** which interval or minimum is named in a tie, which reason a refusal gives, how long
it takes, and all of the command, including reading the files and printing.

The tests compare whole statements and refusals with a plain model, on generated accounts. Those have
clock changes, one to three feeds, three lengths of interval, long excusals, gaps, and planted
mistakes. Scripts compare the command's JSON with a separate calculation on ten years of readings,
time it with long lists of excusals, corrections and feeds, and use the library from another project.

[NOTES.md](NOTES.md) has the choices that were made where the spec is silent.
