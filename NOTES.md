# Notes

## Open questions about the spec
The spec is a short brief. Each of these is decided as shown, and the owner may want it otherwise.

- **Does the look-back count the month being billed?** No. With a look-back of 11, a January peak
  sets a minimum for February to December. A tariff that says "the 12 months ending with this one"
  is a look-back of 11.
- **Are readings whole kilowatts, or only their sum?** Only the sum. Feeds are added exactly and
  then rounded once, a half going up. A ratcheted minimum is rounded in the same way.
- **Is a billing month a calendar month?** Yes, in the contract's time zone. Periods that run from
  one meter-read date to the next aren't supported.
- **Can the terms change?** The rate can, from any month. The ratchet can't, because a longer
  look-back would bring back a peak whose window had ended.
- **What is a paid bill?** Its demand charge alone. Energy, taxes and interest are left out.

## Rules that must always hold
1. My combined demand is my feeds added at the same interval, never their separate peaks added up.
2. I'm billed for the highest of the month's peak, the ratchet's share of a peak in the look-back
   window, and the contract's minimum, and the statement names the interval that set it.
3. A peak stops affecting my bills when its look-back window ends.
4. A ratcheted minimum never counts as a new peak.
5. Excusing an interval never raises a demand charge, and an excused interval never controls a bill.
6. Each paid bill is settled once, and its refund or charge leaves me having paid just what's due.
7. I'm never told of a refund that comes only from readings that I forgot to supply, unless I said
   that gaps are allowed.

## Other rules
- An adjustment is what's due less what was paid, so it includes any error in the original bill. A
  month that was underpaid can show a charge even though the only correction is an excusal.
- Of equal intervals, the earliest is named. A month's own peak wins a tie with a minimum, and the
  ratchet wins a tie with the contract's minimum.
- A charge is rounded to the cent once a month, a half going up.
- An excusal covers all the feeds, and has to start and end where intervals do. An interval that's
  both corrected and excused is excused.
- A month that's wholly excused needs no readings, has no peak, and is billed at its minimum.
- A corrected reading may supply a missing one, but is refused as a likely typing mistake if it's
  before or after the months of the readings. So is an excusal that's wholly before or after them,
  unless it covers time that a bill depends on.
- Intervals are counted from the start of each month. So where the clocks move by half an hour, as
  on Lord Howe Island, hourly intervals start on the half hour for the rest of that month.
- A repeated reading counts once. Two different readings, or two different corrections, for one feed
  and interval are refused.
- An interval that a bill depends on is refused if it lacks one of the feeds or has a negative
  reading, even when gaps are allowed, until it's corrected or excused. A feed that wasn't yet in
  service needs readings of zero.
- When gaps are allowed, a month that has some still needs one interval that isn't excused.
- A bill or a reading from before `first_month` is refused. If service began partway through that
  month, excuse the days before it.
- Combined demand can be at most 10,000,000 kW, and a rate at most $10,000 per kW, so that the
  arithmetic is exact. Readings and rates can have six decimal places, and a percentage two.
