# Notes

## Open questions about the spec
The spec is a short brief. Each of these is decided as shown, and the owner may want it otherwise.

- **Does the look-back count the month being billed?** No. With a look-back of 11, a January peak
  sets a minimum for February to December. A tariff that says "the 12 months ending with this one"
  is a look-back of 11.
- **Are readings whole kilowatts, or only their sum?** Only the sum. Feeds are added exactly and
  then rounded once, a half going up. A ratcheted minimum is rounded in the same way.
- **Is a billing month a calendar month?** Yes, in the contract's time zone. Periods that run from
  one meter-read date to the next aren't supported.
- **Can the terms change?** The rate can, from any month. The ratchet can't, because a longer
  look-back would bring back a peak whose window had ended.
- **What is a paid bill?** Its demand charge alone. Energy, taxes and interest are left out.
- **Should a very long excusal be questioned?** It isn't. One whose end has the wrong year excuses
  every month after its start, and those are refunded down to their minimums. The only sign is a
  "-" under Peak. The alternative is to refuse one that ends after the last bill and reading.
- **Should a month be allowed to be missing between two paid bills?** It is. It gets no line, and its
  refund or charge isn't in the total. The alternative is to refuse the account.
- **Must a readings file end with a line break?** No, as CSV doesn't require one. So a file that's
  cut off inside its last number is read as it stands, 1900 as 19, which can give a false refund.
  Requiring one would catch that, and refuse some whole files.
- **Can a correction or an excusal settle two readings that disagree?** No. Two different readings,
  or two different corrections, for one feed and interval are always refused, so one has to be
  deleted. The alternative is to ignore the readings of an interval that's corrected or excused.
- **Can a feed export power?** No. A negative reading is taken for a meter fault, so a site with its
  own generation has to give zero there. The alternative is to net it against the other feeds.
- **With gaps allowed, can corrections be a month's only readings?** Yes, between two months that
  have readings. So a forgotten month can go unnoticed if every feed is corrected in one of its
  intervals. The alternative is to need one metered reading in each month.
- **What if the clocks move by half an hour, as on Lord Howe Island?** Intervals are counted from the
  start of each month. So 15-minute and 30-minute readings work, but hourly ones are refused across
  the change. Accepting them needs the utility's rule for the half hour that's left over.

## Rules that must always hold
1. My combined demand is my feeds added at the same interval, never their separate peaks added up.
2. I'm billed for the highest of the month's peak, the ratchet's share of a peak in the look-back
   window, and the contract's minimum, and the statement names the interval that set it.
3. A peak stops affecting my bills when its look-back window ends.
4. A ratcheted minimum never counts as a new peak.
5. Excusing an interval never raises a demand charge, and an excused interval never controls a bill.
6. Each paid bill is settled once, and its refund or charge leaves me having paid just what's due.
7. I'm never told of a refund that comes only from readings that I forgot to supply, unless I said
   that gaps are allowed.

## Other rules
- An adjustment is what's due less what was paid, so it includes any error in the original bill. A
  month that was underpaid can show a charge even though the only correction is an excusal.
- Of equal intervals, the earliest is named. A month's own peak wins a tie with a minimum, and the
  ratchet wins a tie with the contract's minimum.
- A charge is rounded to the cent once a month, a half going up.
- An excusal covers all the feeds, and has to start and end where intervals do. An interval that's
  both corrected and excused is excused.
- A month that's wholly excused needs no readings, has no peak, and is billed at its minimum.
- A corrected reading may supply a missing one, but is refused as a likely typing mistake if it's
  before or after the months of the readings. So is an excusal that's wholly before or after them,
  unless it covers time that a bill depends on.
- A repeated reading counts once.
- An interval that a bill depends on is refused if it lacks one of the feeds or has a negative
  reading, even when gaps are allowed, until it's corrected or excused. A feed that wasn't yet in
  service needs readings of zero.
- When gaps are allowed, a month that has some still needs one interval that isn't excused.
- A bill or a reading from before `first_month` is refused. If service began partway through that
  month, excuse the days before it.
- Combined demand can be at most 10,000,000 kW, and a rate at most $10,000 per kW, so that the
  arithmetic is exact. Readings and rates can have six decimal places, and a percentage two.
