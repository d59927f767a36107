// The quantities in a power bill.
//
// The limits on demand and rates are far above any real site or tariff. They let every charge, and
// the total of every month that a calendar can name, be worked out exactly in 64 bits.

pub const max_kw = 10_000_000

// Demand in whole kilowatts.
pub type Kw = Int where 0 <= it <= max_kw

pub type Hundredths = Decimal(2)
pub type Percent = Hundredths where 0 <= it <= 100

pub type Usd = Decimal(2)

// A month's demand charge. The most that it can be is the most kilowatts at the highest rate.
pub type Charge = Usd where 0 <= it <= 100_000_000_000

// Dollars for each billed kilowatt.
pub type Millionths = Decimal(6)
pub type Rate = Millionths where 0 <= it <= 10_000

// Returns `percent` of `kw`, to the nearest kilowatt. A half is rounded up.
pub fn share_of(kw: Kw, percent: Percent) -> Kw {
  claim -5000 < result * 10_000 - kw * percent.units <= 5000
  claim result <= kw

  (kw * percent.units + 5000) / 10_000
}

expect share_of(1000, 80) == 800
expect share_of(1001, 50) == 501
expect share_of(1001, 49.99) == 500
expect share_of(max_kw, 100) == max_kw

// Returns the price of `kw` at `rate`, to the nearest cent. A half is rounded up.
pub fn charge_for(kw: Kw, rate: Rate) -> Charge {
  claim -5000 < result.units * 10_000 - kw * rate.units <= 5000

  Usd.units((kw * rate.units + 5000) / 10_000)
}

expect charge_for(800, 18.5) == 14_800
expect charge_for(1, 0.005) == 0.01
expect charge_for(1, 0.004999) == 0
expect charge_for(max_kw, 10_000) == 100_000_000_000
