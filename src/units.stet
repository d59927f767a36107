// The quantities in a power bill.
//
// The two limits are far above any real site or tariff. They let every charge, and the total of
// every month that a calendar can name, be worked out exactly in 64 bits.

pub const max_kw = 10_000_000

// Demand in whole kilowatts.
pub type Kw = Int where 0 <= it <= max_kw

pub type Hundredths = Decimal(2)
pub type Percent = Hundredths where 0 <= it <= 100

// Returns `percent` of `kw`, to the nearest kilowatt. A half is rounded up.
pub fn share_of(kw: Kw, percent: Percent) -> Kw {
  claim -5000 < result * 10_000 - kw * percent.units <= 5000
  claim result <= kw

  (kw * percent.units + 5000) / 10_000
}

expect share_of(1000, 80) == 800
expect share_of(1001, 50) == 501
expect share_of(1001, 49.99) == 500
expect share_of(max_kw, 100) == max_kw
