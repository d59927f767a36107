import ./samples { month, noon }

const ratchet = Ratchet { percent: 80, look_back_months: 2 }

test "a peak sets a minimum until its window ends, across a new year" {
  spike = noon("2025-11-10", 1000)
  peaks = [noon("2025-10-10", 100), spike, noon("2025-12-10", 300), noon("2026-01-10", 200)]
  expect ratchet.demand(month("2025-10"), peaks).billed_kw == 100
  expect ratchet.demand(month("2025-11"), peaks).control == :peak(spike)
  expect ratchet.demand(month("2026-01"), peaks)
    == Demand { peak: peaks[3], minimum_kw: 800, billed_kw: 800, control: :ratchet(spike) }

  // December was billed for 800 kW, but it's the measured 300 kW that rolls forward.
  expect ratchet.demand(month("2026-02"), peaks)
    == Demand { peak: none, minimum_kw: 240, billed_kw: 240, control: :ratchet(peaks[2]) }
}

test "with no look-back, a peak affects only its own month" {
  peaks = [noon("2026-01-10", 1000), noon("2026-02-10", 100)]
  expect Ratchet { ..ratchet, look_back_months: 0 }.demand(month("2026-02"), peaks).billed_kw == 100
}

test "the contract's minimum applies when the peaks are lower" {
  peaks = [noon("2026-01-10", 1000), noon("2026-02-10", 100)]
  expect Ratchet { ..ratchet, minimum_kw: 801 }.demand(month("2026-02"), peaks)
    == Demand { peak: peaks[1], minimum_kw: 801, billed_kw: 801, control: :contract_minimum }
  expect ratchet.demand(month("2026-02"), []).control == :contract_minimum
}

test "a tie goes to the month's own peak, and then to the earliest peak in the window" {
  tied = Ratchet { ..ratchet, minimum_kw: 800 }
  peaks = [noon("2026-01-10", 1000), noon("2026-02-10", 1000), noon("2026-03-10", 800)]
  expect tied.demand(month("2026-03"), peaks).control == :peak(peaks[2])
  expect tied.demand(month("2026-03"), peaks[..2]).control == :ratchet(peaks[0])
}
