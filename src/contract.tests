import ./samples { month, small_contract }

fn paid_in(months: [Str]) -> Map<YearMonth, Charge> { Map.of(months, each => (month(each), 100)) }

test "bills are put in order, and each gets the rate of its own month" {
  var contract = small_contract()
  contract.rates[month("2027-01")] = 30
  contract.rates[month("2026-06")] = 20
  expect contract.bills(paid_in(["2026-12", "2026-05", "2026-06"])) == [
    Bill { month: month("2026-05"), rate: 10, paid: 100 },
    Bill { month: month("2026-06"), rate: 20, paid: 100 },
    Bill { month: month("2026-12"), rate: 20, paid: 100 },
  ]
}

test "a bill from before the service or the first rate is refused" {
  expect small_contract().bills(paid_in(["2025-12"])) fails :before_service(_)

  earlier = Contract { ..small_contract(), first_month: month("2025-01") }
  expect earlier.bills(paid_in(["2025-12"])) fails :no_rate(_)
}

test "a contract needs a feed, and can't list one twice" {
  expect Feeds.of([]) is none
  expect Feeds.of(["A", "B", "A"]) is none
}
