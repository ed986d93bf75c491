import ./helpers { day, donor }

fn pledge(promised: Amount, paid: [Amount]) -> Commitment {
  date = day("2026-02-01")
  payments = paid.map(amount => Payment { date, payer: donor("ann"), amount, is_anonymous: false })
  Commitment {
    id: "P",
    source: :donor,
    donor: donor("ann"),
    act_date: date,
    promised,
    payments,
    is_anonymous: false,
  }
}

test "payments turn a promise into cash, and the committed total stays the same" {
  expect totals([pledge(900, [])]) == Totals { received: 0, outstanding: 900 }
  expect totals([pledge(900, [300, 0.01])]) == Totals { received: 300.01, outstanding: 599.99 }
  expect totals([pledge(900, [300, 300, 300])]) == Totals { received: 900, outstanding: 0 }
}

test "only the part of a payment beyond its pledge is new money" {
  expect totals([pledge(900, [600, 350])]).committed() == 950
}

test "an overpaid pledge doesn't settle another" {
  expect totals([pledge(100, [150]), pledge(100, [])]) == Totals { received: 150, outstanding: 100 }
}

test "no commitments add up to nothing" { expect totals([]).committed() == 0 }
