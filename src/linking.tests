import ./commitments { Totals, totals }
import ./helpers { day, read_records }

const one_generous_act = [
  "P,2026-12-01,pledge,ann,5000,,bo,",
  "A,2026-12-10,payment,ann,1000,P,,",
  "B,2027-01-10,payment,bo,1000,P,,",
  "C,2027-02-10,payment,ann,1000,P,,",
  "F,2027-03-10,payment,fund,1500,P,,",
  "MP,2027-01-05,match_pledge,acme,3000,P,,",
  "M1,2027-02-05,match,acme,1000,MP,,",
  "M2,2027-03-05,payment,acme,1000,MP,,",
]

test "a pledge, its payments, a foundation's check and a match are counted once, in any order" {
  rows = if each(true, false) { copy one_generous_act[..] } else { one_generous_act.reversed() }
  gathered = gather(read_records(rows)).sorted_by(commitment => commitment.id)
  expect gathered.map(commitment => commitment.source) == [:employer_match, :donor]
  expect totals(gathered[..1]) == Totals { received: 2000, outstanding: 1000 }
  expect totals(gathered[1..]) == Totals { received: 4500, outstanding: 500 }
}

test "a match is extra money, which is dated by the pledge that began it" {
  gathered = gather(read_records([
    "P,2026-12-01,pledge,ann,500,,,",
    "A,2027-01-10,payment,ann,100,P,,",
    "M,2027-02-05,match,acme,200,A,,",
  ]))

  expect totals(gathered) == Totals { received: 300, outstanding: 400 }
  expect gathered.all(commitment => commitment.act_date == day("2026-12-01"))
}

test "a match that arrives in two installments counts both" {
  gathered = gather(read_records([
    "G,2026-02-01,gift,ann,100,,,",
    "M1,2026-03-01,match,acme,50,G,,",
    "M2,2026-04-01,match,acme,50,G,,",
  ]))

  expect totals(gathered) == Totals { received: 200, outstanding: 0 }
}

test "a refund reopens a promise but not a gift, and a write-off takes no cash away" {
  giving = [
    "G,2026-02-01,gift,cy,50,,,",
    "P,2026-02-01,pledge,ann,900,,,",
    "A,2026-03-01,payment,ann,400,P,,",
  ]

  (adjustment, expected) = each(
    ("refund,cy,50,G", Totals { received: 400, outstanding: 500 }),
    ("refund,ann,100,A", Totals { received: 350, outstanding: 600 }),
    ("write_off,ann,100,P", Totals { received: 450, outstanding: 400 }),
    ("write_off,ann,900,P", Totals { received: 450, outstanding: 0 }),
  )

  expect totals(gather(read_records(giving + ["X,2026-04-01,{adjustment},,"]))) == expected
}
