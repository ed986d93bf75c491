import ./helpers { read_records }
import ./linking
import ./policy { MatchBasis, PledgeBasis }

test "the policy decides what counts toward the goal, and never changes the totals" {
  gathered = linking.gather(read_records([
    "P,2026-02-01,pledge,ann,1200,,,",
    "A,2026-03-01,payment,ann,1000,P,,",
    "MP,2026-03-01,match_pledge,acme,34,P,,",
    "M,2026-04-01,match,acme,30,MP,,",
  ]))

  counting = Counting { pledges: each(PledgeBasis.all), matches: each(MatchBasis.all) }
  from_donors: Amount = match counting.pledges {
    :promised => 1200
    :received => 1000
  }

  from_matches: Amount = match counting.matches {
    :promised => 34
    :received => 30
    :excluded => 0
  }

  expect measure(gathered, counting).total() == Line {
    totals: Totals { received: 1030, outstanding: 204 },
    toward_goal: from_donors + from_matches,
  }
}

test "the percentage rounds down, and can pass 100" {
  expect percent_of_goal(999.99, 1000) == 99
  expect percent_of_goal(2500, 1000) == 250
  expect percent_of_goal(92233720368547758.07, 0.01) == 922337203685477580700
}
