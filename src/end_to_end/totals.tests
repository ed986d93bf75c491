// The reports on money: progress, promises and credit.
import server/scenarios
import ../appeal { Files }
import ../helpers { columns, small_appeal, small_policy }
import ../main { example, printed, run_with }
import ../policy { Counting }

test "progress prints the example's totals, and how near they are to the goal" with scenarios {
  report = """
    Riverside Library Annual Fund: progress
    2026-01-01 to 2026-12-31

                       Received  Outstanding  Committed  Toward goal
    Donors            11,850.00     1,000.00  12,850.00    12,850.00
    Employer matches   2,600.00     1,000.00   3,600.00     2,600.00
    Total             14,450.00     2,000.00  16,450.00    15,450.00

    [########################................] 61%
    Goal 25,000.00: 9,550.00 to go
    """

  expect run_with(example, "progress fund") == printed(report)
}

test "a goal that's been reached or passed fills the bar" with scenarios {
  (goal, ending) = each(
    ("15450", "100%\nGoal 15,450.00: reached exactly\n"),
    ("10000", "154%\nGoal 10,000.00: 5,450.00 over\n"),
  )

  files = Files { ..example, policy: example.policy.replace("25000", goal) }
  expect run_with(files, "progress fund").stdout.ends_with("[{"#".repeat(40)}] {ending}")
}

test "promises lists the example's unpaid pledge and match" with scenarios {
  report = """
    Riverside Library Annual Fund: promises outstanding (confidential: includes anonymous gifts)
    2026-01-01 to 2026-12-31

    Record  Kind    Donor       Promised  Received  Outstanding
    7       pledge  Ann Lee     6,000.00  5,000.00     1,000.00
    12      match   Acme Tools  3,000.00  2,000.00     1,000.00
    Total                       9,000.00  7,000.00     2,000.00
    """

  expect run_with(example, "promises fund") == printed(report)
}

test "credit gives what each of the example's donors paid, owes and earned" with scenarios {
  report = """
    Riverside Library Annual Fund: credit by donor (confidential: includes anonymous gifts)
    2026-01-01 to 2026-12-31

    Id       Donor                       Paid      Owes  Recognition
    acme     Acme Tools              2,600.00  1,000.00     2,600.00
    eva      Eva Évora               5,150.00      0.00     5,150.00
    leefund  Lee Family Foundation   2,000.00      0.00     2,000.00
    ann      Ann Lee                 2,000.00  1,000.00     8,000.00
    bo       Bo Lee                  1,000.00      0.00     8,000.00
    finn     Finn Marsh                600.00      0.00     1,200.00
    chidi    Chidi Okafor            1,100.00      0.00     1,100.00
    dara     Dara Okafor                 0.00      0.00     1,100.00
    Total                           14,450.00  2,000.00

    Recognition has no total, since several donors may be recognized for the same money.
    """

  expect run_with(example, "credit fund") == printed(report)
}

// Dee pays last year's pledge. Ann overpays one pledge, and Cy pays some of her other.
const mixed_pledges = """
  {columns}
  p0,2025-12-01,pledge,dee,900,,,
  c0,2026-01-10,payment,dee,300,p0,,
  p1,2026-02-01,pledge,ann,5000,,bo,
  c1,2026-03-01,payment,ann,3000,p1,,
  c2,2027-01-15,payment,ann,2250.50,p1,,
  p2,2026-04-01,pledge,ann,400,,,
  c3,2026-05-01,payment,cy,150,p2,,
  mp,2026-03-10,match_pledge,acme,1000,c1,,
  m1,2026-06-01,match,acme,600,mp,,
  """

test "a goal that counts only donors' cash leaves out promises and matches" with scenarios {
  report = """
    Fund: progress
    2026-01-01 to 2026-12-31

                      Received  Outstanding  Committed  Toward goal
    Donors            5,400.50       250.00   5,650.50     5,400.50
    Employer matches    600.00       400.00   1,000.00         0.00
    Total             6,000.50       650.00   6,650.50     5,400.50

    [########################################] 108%
    Goal 5,000.00: 400.50 over
    """

  rules = small_policy(toward_goal: Counting { pledges: :received, matches: :excluded })
  expect run_with(small_appeal(mixed_pledges, rules), "progress fund") == printed(report)
}

test "promises leaves out an overpaid pledge, and an earlier appeal's" with scenarios {
  report = """
    Fund: promises outstanding (confidential: includes anonymous gifts)
    2026-01-01 to 2026-12-31

    Record  Kind    Donor  Promised  Received  Outstanding
    p2      pledge  Ann      400.00    150.00       250.00
    mp      match   Acme   1,000.00    600.00       400.00
    Total                  1,400.00    750.00       650.00
    """

  expect run_with(small_appeal(mixed_pledges), "promises fund") == printed(report)
}

test "credit can recognize a promised match in full, and a pledge only as it's paid"
    with scenarios {
  report = """
    Fund: credit by donor (confidential: includes anonymous gifts)
    2026-01-01 to 2026-12-31

    Id     Donor      Paid    Owes  Recognition
    acme   Acme     600.00  400.00     1,000.00
    ann    Ann    5,250.50  250.00     6,400.50
    bo     Bo         0.00    0.00     6,250.50
    cy     Cy       150.00    0.00       150.00
    Total         6,000.50  650.00

    Recognition has no total, since several donors may be recognized for the same money.
    """

  rules = small_policy(recognition: Counting { pledges: :received, matches: :promised })
  expect run_with(small_appeal(mixed_pledges, rules), "credit fund") == printed(report)
}
