// The reports on money: progress, promises and credit.
import server/scenarios
import ../appeal { Files }
import ../main { example, printed, run_with }

test "progress prints the example's totals, and how near they are to the goal" with scenarios {
  report = """
    Riverside Library Annual Fund: progress
    2026-01-01 to 2026-12-31

                       Received  Outstanding  Committed  Toward goal
    Donors            11,850.00     1,000.00  12,850.00    12,850.00
    Employer matches   2,600.00     1,000.00   3,600.00     2,600.00
    Total             14,450.00     2,000.00  16,450.00    15,450.00

    [########################................] 61%
    Goal 25,000.00: 9,550.00 to go
    """

  expect run_with(example, "progress fund") == printed(report)
}

test "a goal that's been reached or passed fills the bar" with scenarios {
  (goal, ending) = each(
    ("15450", "100%\nGoal 15,450.00: reached exactly\n"),
    ("10000", "154%\nGoal 10,000.00: 5,450.00 over\n"),
  )

  files = Files { ..example, policy: example.policy.replace("25000", goal) }
  expect run_with(files, "progress fund").stdout.ends_with("[{"#".repeat(40)}] {ending}")
}

test "promises lists the example's unpaid pledge and match" with scenarios {
  report = """
    Riverside Library Annual Fund: promises outstanding (confidential: includes anonymous gifts)
    2026-01-01 to 2026-12-31

    Record  Kind    Donor       Promised  Received  Outstanding
    7       pledge  Ann Lee     6,000.00  5,000.00     1,000.00
    12      match   Acme Tools  3,000.00  2,000.00     1,000.00
    Total                       9,000.00  7,000.00     2,000.00
    """

  expect run_with(example, "promises fund") == printed(report)
}

test "credit gives what each of the example's donors paid, owes and earned" with scenarios {
  report = """
    Riverside Library Annual Fund: credit by donor (confidential: includes anonymous gifts)
    2026-01-01 to 2026-12-31

    Id       Donor                       Paid      Owes  Recognition
    acme     Acme Tools              2,600.00  1,000.00     2,600.00
    eva      Eva Évora               5,150.00      0.00     5,150.00
    leefund  Lee Family Foundation   2,000.00      0.00     2,000.00
    ann      Ann Lee                 2,000.00  1,000.00     8,000.00
    bo       Bo Lee                  1,000.00      0.00     8,000.00
    finn     Finn Marsh                600.00      0.00     1,200.00
    chidi    Chidi Okafor            1,100.00      0.00     1,100.00
    dara     Dara Okafor                 0.00      0.00     1,100.00
    Total                           14,450.00  2,000.00

    Recognition has no total, since several donors may be recognized for the same money.
    """

  expect run_with(example, "credit fund") == printed(report)
}
