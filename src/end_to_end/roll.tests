// Who is on the honor roll, and in which tier. stars.tests and names.tests have the rest of it.
import server/scenarios
import ../appeal { Files }
import ../helpers { columns, small_appeal }
import ../main { example, printed, printed_roll, run_with }

test "the roll puts the example's names in their tiers" with scenarios {
  report = """
    Riverside Library Annual Fund: honor roll
    2026-01-01 to 2026-12-31

    Benefactors (5,000.00 and up)
      Ann and Bo Lee
      Anonymous

    Patrons (1,000.00 and up)
      Acme Tools
      Lee Family Foundation
      Finn Marsh
      The Okafor Family

    Friends (50.00 and up)
      Eva Évora
    """

  expect run_with(example, "roll fund") == printed(report)
}

test "the roll counts anonymous donors, and is plain about being empty" with scenarios {
  another = Files { ..example, gifts: "{example.gifts}20,2026-05-05,gift,gil,5000,,,yes,\n" }
  expect run_with(another, "roll fund").stdout.contains("Ann and Bo Lee\n  Anonymous (2)\n")

  empty = Files { ..example, gifts: example.gifts.lines()[0] }
  expect run_with(empty, "roll fund").stdout.ends_with("\n\nNobody has reached a tier yet.\n")
}

test "a bounced check doesn't put its donor on the roll by way of an employer" with scenarios {
  gifts = """
    {columns}
    g1,2026-02-01,gift,ann,1000,,,
    m1,2026-03-01,match,acme,1000,g1,,
    r1,2026-03-05,refund,ann,1000,g1,,
    g2,2026-04-01,gift,bo,1000,,,
    m2,2026-05-01,match,acme,600,g2,,
    r2,2026-05-05,refund,bo,600,g2,,
    g3,2026-06-01,gift,cy,100,,,
    g4,2026-06-02,gift,cy,2000,,,yes
    r3,2026-07-01,refund,cy,1500,g4,,
    p1,2026-01-10,pledge,dee,5000,,,
    w1,2026-12-01,write_off,dee,4960,p1,,
    """

  report = """
    Fund: honor roll
    2026-01-01 to 2026-12-31

    Patrons (1,000.00 and up)
      Acme
      Bo

    Friends (50.00 and up)
      Cy
      Anonymous
    """

  expect run_with(small_appeal(gifts), "roll fund") == printed(report)
}

test "an anonymous match or payment moves no name on the roll" with scenarios {
  gifts = """
    {columns}
    1,2026-02-01,gift,ann,999.99,,,
    2,2026-03-01,match,acme,1000,1,,yes
    3,2026-04-01,pledge,bo,1000,,,
    4,2026-05-01,payment,cy,400,3,,yes
    """

  tiers = """
    Patrons (1,000.00 and up)
      Bo
      Anonymous (2)

    Friends (50.00 and up)
      Ann
      Anonymous
    """

  expect run_with(small_appeal(gifts), "roll fund") == printed_roll(tiers)
}
