// The lists of new, renewed and lapsed households.
import server/scenarios { CommandResult }
import ../helpers { columns, small_appeal, small_policy }
import ../main { example, printed, run_with }
import ../policy { Counting }

fn printed_lists(year: Int, lists: Str) -> CommandResult {
  title = "Fund: households (confidential: includes anonymous gifts)"
  printed("{title}\n{year}-01-01 to {year}-12-31\n\n{lists}")
}

test "households lists the example's new, renewed and lapsed" with scenarios {
  report = """
    Riverside Library Annual Fund: households (confidential: includes anonymous gifts)
    2026-01-01 to 2026-12-31

    New (3)
    Id      Household          Recognition  Last gave before
    eva     Eva Évora             5,150.00  never
    finn    Finn Marsh            1,200.00  never
    okafor  The Okafor Family     1,100.00  never

    Renewed (2)
    Id    Household       Recognition  Last gave before
    lee   Ann and Bo Lee     8,000.00  2025-03-10
    hana  Hana Sato              0.00  2025-12-01

    Lapsed (1)
    Id     Household          Recognition  Last gave before
    weiss  Ida and Jon Weiss         0.00  2025-11-20
    """

  expect run_with(example, "households fund") == printed(report)
}

test "a pledge and its payment in different years make a household new once" with scenarios {
  gifts = """
    {columns}
    p1,2025-12-10,pledge,ann,500,,,
    c1,2026-01-15,payment,bo,500,p1,,
    c2,2025-12-28,payment,cy,200,p2,,
    p2,2026-01-03,pledge,cy,200,,,
    p3,2026-03-01,pledge,dee,300,,,
    c3,2026-04-01,payment,dee,100,p3,,
    """

  first_year = """
    New (3)
    Id   Household  Recognition  Last gave before
    ann  Ann             500.00  never
    bo   Bo              500.00  never
    cy   Cy                0.00  never

    Renewed (0)

    Lapsed (0)
    """

  second_year = """
    New (1)
    Id   Household  Recognition  Last gave before
    dee  Dee             300.00  never

    Renewed (3)
    Id   Household  Recognition  Last gave before
    ann  Ann               0.00  2025-12-10
    bo   Bo                0.00  2025-12-10
    cy   Cy              200.00  2025-12-28

    Lapsed (0)
    """

  (year, lists) = each((2025, first_year), (2026, second_year))
  expect run_with(small_appeal(gifts, small_policy(year)), "households fund")
    == printed_lists(year, lists)
}

test "whoever pays or shares a payment gave on the day of its pledge too" with scenarios {
  gifts = """
    {columns}
    p1,2025-06-01,pledge,ann,900,,,
    c1,2027-02-01,payment,bo,300,p1,,
    c2,2026-05-01,payment,acme,100,p1,cy,
    g1,2024-03-03,gift,cy,60,,,
    g2,2027-01-01,gift,dee,80,,,
    """

  lists = """
    New (0)

    Renewed (2)
    Id   Household  Recognition  Last gave before
    ann  Ann               0.00  2025-06-01
    cy   Cy                0.00  2025-06-01

    Lapsed (1)
    Id  Household  Recognition  Last gave before
    bo  Bo                0.00  2025-06-01
    """

  expect run_with(small_appeal(gifts), "households fund") == printed_lists(2026, lists)
}

test "the lapsed list stops at lapsed_since, but an older gift still renews" with scenarios {
  gifts = """
    {columns}
    1,2023-12-31,gift,ann,100,,,
    2,2024-01-01,gift,bo,100,,,yes
    3,2019-05-05,gift,cy,100,,,
    4,2026-12-31,pledge,cy,70,,,
    5,2027-01-01,gift,dee,100,,,
    6,2025-06-01,gift,acme,100,,,
    """

  lists = """
    New (0)

    Renewed (1)
    Id  Household  Recognition  Last gave before
    cy  Cy                0.00  2019-05-05

    Lapsed (1)
    Id  Household  Recognition  Last gave before
    bo  Bo                0.00  2024-01-01
    """

  recognition = Counting { pledges: :received, matches: :received }
  rules = small_policy(recognition: recognition, lapsed_since: "2024-01-01")
  expect run_with(small_appeal(gifts, rules), "households fund") == printed_lists(2026, lists)
}
