// The stars that --mark-renewed adds to the roll.
import server/scenarios
import ../appeal { Files }
import ../helpers { columns, small_appeal, small_policy }
import ../main { example, printed_roll, run_with }

const renewing_gifts = """
  {columns}
  1,2025-03-01,gift,ann,20,,,
  2,2025-12-31,gift,cy,100,,,
  3,2025-05-01,gift,dee,100,,,
  4,2026-02-01,gift,ann,1000,,,
  5,2026-01-01,gift,bo,100,,,
  6,2026-04-01,gift,cy,50,,,
  """

test "--mark-renewed stars each renewed household, and adds a footnote" with scenarios {
  tiers = """
    Patrons (1,000.00 and up)
      Ann *

    Friends (50.00 and up)
      Bo
      Cy *

    * Also gave before this appeal
    """

  expect run_with(small_appeal(renewing_gifts), "roll fund --mark-renewed") == printed_roll(tiers)
}

test "without --mark-renewed, the roll has no star and no footnote" with scenarios {
  tiers = """
    Patrons (1,000.00 and up)
      Ann

    Friends (50.00 and up)
      Bo
      Cy
    """

  expect run_with(small_appeal(renewing_gifts), "roll fund") == printed_roll(tiers)
}

test "any member's earlier giving earns a star, but a lone organization's doesn't" with scenarios {
  households = "id,name\nlee,Ann and Bo Lee\nroy,The Roys\n"
  donors = """
    id,name,kind,household
    ann,Ann,person,lee
    bo,Bo,person,lee
    cy,Cy,person,
    dee,Dee,person,roy
    royfund,Roy Foundation,organization,roy
    acme,Acme,organization,
    """

  gifts = """
    {columns}
    1,2025-03-01,gift,bo,100,,cy,
    2,2025-04-01,gift,royfund,500,,,
    3,2025-05-01,gift,acme,100,,,
    4,2026-02-01,gift,ann,100,,,
    5,2026-02-01,gift,cy,100,,,
    6,2026-02-01,gift,dee,1000,,,
    7,2026-02-01,gift,acme,100,,,
    """

  tiers = """
    Patrons (1,000.00 and up)
      The Roys *

    Friends (50.00 and up)
      Acme
      Ann and Bo Lee *
      Cy *

    * Also gave before this appeal
    """

  files = Files { ..small_appeal(gifts), households, donors }
  expect run_with(files, "roll fund --mark-renewed") == printed_roll(tiers)
}

test "a very old gift or an unpaid pledge earns a star, but a later gift doesn't" with scenarios {
  gifts = """
    {columns}
    1,2019-03-01,gift,ann,100,,,
    2,2025-06-01,pledge,bo,100,,,
    3,2027-01-01,gift,cy,100,,,
    4,2026-02-01,gift,ann,100,,,
    5,2026-02-01,gift,bo,100,,,
    6,2026-02-01,gift,cy,100,,,
    """

  tiers = """
    Friends (50.00 and up)
      Ann *
      Bo *
      Cy

    * Also gave before this appeal
    """

  files = small_appeal(gifts, small_policy(lapsed_since: "2023-01-01"))
  expect run_with(files, "roll fund --mark-renewed") == printed_roll(tiers)
}

test "a row that's taken back in full earns no star" with scenarios {
  gifts = """
    {columns}
    1,2025-03-01,gift,ann,100,,,
    2,2025-03-09,refund,ann,100,1,,
    3,2025-03-01,gift,bo,100,,,
    4,2025-03-09,refund,bo,99.99,3,,
    5,2025-03-01,pledge,cy,100,,,
    6,2026-01-09,write_off,cy,100,5,,
    7,2026-02-01,gift,ann,100,,,
    8,2026-02-01,gift,bo,100,,,
    9,2026-02-01,gift,cy,100,,,
    """

  tiers = """
    Friends (50.00 and up)
      Ann
      Bo *
      Cy

    * Also gave before this appeal
    """

  expect run_with(small_appeal(gifts), "roll fund --mark-renewed") == printed_roll(tiers)
}

test "a renewed household that reaches no tier brings no line and no footnote" with scenarios {
  gifts = """
    {columns}
    1,2025-03-01,gift,ann,500,,,
    2,2026-02-01,gift,ann,49.99,,,
    3,2026-02-01,gift,bo,100,,,
    """

  expect run_with(small_appeal(gifts), "roll fund --mark-renewed")
    == printed_roll("Friends (50.00 and up)\n  Bo")
}

test "no star gives away an anonymous gift, and Anonymous has none" with scenarios {
  gifts = """
    {columns}
    1,2025-03-01,gift,ann,100,,,yes
    2,2026-02-01,gift,ann,100,,,
    3,2025-03-01,gift,bo,100,,,
    4,2026-02-01,gift,bo,100,,,yes
    """

  tiers = "Friends (50.00 and up)\n  Ann\n  Anonymous"
  expect run_with(small_appeal(gifts), "roll fund --mark-renewed") == printed_roll(tiers)
}

test "every report but the roll refuses --mark-renewed" with scenarios {
  report = each("progress", "promises", "credit", "households", "adjustments")
  answer = run_with(example, "{report} fund --mark-renewed")
  expect answer.exit_code == 2 and answer.stdout == ""
  expect answer.stderr.contains("--mark-renewed")
}

test "the help shows --mark-renewed" with scenarios {
  command = each("--help", "roll --help")
  expect run_with(example, command).stdout.contains("--mark-renewed")
}
