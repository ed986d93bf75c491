// Refunds and write-offs, and the adjustments report.
import server/scenarios
import ../helpers { columns, small_appeal }
import ../main { printed, refused, run_with }

const adjusted_gifts = """
  {columns}
  p1,2026-02-01,pledge,ann,3000,,bo,
  a1,2026-03-01,payment,ann,1000,p1,,
  a2,2026-06-01,payment,ann,1000,p1,,
  r1,2026-06-09,refund,ann,1000,a2,,
  w1,2026-11-01,write_off,ann,500,p1,,
  mp,2026-02-10,match_pledge,acme,3000,p1,,
  m1,2026-04-01,match,acme,1000,mp,,
  w2,2026-11-02,write_off,acme,500,mp,,
  r2,2027-01-05,refund,cy,150.50,g1,,no
  g1,2026-12-20,gift,cy,400,,,
  m2,2026-12-30,match,acme,400,g1,,
  g0,2025-12-30,gift,dee,700,,,
  r0,2026-01-08,refund,dee,700,g0,,
  g2,2026-05-05,gift,dee,200,,,
  m3,2026-05-20,match,acme,200,g2,,
  r3,2026-06-01,refund,dee,200,g2,,
  r4,2026-06-15,refund,acme,200,m3,,
  """

test "progress counts each row at what's left of it" with scenarios {
  report = """
    Fund: progress
    2026-01-01 to 2026-12-31

                      Received  Outstanding  Committed  Toward goal
    Donors            1,249.50     1,500.00   2,749.50     2,749.50
    Employer matches  1,400.00     1,500.00   2,900.00     1,400.00
    Total             2,649.50     3,000.00   5,649.50     4,149.50

    [################################........] 82%
    Goal 5,000.00: 850.50 to go
    """

  expect run_with(small_appeal(adjusted_gifts), "progress fund") == printed(report)
}

test "a refund reopens a promise, and a write-off shrinks it" with scenarios {
  report = """
    Fund: promises outstanding (confidential: includes anonymous gifts)
    2026-01-01 to 2026-12-31

    Record  Kind    Donor  Promised  Received  Outstanding
    p1      pledge  Ann    2,500.00  1,000.00     1,500.00
    mp      match   Acme   2,500.00  1,000.00     1,500.00
    Total                  5,000.00  2,000.00     3,000.00
    """

  expect run_with(small_appeal(adjusted_gifts), "promises fund") == printed(report)
}

test "two refunds can't take back more than the gift" with scenarios {
  gifts = """
    {columns}
    g1,2026-02-01,gift,ann,100,,,
    r1,2026-03-01,refund,ann,60,g1,,
    r2,2026-02-15,refund,ann,40.01,g1,,
    """

  message = "a refund can't be more than the 40.00 that's left of g1"
  expect run_with(small_appeal(gifts), "progress fund") == refused(4, message)
}

test "a row that's taken back in full is nobody's giving" with scenarios {
  gifts = """
    {columns}
    g1,2025-05-01,gift,ann,100,,,
    g2,2026-05-01,gift,ann,100,,,
    r1,2026-05-08,refund,ann,60,g2,,
    r2,2026-05-09,refund,ann,40,g2,,
    p1,2025-03-01,pledge,bo,500,,,
    w1,2026-01-15,write_off,bo,500,p1,,
    g3,2026-04-01,gift,bo,80,,,
    p2,2025-06-01,pledge,cy,900,,,
    a1,2025-07-01,payment,cy,300,p2,,
    a2,2025-10-01,payment,cy,300,p2,,
    r3,2026-02-01,refund,cy,300,a2,,
    w2,2026-03-01,write_off,cy,600,p2,,
    p3,2025-09-01,pledge,dee,200,,,
    w3,2025-12-31,write_off,dee,200,p3,,
    a3,2026-08-01,payment,dee,50,p3,,
    """

  report = """
    Fund: households (confidential: includes anonymous gifts)
    2026-01-01 to 2026-12-31

    New (1)
    Id  Household  Recognition  Last gave before
    bo  Bo               80.00  never

    Renewed (1)
    Id   Household  Recognition  Last gave before
    dee  Dee               0.00  2025-09-01

    Lapsed (2)
    Id   Household  Recognition  Last gave before
    ann  Ann               0.00  2025-05-01
    cy   Cy                0.00  2025-07-01
    """

  expect run_with(small_appeal(gifts), "households fund") == printed(report)
}

test "a bounced payment's match doesn't count for its payer or its pledge" with scenarios {
  gifts = """
    {columns}
    p1,2026-01-10,pledge,ann,1000,,bo,
    a1,2026-02-01,payment,ann,400,p1,,
    w1,2026-06-30,write_off,ann,600,p1,,
    a2,2026-09-01,payment,ann,100,p1,,
    p2,2026-03-01,pledge,cy,800,,,
    a3,2026-04-01,payment,dee,300,p2,,
    m1,2026-04-15,match,acme,300,a3,,
    r1,2026-04-20,refund,dee,300,a3,,
    """

  report = """
    Fund: credit by donor (confidential: includes anonymous gifts)
    2026-01-01 to 2026-12-31

    Id     Donor    Paid    Owes  Recognition
    acme   Acme   300.00    0.00       300.00
    ann    Ann    500.00    0.00       500.00
    bo     Bo       0.00    0.00       500.00
    cy     Cy       0.00  800.00       800.00
    Total         800.00  800.00

    Recognition has no total, since several donors may be recognized for the same money.
    """

  expect run_with(small_appeal(gifts), "credit fund") == printed(report)
}

test "adjustments lists what was taken back, and the matches to check" with scenarios {
  report = """
    Fund: adjustments (confidential: includes anonymous gifts)
    2026-01-01 to 2026-12-31

    Record  Date        Donor  Link  Refunded  Written off
    r1      2026-06-09  Ann    a2    1,000.00         0.00
    w1      2026-11-01  Ann    p1        0.00       500.00
    w2      2026-11-02  Acme   mp        0.00       500.00
    r2      2027-01-05  Cy     g1      150.50         0.00
    r3      2026-06-01  Dee    g2      200.00         0.00
    r4      2026-06-15  Acme   m3      200.00         0.00
    Total                            1,550.50     1,000.00

    Matches to check (2)
    Record  Employer  Link     Match    Giving
    mp      Acme      p1    2,500.00  2,500.00
    m2      Acme      g1      400.00    249.50
    """

  expect run_with(small_appeal(adjusted_gifts), "adjustments fund") == printed(report)
}

test "another appeal's refunds and matches aren't listed" with scenarios {
  gifts = """
    {columns}
    g0,2025-12-30,gift,dee,700,,,
    m0,2026-01-05,match,acme,700,g0,,
    r0,2026-01-08,refund,dee,700,g0,,
    g1,2026-02-01,gift,ann,100,,,
    """

  report = """
    Fund: adjustments (confidential: includes anonymous gifts)
    2026-01-01 to 2026-12-31

    Record  Date  Donor  Link  Refunded  Written off
    Total                          0.00         0.00

    Matches to check (0)
    """

  expect run_with(small_appeal(gifts), "adjustments fund") == printed(report)
}

test "too large a refund is reported before mistaken matches on earlier lines" with scenarios {
  gifts = """
    {columns}
    g1,2026-02-01,gift,ann,100,,,
    m1,2026-03-01,match,acme,100,g1,ann,
    g2,2026-02-01,gift,bo,100,,,
    m2,2026-03-01,match,bo,100,g2,,
    r,2026-04-01,refund,bo,100.01,g2,,
    """

  message = "a refund can't be more than the 100.00 that's left of g2"
  expect run_with(small_appeal(gifts), "roll fund") == refused(6, message)
}
