// Who may give or share an employer's match.
import server/scenarios { CommandResult }
import ../appeal { Files }
import ../helpers { columns, lees_and_dunns, small_appeal, small_policy }
import ../main { printed_roll, refused, run_with }
import ../policy { Counting }

// The Lees and the Dunns, and a policy that excludes matches from recognition.
fn without_matches(gifts: Str) -> Files {
  donors = """
    id,name,address,kind,household
    ann,Ann Lee,"Flat 2, 1 High St
    Riverside, CA, 92501",person,lee
    bo,Bo Lee,,person,lee
    cy,Cy Dunn,,person,dunn
    di,Di Dunn,,person,dunn
    eva,Eva,,person,
    acme,Acme,,organization,
    agent,Giving Agent,,organization,
    """

  counting = Counting { pledges: :promised, matches: :excluded }
  rules = small_policy(toward_goal: counting, recognition: counting)
  Files { policy: rules, households: lees_and_dunns, donors, gifts: "{columns}\n{gifts}\n" }
}

fn refused_sharer(line: Int, sharer: Str) -> CommandResult {
  reason = "the link already recognizes their household as far as the policy allows"
  advice = "so remove the name, or put it on the giving itself"
  refused(line, "{sharer} can't share this match, since {reason}, {advice}")
}

test "Ann can't match her own gift" with scenarios {
  gifts = """
    {columns}
    g1,2026-02-01,gift,ann,100,,,
    m1,2026-03-01,match,ann,100,g1,,
    """

  message = "a person can't match their own giving, so the donor should be the employer"
  expect run_with(small_appeal(gifts), "credit fund") == refused(3, message)
}

test "sharing a match doesn't raise its employee's tier" with scenarios {
  (employee, sharer) = each(("eva", "eva"), ("ann", "ann"), ("ann", "bo"))
  gifts = """
    g,2026-02-01,gift,{employee},3000,,,
    m,2026-03-01,match,acme,3000,g,{sharer},
    """

  expect run_with(without_matches(gifts), "roll fund") == refused_sharer(3, sharer)
}

test "sharing the check for a late match doesn't renew a household" with scenarios {
  gifts = """
    p,2025-11-01,pledge,ann,3000,,,
    c,2025-12-01,payment,cy,3000,p,,
    mp,2025-12-05,match_pledge,acme,3000,c,,
    m,2026-03-01,{each("payment", "match")},agent,3000,mp,acme;bo,
    """

  expect run_with(without_matches(gifts), "households fund") == refused_sharer(5, "bo")
}

test "a shared match doesn't keep a household on the roll after its gift bounces" with scenarios {
  gifts = """
    g,2026-02-01,gift,ann,3000,,,
    m,2026-03-01,{each("match", "match_pledge")},acme,3000,g,ann,
    r,2026-03-05,refund,ann,3000,g,,
    """

  expect run_with(without_matches(gifts), "roll fund") == refused_sharer(3, "ann")
}

test "anyone outside the employee's household may share a match" with scenarios {
  gifts = """
    g,2026-02-01,gift,ann,3000,,bo,
    m,2026-03-01,match,agent,3000,g,acme,
    n,2026-03-02,match,cy,500,g,di,
    """

  tiers = """
    Patrons (1,000.00 and up)
      Acme
      Ann and Bo Lee
      Giving Agent

    Friends (50.00 and up)
      The Dunns
    """

  expect run_with(without_matches(gifts), "roll fund") == printed_roll(tiers)
}

test "a second match of an anonymous payment is refused, with advice that hides it" with scenarios {
  gifts = """
    {columns}
    p,2026-02-01,pledge,ann,900,,,
    c,2026-03-01,payment,ann,300,p,,yes
    mp,2026-03-01,match_pledge,acme,900,p,,
    m,2026-04-01,match,acme,300,c,,
    """

  advice = "so link this match to mp, and mark it anonymous"
  message = "this employer already promised a match in mp, {advice}"
  expect run_with(small_appeal(gifts), "progress fund") == refused(5, message)
}
