// These tests run the real main on a simulated machine, with the files in example/.
import tasks
import server/scenarios { CommandResult, run_command, start_command }
import ./helpers { columns, small_appeal, small_policy }

const example_policy: Str = embed "../example/policy.json"
const example_households: Str = embed "../example/households.csv"
const example_donors: Str = embed "../example/donors.csv"
const example_gifts: Str = embed "../example/gifts.csv"

pub const example = Files {
  policy: example_policy,
  households: example_households,
  donors: example_donors,
  gifts: example_gifts,
}

// Runs the scene on a machine that has the files in a folder called fund.
fn with_files(files: Files, scene: fn()) {
  scenarios.run(
    main,
    autostart: false,
    files: [
      ("fund/policy.json", files.policy),
      ("fund/households.csv", files.households),
      ("fund/donors.csv", files.donors),
      ("fund/gifts.csv", files.gifts),
    ],
    scene,
  )
}

pub fn run_with(files: Files, command: Str) -> CommandResult {
  var answer: CommandResult? = none
  with_files(files, () => { answer = run_command(command) })
  answer else panic("the scene ran")
}

pub fn printed(report: Str) -> CommandResult { CommandResult { stdout: "{report}\n" } }

pub fn printed_roll(tiers: Str) -> CommandResult {
  printed("Fund: honor roll\n2026-01-01 to 2026-12-31\n\n{tiers}")
}

pub fn refused(line: Int, message: Str, file: Str = "gifts.csv") -> CommandResult {
  CommandResult { exit_code: 1, stderr: "appeal: {file}, line {line}: {message}\n" }
}

test "progress prints the example's totals, and how near they are to the goal" with scenarios {
  report = """
    Riverside Library Annual Fund: progress
    2026-01-01 to 2026-12-31

                       Received  Outstanding  Committed  Toward goal
    Donors            11,850.00     1,000.00  12,850.00    12,850.00
    Employer matches   2,600.00     1,000.00   3,600.00     2,600.00
    Total             14,450.00     2,000.00  16,450.00    15,450.00

    [########################................] 61%
    Goal 25,000.00: 9,550.00 to go
    """

  expect run_with(example, "progress fund") == printed(report)
}

test "a goal that's been reached or passed fills the bar" with scenarios {
  (goal, ending) = each(
    ("15450", "100%\nGoal 15,450.00: reached exactly\n"),
    ("10000", "154%\nGoal 10,000.00: 5,450.00 over\n"),
  )

  files = Files { ..example, policy: example.policy.replace("25000", goal) }
  expect run_with(files, "progress fund").stdout.ends_with("[{"#".repeat(40)}] {ending}")
}

test "promises lists the example's unpaid pledge and match" with scenarios {
  report = """
    Riverside Library Annual Fund: promises outstanding (confidential: includes anonymous gifts)
    2026-01-01 to 2026-12-31

    Record  Kind    Donor       Promised  Received  Outstanding
    7       pledge  Ann Lee     6,000.00  5,000.00     1,000.00
    12      match   Acme Tools  3,000.00  2,000.00     1,000.00
    Total                       9,000.00  7,000.00     2,000.00
    """

  expect run_with(example, "promises fund") == printed(report)
}

test "credit gives what each of the example's donors paid, owes and earned" with scenarios {
  report = """
    Riverside Library Annual Fund: credit by donor (confidential: includes anonymous gifts)
    2026-01-01 to 2026-12-31

    Id       Donor                       Paid      Owes  Recognition
    acme     Acme Tools              2,600.00  1,000.00     2,600.00
    eva      Eva Évora               5,150.00      0.00     5,150.00
    leefund  Lee Family Foundation   2,000.00      0.00     2,000.00
    ann      Ann Lee                 2,000.00  1,000.00     8,000.00
    bo       Bo Lee                  1,000.00      0.00     8,000.00
    finn     Finn Marsh                600.00      0.00     1,200.00
    chidi    Chidi Okafor            1,100.00      0.00     1,100.00
    dara     Dara Okafor                 0.00      0.00     1,100.00
    Total                           14,450.00  2,000.00

    Recognition has no total, since several donors may be recognized for the same money.
    """

  expect run_with(example, "credit fund") == printed(report)
}

test "households lists the example's new, renewed and lapsed" with scenarios {
  report = """
    Riverside Library Annual Fund: households (confidential: includes anonymous gifts)
    2026-01-01 to 2026-12-31

    New (3)
    Id      Household          Recognition  Last gave before
    eva     Eva Évora             5,150.00  never
    finn    Finn Marsh            1,200.00  never
    okafor  The Okafor Family     1,100.00  never

    Renewed (2)
    Id    Household       Recognition  Last gave before
    lee   Ann and Bo Lee     8,000.00  2025-03-10
    hana  Hana Sato              0.00  2025-12-01

    Lapsed (1)
    Id     Household          Recognition  Last gave before
    weiss  Ida and Jon Weiss         0.00  2025-11-20
    """

  expect run_with(example, "households fund") == printed(report)
}

test "the roll puts the example's names in their tiers" with scenarios {
  report = """
    Riverside Library Annual Fund: honor roll
    2026-01-01 to 2026-12-31

    Benefactors (5,000.00 and up)
      Ann and Bo Lee
      Anonymous

    Patrons (1,000.00 and up)
      Acme Tools
      Lee Family Foundation
      Finn Marsh
      The Okafor Family

    Friends (50.00 and up)
      Eva Évora
    """

  expect run_with(example, "roll fund") == printed(report)
}

test "the roll counts anonymous donors, and is plain about being empty" with scenarios {
  another = Files { ..example, gifts: "{example.gifts}20,2026-05-05,gift,gil,5000,,,yes,\n" }
  expect run_with(another, "roll fund").stdout.contains("Ann and Bo Lee\n  Anonymous (2)\n")

  empty = Files { ..example, gifts: example.gifts.lines()[0] }
  expect run_with(empty, "roll fund").stdout.ends_with("\n\nNobody has reached a tier yet.\n")
}

test "names with the same sort_as are in order of the names themselves" with scenarios {
  households = """
    id,name,sort_as
    z,Zoe and Tom Smith,Smith
    a,Ann and Bo Smith,Smith
    m,Max Smith,Smith
    """

  donors = """
    id,name,kind,household,sort_as
    zoe,Zoe Smith,person,z,
    ann,Ann Smith,person,a,
    max,Max Smith,person,m,
    eva,Éva Smith,person,,smith
    al,Al Young,person,,Young
    """

  tiers = """
    Friends (50.00 and up)
      Ann and Bo Smith
      Éva Smith
      Max Smith
      Zoe and Tom Smith
      Al Young
    """

  files = Files {
    ..small_appeal(gifts_from(["zoe", "ann", "max", "eva", "al"])),
    households,
    donors,
  }

  expect run_with(files, "roll fund") == printed_roll(tiers)
}

test "pasted line breaks and zero-width spaces don't reach the roll" with scenarios {
  households = "id,name\ndunn,\"Cy and \r\nDi Dunn\"\n"
  donors = """
    id,name,kind,household,sort_as
    ann,"Ann Lee\n",person,,
    bo,\u{200b}Bo,person,,
    cy,Cy Dunn,person,dunn,
    zed,Zed,person,,\u{200b}
    """

  files = Files { ..small_appeal(gifts_from(["ann", "bo", "cy", "zed"])), households, donors }
  tiers = "Friends (50.00 and up)\n  Ann Lee\n  Bo\n  Cy and Di Dunn\n  Zed"
  expect run_with(files, "roll fund") == printed_roll(tiers)
}

test "a name can't add lines to a report, or control the terminal" with scenarios {
  report = each("promises", "credit", "households", "roll", "roll --mark-renewed", "adjustments")
  adjusted = "20,2026-12-01,write_off,ann,1,7,,,\n21,2026-12-01,write_off,acme,1,12,,,\n"
  plain = Files { ..example, gifts: "{example.gifts}{adjusted}" }
  hostile = Files {
    ..plain,
    policy: example.policy.replace("Annual", `\n`).replace("Patr", `\u001b`),
    households: example.households.replace("Ann and Bo Lee", "\"A\nB\""),
    donors: example.donors.replace("Acme Tools", "\"Acme\n\u{1b}[2J\""),
  }

  output = run_with(hostile, "{report} fund").stdout
  expect output.lines().size == run_with(plain, "{report} fund").stdout.lines().size
  expect not output.contains("\u{1b}")
}

test "a name that was pasted with a direction mark is spelled right on the roll" with scenarios {
  files = Files {
    ..example,
    households: example.households.replace("Ann and Bo Lee", "כהן\u{200f}"),
  }

  expect run_with(files, "roll fund").stdout.contains("\n  כהן\n")
}

test "the roll shows each unprintable character just as the staff's tables do" {
  for code in u32(0)..0x3000 {
    c = Char.of(code) else continue
    if not c.is_unsafe_to_print() { continue }

    name = "Acme{c}Tools"
    escaped = "Acme" + `\u` + Int(c).hex(4) + "Tools"
    sample = appeal.read(Files {
      ..example,
      policy: example.policy.replace("Riverside", escaped).replace("Patrons", escaped),
      donors: example.donors.replace("Acme Tools", "\"{name}\""),
    })

    row = reports.credit_report(sample).lines().first_where(line => line.starts_with("acme"))
      else panic("Acme has a line")
    in_table = row.split_text("  ").filter(cell => not cell.is_empty())[1].trim()

    // It's in the title, a tier's heading and that tier's names. Only a name's spaces are tidied.
    printed = reports.roll_report(sample)
    if c.is_space() {
      expect in_table == "Acme Tools" and printed.count(in_table) == 1
      expect printed.count("Acme\u{fffd}Tools") == 2
    } else {
      expect printed.count(in_table) == 3
    }
  }
}

test "columns whose headings look empty are ignored in all three files" with scenarios {
  files = Files {
    ..small_appeal("{columns}, , \ng,2026-02-01,gift,ann,6000,,,,,"),
    households: "id,name,\" \",\" \"\nlee,Ann and Bo Lee,,\n",
    donors: "id, ,name,kind,household, \nann,x,Ann Lee,person,lee,y\n",
  }

  expect run_with(files, "roll fund") == printed_roll("Patrons (1,000.00 and up)\n  Ann and Bo Lee")
}

test "a column that's read and repeated is named" with scenarios {
  files = Files { ..small_appeal(anns_gift), households: "id,name, , ,{each("name", " Name")}\n" }
  message = "two columns have the same name: name"
  expect run_with(files, "roll fund") == refused(1, message, "households.csv")
}

test "a mistake in the records prints no report, and exits with 1" with scenarios {
  report = each("progress", "promises", "credit", "households", "roll", "adjustments")
  files = Files { ..example, gifts: "{example.gifts}20,2026-05-05,payment,eva,10,99,,,\n" }
  expect run_with(files, "{report} fund") == refused(21, "there's no record 99 to link to")
}

// A gift of 100 from each.
fn gifts_from(donors: [Str]) -> Text {
  "{columns}\n{donors.map(id => "{id},2026-02-01,gift,{id},100,,,").join("\n")}"
}

fn swallowed(commas: Int) -> Text {
  reason = "a cell has a line break and {commas} or more commas"
  "a stray quote may have swallowed rows, since {reason}"
}

test "two ditto marks don't lose a gift" with scenarios {
  gifts = """
    {columns},notes
    g1,2026-02-01,gift,ann,100,,,,gala
    g2,2026-02-01,gift,bo,200,,,,"
    g3,2026-02-01,gift,cy,4000,,,,"
    """

  expect run_with(small_appeal(gifts), "progress fund") == refused(3, swallowed(8))
}

test "an unclosed quote and an inch mark don't lose a gift" with scenarios {
  gifts = """
    {columns},notes
    g1,2026-02-01,gift,ann,100,,,,"in memory of Al
    g2,2026-02-01,gift,bo,2000,,,,wants a plaque of 12"
    """

  expect run_with(small_appeal(gifts), "roll fund") == refused(2, swallowed(8))
}

const lees_and_dunns = "id,name\nlee,Ann and Bo Lee\ndunn,The Dunns\n"
const anns_gift = "{columns}\ng,2026-02-01,gift,ann,6000,,,"

test "ditto marks in donors.csv don't honor the Dunns for Ann's gift" with scenarios {
  donors = """
    id,name,address,kind,household
    bo,Bo Lee,1 High St,person,lee
    ann,Ann Lee,",person,lee
    cy,Cy Dunn,9 Low Rd,person,dunn
    di,Di Dunn,",person,dunn
    """

  files = Files { ..small_appeal(anns_gift), households: lees_and_dunns, donors }
  expect run_with(files, "roll fund") == refused(3, swallowed(4), "donors.csv")
}

test "ditto marks in households.csv don't honor the Dunns for Ann's gift" with scenarios {
  households = """
    id,town,name
    lee,",Ann and Bo Lee
    dunn,",The Dunns
    """

  donors = "id,name,kind,household\nann,Ann Lee,person,lee\nbo,Bo Lee,person,lee\n"
  files = Files { ..small_appeal(anns_gift), households, donors }
  expect run_with(files, "roll fund") == refused(2, swallowed(2), "households.csv")
}

test "stray quotes around names don't put an address on the roll" with scenarios {
  donors = """
    id,kind,household,name,address,phone
    ann,person,,"Ann Lee,1 High St,555-0101
    bo,person,,Bo Lee",9 Low Rd,555-0102
    """

  files = Files { ..small_appeal(anns_gift), donors }
  expect run_with(files, "roll fund") == refused(2, swallowed(5), "donors.csv")
}

fn printed_lists(year: Int, lists: Str) -> CommandResult {
  title = "Fund: households (confidential: includes anonymous gifts)"
  printed("{title}\n{year}-01-01 to {year}-12-31\n\n{lists}")
}

test "a pledge and its payment in different years make a household new once" with scenarios {
  gifts = """
    {columns}
    p1,2025-12-10,pledge,ann,500,,,
    c1,2026-01-15,payment,bo,500,p1,,
    c2,2025-12-28,payment,cy,200,p2,,
    p2,2026-01-03,pledge,cy,200,,,
    p3,2026-03-01,pledge,dee,300,,,
    c3,2026-04-01,payment,dee,100,p3,,
    """

  first_year = """
    New (3)
    Id   Household  Recognition  Last gave before
    ann  Ann             500.00  never
    bo   Bo              500.00  never
    cy   Cy                0.00  never

    Renewed (0)

    Lapsed (0)
    """

  second_year = """
    New (1)
    Id   Household  Recognition  Last gave before
    dee  Dee             300.00  never

    Renewed (3)
    Id   Household  Recognition  Last gave before
    ann  Ann               0.00  2025-12-10
    bo   Bo                0.00  2025-12-10
    cy   Cy              200.00  2025-12-28

    Lapsed (0)
    """

  (year, lists) = each((2025, first_year), (2026, second_year))
  expect run_with(small_appeal(gifts, small_policy(year)), "households fund")
    == printed_lists(year, lists)
}

test "whoever pays or shares a payment gave on the day of its pledge too" with scenarios {
  gifts = """
    {columns}
    p1,2025-06-01,pledge,ann,900,,,
    c1,2027-02-01,payment,bo,300,p1,,
    c2,2026-05-01,payment,acme,100,p1,cy,
    g1,2024-03-03,gift,cy,60,,,
    g2,2027-01-01,gift,dee,80,,,
    """

  lists = """
    New (0)

    Renewed (2)
    Id   Household  Recognition  Last gave before
    ann  Ann               0.00  2025-06-01
    cy   Cy                0.00  2025-06-01

    Lapsed (1)
    Id  Household  Recognition  Last gave before
    bo  Bo                0.00  2025-06-01
    """

  expect run_with(small_appeal(gifts), "households fund") == printed_lists(2026, lists)
}

test "1.500 isn't read as 1.50" with scenarios {
  gifts = """
    {columns}
    g1,2026-02-01,gift,bo,25.00,,,
    g2,2026-02-01,gift,ann,1.500,,,
    """

  advice = "can't have three digits after the point, so write it like 1500 or 1.50"
  expect run_with(small_appeal(gifts), "progress fund") == refused(3, "amount: {advice}")
}

test "Ann can't match her own gift" with scenarios {
  gifts = """
    {columns}
    g1,2026-02-01,gift,ann,100,,,
    m1,2026-03-01,match,ann,100,g1,,
    """

  message = "a person can't match their own giving, so the donor should be the employer"
  expect run_with(small_appeal(gifts), "credit fund") == refused(3, message)
}

// The Lees and the Dunns, and a policy that excludes matches from recognition.
fn without_matches(gifts: Str) -> Files {
  donors = """
    id,name,address,kind,household
    ann,Ann Lee,"Flat 2, 1 High St
    Riverside, CA, 92501",person,lee
    bo,Bo Lee,,person,lee
    cy,Cy Dunn,,person,dunn
    di,Di Dunn,,person,dunn
    eva,Eva,,person,
    acme,Acme,,organization,
    agent,Giving Agent,,organization,
    """

  counting = policy.Counting { pledges: :promised, matches: :excluded }
  rules = small_policy(toward_goal: counting, recognition: counting)
  Files { policy: rules, households: lees_and_dunns, donors, gifts: "{columns}\n{gifts}\n" }
}

fn refused_sharer(line: Int, sharer: Str) -> CommandResult {
  reason = "the link already recognizes their household as far as the policy allows"
  advice = "so remove the name, or put it on the giving itself"
  refused(line, "{sharer} can't share this match, since {reason}, {advice}")
}

test "sharing a match doesn't raise its employee's tier" with scenarios {
  (employee, sharer) = each(("eva", "eva"), ("ann", "ann"), ("ann", "bo"))
  gifts = """
    g,2026-02-01,gift,{employee},3000,,,
    m,2026-03-01,match,acme,3000,g,{sharer},
    """

  expect run_with(without_matches(gifts), "roll fund") == refused_sharer(3, sharer)
}

test "sharing the check for a late match doesn't renew a household" with scenarios {
  gifts = """
    p,2025-11-01,pledge,ann,3000,,,
    c,2025-12-01,payment,cy,3000,p,,
    mp,2025-12-05,match_pledge,acme,3000,c,,
    m,2026-03-01,{each("payment", "match")},agent,3000,mp,acme;bo,
    """

  expect run_with(without_matches(gifts), "households fund") == refused_sharer(5, "bo")
}

test "a shared match doesn't keep a household on the roll after its gift bounces" with scenarios {
  gifts = """
    g,2026-02-01,gift,ann,3000,,,
    m,2026-03-01,{each("match", "match_pledge")},acme,3000,g,ann,
    r,2026-03-05,refund,ann,3000,g,,
    """

  expect run_with(without_matches(gifts), "roll fund") == refused_sharer(3, "ann")
}

test "anyone outside the employee's household may share a match" with scenarios {
  gifts = """
    g,2026-02-01,gift,ann,3000,,bo,
    m,2026-03-01,match,agent,3000,g,acme,
    n,2026-03-02,match,cy,500,g,di,
    """

  tiers = """
    Patrons (1,000.00 and up)
      Acme
      Ann and Bo Lee
      Giving Agent

    Friends (50.00 and up)
      The Dunns
    """

  expect run_with(without_matches(gifts), "roll fund") == printed_roll(tiers)
}

test "long notes, padded amounts, an agent's two checks and any payer are accepted" with scenarios {
  gifts = [
    "{columns},notes",
    `g1,2026-02-01,gift,ann,100.0000,,,,"tables 1, 2, 3, 4, 5, 6, 7`,
    `and 8, by the door"`,
    `g2,2026-02-01,gift,acme,200.5,,bo,,""""`,
    `m1,2026-03-01,match,acme,200.50,g2,,,"a, b, c, d, e, f, g, h, i, j"`,
    "m2,2026-03-01,match_pledge,acme,100,g1,,,",
    "c1,2026-04-01,payment,ann,40,m2,,,",
  ]

  report = """
    Fund: progress
    2026-01-01 to 2026-12-31

                      Received  Outstanding  Committed  Toward goal
    Donors              300.50         0.00     300.50       300.50
    Employer matches    240.50        60.00     300.50       240.50
    Total               541.00        60.00     601.00       541.00

    [####....................................] 10%
    Goal 5,000.00: 4,459.00 to go
    """

  expect run_with(small_appeal(gifts.join("\n")), "progress fund") == printed(report)
}

const adjusted_gifts = """
  {columns}
  p1,2026-02-01,pledge,ann,3000,,bo,
  a1,2026-03-01,payment,ann,1000,p1,,
  a2,2026-06-01,payment,ann,1000,p1,,
  r1,2026-06-09,refund,ann,1000,a2,,
  w1,2026-11-01,write_off,ann,500,p1,,
  mp,2026-02-10,match_pledge,acme,3000,p1,,
  m1,2026-04-01,match,acme,1000,mp,,
  w2,2026-11-02,write_off,acme,500,mp,,
  r2,2027-01-05,refund,cy,150.50,g1,,no
  g1,2026-12-20,gift,cy,400,,,
  m2,2026-12-30,match,acme,400,g1,,
  g0,2025-12-30,gift,dee,700,,,
  r0,2026-01-08,refund,dee,700,g0,,
  g2,2026-05-05,gift,dee,200,,,
  m3,2026-05-20,match,acme,200,g2,,
  r3,2026-06-01,refund,dee,200,g2,,
  r4,2026-06-15,refund,acme,200,m3,,
  """

test "progress counts each row at what's left of it" with scenarios {
  report = """
    Fund: progress
    2026-01-01 to 2026-12-31

                      Received  Outstanding  Committed  Toward goal
    Donors            1,249.50     1,500.00   2,749.50     2,749.50
    Employer matches  1,400.00     1,500.00   2,900.00     1,400.00
    Total             2,649.50     3,000.00   5,649.50     4,149.50

    [################################........] 82%
    Goal 5,000.00: 850.50 to go
    """

  expect run_with(small_appeal(adjusted_gifts), "progress fund") == printed(report)
}

test "a refund reopens a promise, and a write-off shrinks it" with scenarios {
  report = """
    Fund: promises outstanding (confidential: includes anonymous gifts)
    2026-01-01 to 2026-12-31

    Record  Kind    Donor  Promised  Received  Outstanding
    p1      pledge  Ann    2,500.00  1,000.00     1,500.00
    mp      match   Acme   2,500.00  1,000.00     1,500.00
    Total                  5,000.00  2,000.00     3,000.00
    """

  expect run_with(small_appeal(adjusted_gifts), "promises fund") == printed(report)
}

test "two refunds can't take back more than the gift" with scenarios {
  gifts = """
    {columns}
    g1,2026-02-01,gift,ann,100,,,
    r1,2026-03-01,refund,ann,60,g1,,
    r2,2026-02-15,refund,ann,40.01,g1,,
    """

  message = "a refund can't be more than the 40.00 that's left of g1"
  expect run_with(small_appeal(gifts), "progress fund") == refused(4, message)
}

test "a row that's taken back in full is nobody's giving" with scenarios {
  gifts = """
    {columns}
    g1,2025-05-01,gift,ann,100,,,
    g2,2026-05-01,gift,ann,100,,,
    r1,2026-05-08,refund,ann,60,g2,,
    r2,2026-05-09,refund,ann,40,g2,,
    p1,2025-03-01,pledge,bo,500,,,
    w1,2026-01-15,write_off,bo,500,p1,,
    g3,2026-04-01,gift,bo,80,,,
    p2,2025-06-01,pledge,cy,900,,,
    a1,2025-07-01,payment,cy,300,p2,,
    a2,2025-10-01,payment,cy,300,p2,,
    r3,2026-02-01,refund,cy,300,a2,,
    w2,2026-03-01,write_off,cy,600,p2,,
    p3,2025-09-01,pledge,dee,200,,,
    w3,2025-12-31,write_off,dee,200,p3,,
    a3,2026-08-01,payment,dee,50,p3,,
    """

  report = """
    Fund: households (confidential: includes anonymous gifts)
    2026-01-01 to 2026-12-31

    New (1)
    Id  Household  Recognition  Last gave before
    bo  Bo               80.00  never

    Renewed (1)
    Id   Household  Recognition  Last gave before
    dee  Dee               0.00  2025-09-01

    Lapsed (2)
    Id   Household  Recognition  Last gave before
    ann  Ann               0.00  2025-05-01
    cy   Cy                0.00  2025-07-01
    """

  expect run_with(small_appeal(gifts), "households fund") == printed(report)
}

test "a bounced check doesn't put its donor on the roll by way of an employer" with scenarios {
  gifts = """
    {columns}
    g1,2026-02-01,gift,ann,1000,,,
    m1,2026-03-01,match,acme,1000,g1,,
    r1,2026-03-05,refund,ann,1000,g1,,
    g2,2026-04-01,gift,bo,1000,,,
    m2,2026-05-01,match,acme,600,g2,,
    r2,2026-05-05,refund,bo,600,g2,,
    g3,2026-06-01,gift,cy,100,,,
    g4,2026-06-02,gift,cy,2000,,,yes
    r3,2026-07-01,refund,cy,1500,g4,,
    p1,2026-01-10,pledge,dee,5000,,,
    w1,2026-12-01,write_off,dee,4960,p1,,
    """

  report = """
    Fund: honor roll
    2026-01-01 to 2026-12-31

    Patrons (1,000.00 and up)
      Acme
      Bo

    Friends (50.00 and up)
      Cy
      Anonymous
    """

  expect run_with(small_appeal(gifts), "roll fund") == printed(report)
}

test "a bounced payment's match doesn't count for its payer or its pledge" with scenarios {
  gifts = """
    {columns}
    p1,2026-01-10,pledge,ann,1000,,bo,
    a1,2026-02-01,payment,ann,400,p1,,
    w1,2026-06-30,write_off,ann,600,p1,,
    a2,2026-09-01,payment,ann,100,p1,,
    p2,2026-03-01,pledge,cy,800,,,
    a3,2026-04-01,payment,dee,300,p2,,
    m1,2026-04-15,match,acme,300,a3,,
    r1,2026-04-20,refund,dee,300,a3,,
    """

  report = """
    Fund: credit by donor (confidential: includes anonymous gifts)
    2026-01-01 to 2026-12-31

    Id     Donor    Paid    Owes  Recognition
    acme   Acme   300.00    0.00       300.00
    ann    Ann    500.00    0.00       500.00
    bo     Bo       0.00    0.00       500.00
    cy     Cy       0.00  800.00       800.00
    Total         800.00  800.00

    Recognition has no total, since several donors may be recognized for the same money.
    """

  expect run_with(small_appeal(gifts), "credit fund") == printed(report)
}

test "adjustments lists what was taken back, and the matches to check" with scenarios {
  report = """
    Fund: adjustments (confidential: includes anonymous gifts)
    2026-01-01 to 2026-12-31

    Record  Date        Donor  Link  Refunded  Written off
    r1      2026-06-09  Ann    a2    1,000.00         0.00
    w1      2026-11-01  Ann    p1        0.00       500.00
    w2      2026-11-02  Acme   mp        0.00       500.00
    r2      2027-01-05  Cy     g1      150.50         0.00
    r3      2026-06-01  Dee    g2      200.00         0.00
    r4      2026-06-15  Acme   m3      200.00         0.00
    Total                            1,550.50     1,000.00

    Matches to check (2)
    Record  Employer  Link     Match    Giving
    mp      Acme      p1    2,500.00  2,500.00
    m2      Acme      g1      400.00    249.50
    """

  expect run_with(small_appeal(adjusted_gifts), "adjustments fund") == printed(report)
}

test "another appeal's refunds and matches aren't listed" with scenarios {
  gifts = """
    {columns}
    g0,2025-12-30,gift,dee,700,,,
    m0,2026-01-05,match,acme,700,g0,,
    r0,2026-01-08,refund,dee,700,g0,,
    g1,2026-02-01,gift,ann,100,,,
    """

  report = """
    Fund: adjustments (confidential: includes anonymous gifts)
    2026-01-01 to 2026-12-31

    Record  Date  Donor  Link  Refunded  Written off
    Total                          0.00         0.00

    Matches to check (0)
    """

  expect run_with(small_appeal(gifts), "adjustments fund") == printed(report)
}

const renewing_gifts = """
  {columns}
  1,2025-03-01,gift,ann,20,,,
  2,2025-12-31,gift,cy,100,,,
  3,2025-05-01,gift,dee,100,,,
  4,2026-02-01,gift,ann,1000,,,
  5,2026-01-01,gift,bo,100,,,
  6,2026-04-01,gift,cy,50,,,
  """

test "--mark-renewed stars each renewed household, and adds a footnote" with scenarios {
  tiers = """
    Patrons (1,000.00 and up)
      Ann *

    Friends (50.00 and up)
      Bo
      Cy *

    * Also gave before this appeal
    """

  expect run_with(small_appeal(renewing_gifts), "roll fund --mark-renewed") == printed_roll(tiers)
}

test "without --mark-renewed, the roll has no star and no footnote" with scenarios {
  tiers = """
    Patrons (1,000.00 and up)
      Ann

    Friends (50.00 and up)
      Bo
      Cy
    """

  expect run_with(small_appeal(renewing_gifts), "roll fund") == printed_roll(tiers)
}

test "any member's earlier giving earns a star, but a lone organization's doesn't" with scenarios {
  households = "id,name\nlee,Ann and Bo Lee\nroy,The Roys\n"
  donors = """
    id,name,kind,household
    ann,Ann,person,lee
    bo,Bo,person,lee
    cy,Cy,person,
    dee,Dee,person,roy
    royfund,Roy Foundation,organization,roy
    acme,Acme,organization,
    """

  gifts = """
    {columns}
    1,2025-03-01,gift,bo,100,,cy,
    2,2025-04-01,gift,royfund,500,,,
    3,2025-05-01,gift,acme,100,,,
    4,2026-02-01,gift,ann,100,,,
    5,2026-02-01,gift,cy,100,,,
    6,2026-02-01,gift,dee,1000,,,
    7,2026-02-01,gift,acme,100,,,
    """

  tiers = """
    Patrons (1,000.00 and up)
      The Roys *

    Friends (50.00 and up)
      Acme
      Ann and Bo Lee *
      Cy *

    * Also gave before this appeal
    """

  files = Files { ..small_appeal(gifts), households, donors }
  expect run_with(files, "roll fund --mark-renewed") == printed_roll(tiers)
}

test "a very old gift or an unpaid pledge earns a star, but a later gift doesn't" with scenarios {
  gifts = """
    {columns}
    1,2019-03-01,gift,ann,100,,,
    2,2025-06-01,pledge,bo,100,,,
    3,2027-01-01,gift,cy,100,,,
    4,2026-02-01,gift,ann,100,,,
    5,2026-02-01,gift,bo,100,,,
    6,2026-02-01,gift,cy,100,,,
    """

  tiers = """
    Friends (50.00 and up)
      Ann *
      Bo *
      Cy

    * Also gave before this appeal
    """

  files = small_appeal(gifts, small_policy(lapsed_since: "2023-01-01"))
  expect run_with(files, "roll fund --mark-renewed") == printed_roll(tiers)
}

test "a row that's taken back in full earns no star" with scenarios {
  gifts = """
    {columns}
    1,2025-03-01,gift,ann,100,,,
    2,2025-03-09,refund,ann,100,1,,
    3,2025-03-01,gift,bo,100,,,
    4,2025-03-09,refund,bo,99.99,3,,
    5,2025-03-01,pledge,cy,100,,,
    6,2026-01-09,write_off,cy,100,5,,
    7,2026-02-01,gift,ann,100,,,
    8,2026-02-01,gift,bo,100,,,
    9,2026-02-01,gift,cy,100,,,
    """

  tiers = """
    Friends (50.00 and up)
      Ann
      Bo *
      Cy

    * Also gave before this appeal
    """

  expect run_with(small_appeal(gifts), "roll fund --mark-renewed") == printed_roll(tiers)
}

test "a renewed household that reaches no tier brings no line and no footnote" with scenarios {
  gifts = """
    {columns}
    1,2025-03-01,gift,ann,500,,,
    2,2026-02-01,gift,ann,49.99,,,
    3,2026-02-01,gift,bo,100,,,
    """

  expect run_with(small_appeal(gifts), "roll fund --mark-renewed")
    == printed_roll("Friends (50.00 and up)\n  Bo")
}

test "no star gives away an anonymous gift, and Anonymous has none" with scenarios {
  gifts = """
    {columns}
    1,2025-03-01,gift,ann,100,,,yes
    2,2026-02-01,gift,ann,100,,,
    3,2025-03-01,gift,bo,100,,,
    4,2026-02-01,gift,bo,100,,,yes
    """

  tiers = "Friends (50.00 and up)\n  Ann\n  Anonymous"
  expect run_with(small_appeal(gifts), "roll fund --mark-renewed") == printed_roll(tiers)
}

test "every report but the roll refuses --mark-renewed" with scenarios {
  report = each("progress", "promises", "credit", "households", "adjustments")
  answer = run_with(example, "{report} fund --mark-renewed")
  expect answer.exit_code == 2 and answer.stdout == ""
  expect answer.stderr.contains("--mark-renewed")
}

test "the help shows --mark-renewed" with scenarios {
  command = each("--help", "roll --help")
  expect run_with(example, command).stdout.contains("--mark-renewed")
}

test "a missing file or a wrong command line exits with 2" with scenarios {
  expect run_with(example, "progress x")
    == CommandResult { exit_code: 2, stderr: "appeal: \"x/policy.json\": no such file or folder\n" }

  expect run_with(example, "totals fund").exit_code == 2
  expect run_with(example, "--help").stdout.contains("usage")
}

// Changes one byte of the records, or truncates them there.
test "damaged input doesn't hang the program" (position: u16, new_byte: u8?) {
  var input = copy example.gifts.bytes
  index = Int(position) % input.size
  if new_byte is some(byte) { input[index] = byte } else { input.truncate(index) }
  files = Files { ..example, gifts: input.utf8_lossy() }

  _ = tasks.isolated(
    limits: tasks.Limits { cpu: :total(1s), memory: 1 << 28 },
    () => appeal.read(files).commitments.size catch sheet.Problem(_) { 0 },
  )
}

test "a reader that goes away ends the tool with 141" with scenarios {
  with_files(example, () => {
    process = start_command("progress fund")
    process.close_output()
    expect process.wait_for_exit(1m) == 141
  })
}
