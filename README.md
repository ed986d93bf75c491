# Appeal totals and recognition

This command totals a charity appeal, and works out the recognition that each household has earned. One generous act can appear in a charity's records as a pledge, three payments, a family foundation's check and an employer's match. The command follows the links between those records, so that the money is counted once and everyone who had a part in it is thanked.

## Running it
Put these four files in one folder. The command reads them and changes nothing. [example/](example) has a set to copy.

- **policy.json** gives the appeal's dates, its goal, the roll's tiers and what counts toward them.
- **households.csv** names the households.
- **donors.csv** names each person or organization, and their household.
- **gifts.csv** has a row for each gift, pledge, payment and match, including those of earlier years.

Build the program, and ask how far the example has come toward its goal:

    $ stet build
    $ tmp/main progress example
    Riverside Library Annual Fund: progress
    2026-01-01 to 2026-12-31

                       Received  Outstanding  Committed  Toward goal
    Donors            11,850.00     1,000.00  12,850.00    12,850.00
    Employer matches   2,600.00     1,000.00   3,600.00     2,600.00
    Total             14,450.00     2,000.00  16,450.00    15,450.00

    [########################................] 61%
    Goal 25,000.00: 9,550.00 to go

What's committed is the cash received plus the promises outstanding. This policy counts a match toward the goal only once it's paid. Now print the public honor roll:

    $ tmp/main roll example
    Riverside Library Annual Fund: honor roll
    2026-01-01 to 2026-12-31

    Benefactors (5,000.00 and up)
      Ann and Bo Lee
      Anonymous

    Patrons (1,000.00 and up)
      Acme Tools
      Lee Family Foundation
      Finn Marsh
      The Okafor Family

    Friends (50.00 and up)
      Eva Évora

Eva gave 150 by name and 5,000 anonymously, so she is a Friend, and also the anonymous Benefactor.

Four more reports are run in the same way. They are for staff, since they name anonymous donors.

- `promises` lists each pledge or promised match that isn't fully paid.
- `credit` shows what each donor has paid, owes and is recognized for.
- `households` lists the new, renewed and lapsed households.
- `adjustments` lists the refunds and write-offs, and the matches that an employer may want back.

`promises` and `adjustments` cover this appeal alone. To see an earlier appeal's open pledges and refunds, run them with that appeal's policy.json.

The exit code is 1 for a mistake in the files, 2 for a wrong command line or a file that can't be read, and 3 if output was lost.

## How it counts
- A pledge or a gift belongs to the appeal that it's dated in, and so does everything that's linked to it, however late or large.
- A promise is worth the larger of what's left of it and what's been paid on it, less refunds. An employer's match is extra money, and doesn't pay down the employee's pledge.
- The donor of a row, and each person who shares it, is recognized for all of it, and for the payments and matches that are linked to it, as far as the policy counts them. A household is recognized once.
- Whatever is linked to an anonymous row is anonymous too, even for the employer who matches it. The roll places names as if none of those rows existed, and lists anonymous giving apart, as "Anonymous".
- A household is **new** if it gave to this appeal and never before, **renewed** if it gave to this one and before, and **lapsed** if it gave before and not to this one.
- Those lists and "Last gave before" go by dates. Giving counts on the date of the gift or pledge that its links lead to and, if it's cash, also on its own date. So someone whose first check, in January, pays a December pledge is new in the first year and renewed in the second.

`tmp/main roll example --mark-renewed` puts a star after each named household that has renewed, as in `Ann and Bo Lee *`. If any name has one, the roll ends with `* Also gave before this appeal`. The earlier giving may be any member's, of any size and any age. **Anonymous giving earns no star, since the star would give it away.** So a household whose earlier giving was all anonymous is Renewed in `households`, but has no star. Don't add one by hand.

## Entering records
The files are UTF-8, dates are like 2026-01-31, and amounts are like 1250.50. Columns can be in any order, and extra ones are ignored.

**policy.json** has the appeal's `name`, its first and last days (`starts` and `ends`), its `goal`, and its `tiers`, each with a `name` and a `minimum`. The optional `lapsed_since` leaves households that last gave before that date off the lapsed list. `toward_goal` and `recognition` each say what counts:
- For `"pledges"`, `"promised"` counts a pledge in full, and `"received"` counts only what's been paid.
- For `"matches"`, the choices are `"promised"`, `"received"` and `"excluded"`.

**households.csv** has `id` and `name`. **donors.csv** has `id`, `name`, `kind` (`person` or `organization`) and `household`. A person whose household is blank is a household of one. Either file may have a `sort_as` column, to sort by surname.

**gifts.csv** has `id`, `date`, `kind`, `donor`, `amount`, `link`, `shared_with` and `anonymous`. `shared_with` lists other donors to recognize, as in `bo;cy`. `anonymous` is `yes`, `no` or blank.

| `kind` | What it is | `link` is the id of |
|-|-|-|
| `gift` | cash that wasn't promised | nothing |
| `pledge` | a promise | nothing |
| `payment` | cash toward a promise, from anyone, such as a family foundation | the pledge or match_pledge |
| `match_pledge` | an employer's promise to match | the gift, pledge or payment that it matches |
| `match` | an employer's cash | its match_pledge, or if there's none, what it matches |
| `refund` | cash that was returned or bounced | the gift, payment or match |
| `write_off` | promised money that's no longer expected | the pledge or match_pledge |

**Link cash to the promise that it pays,** even if an employer's agent sent the check. If it's entered as a `gift`, or the agent's check is linked to the employee's gift, both the cash and the open promise count. An unmarked `gift` also names the donor of an anonymous pledge.

**To hide a pledge, mark the pledge itself.** An anonymous payment doesn't hide it, or a match that links to it.

### Refunds and write-offs
Leave the original row as it is, and add a `refund` or a `write_off` that takes back some or all of it. A row may have several, up to its own amount. Each has its row's donor and isn't dated before it. It takes its row's appeal, sharers and anonymity, so it can't name sharers or be marked anonymous.

Here Ann's check bounces and she sends another. Later, the last 200 of her pledge is written off:

    id,date,kind,donor,amount,link,shared_with,anonymous
    p1,2026-02-01,pledge,ann,500,,,
    c1,2026-03-01,payment,ann,300,p1,,
    r1,2026-03-09,refund,ann,300,c1,,
    c2,2026-03-20,payment,ann,300,p1,,
    w1,2026-12-01,write_off,ann,200,p1,,

Each row counts at what's left of it. So refunding a payment reopens its promise, refunding a gift leaves nothing owed, and a write-off takes no cash away. To close a pledge, write off just what's unpaid. A row that's taken back in full is nobody's giving, though the payments and matches that link to it still count.

A replacement check is an ordinary row, and a bounced `gift` is replaced by a new `gift`. **It takes nothing from the row that bounced, so if that was marked anonymous or named sharers, do the same again.**

If a matched row is taken back in full, only those named on the match's own rows are recognized for the match. So when c1 bounces, Ann keeps a match of p1, but loses a match of c1 until you change its link to c2. Under "Matches to check", `adjustments` lists each match that's still worth something though the row that it matches has a refund or a write-off, with what each is worth now.

### Mistakes that give no warning
- A gift with a mistyped year is in none of this appeal's totals.
- A check that's entered under two ids counts twice.
- Every row counts as having happened, even one dated in the future, so don't enter scheduled installments as payments.
- A replacement `gift` that's dated after the appeal ends belongs to the next appeal.
- A match may be any size, and still counts for its employee while a cent is left of the matched row.
- A file that's cut short in its last cell is accepted, and may have lost a `yes` or some digits.
- In policy.json, `25.000` is read as 25.00.
- A heading such as `Sort As` isn't `sort_as`, so it's ignored.
- A reader of the roll can't tell a typed `*` from a star, or a donor called "Anonymous" from that line.

### Rarer rules
- A person can't be the donor of a match of their own gift, pledge or payment. An organization can, since a workplace giving agent sends both checks, and anyone may pay a `match_pledge`.
- Don't name the employee in a match's `shared_with`, since the link already recognizes them as far as the policy allows. A match, a promised match or a payment of one is refused if it's shared with a member of a household that's named on the matched row or its pledge. Remove the name, or put it on the giving itself.
- Taking a row back doesn't mend a mistake in it, so a row that would be refused still is.
- An `amount` with exactly three digits after the point is refused, since 1.500 may mean 1500 or 1.50. Other padding, as in 1.5000, is fine.
- A column that's read can't be repeated. The others may have any headings, even blank or repeated ones.
- Two stray quotes, such as ditto marks, can make one cell of the rows between them. So a CSV file is refused if any cell or heading has both a line break and at least as many commas as separate a row's cells. That's just one in a file of two columns. Replace a ditto mark with what it stands for, and put a real address on one line. A row can still be lost if it's short of a cell, or if stray quotes are in three or more columns.
- In a `name` or a `sort_as`, zero-width spaces (U+200B) are dropped, and each run of white space is read as one space, or as none at either end. If nothing is left the cell is blank, and a blank `name` is refused.

[NOTES.md](NOTES.md) has the finer rules, and what was decided where the spec is silent.

## What's proved and what's tested
The proofs cover the counting, for any rows that the program accepts. Reading the files, and sorting and printing the reports, are only tested, so a row that's misread can still give a wrong report. Below, "named giving" is every row that isn't anonymous and whose links lead to none that is.

### Proved
**Money**
- Each row of cash is counted exactly once, at what's left of it, in the appeal of the gift or pledge that its links lead to. The promises outstanding are what's unpaid on each of the appeal's promises.
- The goal gets just what the policy counts, and never more than is committed. The percentage is 100 or more just when the goal is reached.
- One more payment on a promise raises the committed total only by what it pays beyond what's left of that promise.
- Who gives or shares a row, and whether it's anonymous, makes no difference to the totals.
- The credit report's Paid and Owes columns add up to the cash received and the promises outstanding. A donor has at most one line, with their own money in those columns.

**Recognition**
- A household is recognized for just the rows that name a member, and their payments and matches, by the rules above. It gets each amount once, and never more than the committed total.
- Whoever shares a match, it adds nothing to the recognition of a household whose giving it matches, if the policy excludes matches or the matched row is taken back in full. Nor is it ever that household's giving, for a list or a star. Both leave out a household that pays or promises a match of its own giving.
- A household, or an organization that's in none, is named on the roll once, in the highest tier that its named giving reaches, or not at all if it reaches none.
- Adding anonymous giving, or taking it back, doesn't change who is named on the roll, in which tier, or who earns a star.

**Lists and stars,** where rows that are taken back in full don't count
- Each household is on at most one list, the one that "How it counts" gives it.
- A household is new or renewed if it's named on a row of this appeal, or on cash that arrived during it. It's never new if it's named on a pledge or cash from before the appeal, or on a row whose links lead to a gift or pledge from then.
- With the same rows and memberships, no household is new in two appeals whose dates don't overlap.
- A household is Renewed exactly when it has giving both during this appeal and before it. It earns a star exactly when that's true of its named giving alone, so every starred household is Renewed. An organization that's in no household earns none.

**Refunds and write-offs**
- What's left of a row is its amount less its refunds or write-offs, and is never negative.
- One more refund or write-off doesn't raise the cash received, the committed total, or the recognition of a household or of an organization that's in none.
- If every row of giving that names a household is now worth nothing, it isn't named on the roll and is on no list, whatever an employer has paid to match those rows.
- `adjustments` has just this appeal's refunds and write-offs, and just the matches to check, in file order and with what each match and matched row is worth.

**Refusals**
- Every accepted row links only to what it can pay, match or take back, and every accepted refund or write-off fits its row.
- No accepted match is a person's match of their own row, is shared with a household that it matches, or repeats a match that its employer has promised.
- Those checks refuse nothing else, and no report is printed unless the files were accepted.

[src/rows.stet](src/rows.stet) defines the terms that these claims use, and [src/guarantees/](src/guarantees) carries them from the rows to the reports. The proofs are about runs that finish. Overflow and lookups by id are checked at run time, and giving that adds up to more than about 92 quadrillion is refused.

### Only tested
- Reading the policy and the cells is only tested. That includes amounts, dates, `anonymous`, whether a donor is a person, what an id names, and that no row is lost to stray quotes in one or two columns.
- So are the other refusals, each refusal's line and message, which of several mistakes is reported, and that good files are accepted.
- Tests check that each report asks for the right figures, and then sorts, totals and prints them, with each star beside the right name and nothing else changed but the footnote.
- They check the count of "Anonymous" in each tier, the promises report, the exact percentage, the split between donors and matches, and the Recognition and Last gave before columns.
- They check that no refund or write-off raises one donor's recognition in `credit`, and that rows taken back in part give the same `progress`, `promises`, `credit`, `households` and `roll` as rows entered at what's left.

All six reports are compared with a slow model on generated files, and generated files with mistakes have to be refused at the right line. [src/end_to_end/](src/end_to_end) has worked examples, by subject. To check everything, run `stet prove --thorough` and `stet test --thorough --scripts`.

A report on 3 million records takes 6 to 10 seconds and 1.7 GB of memory.
