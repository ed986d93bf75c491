# Appeal totals and recognition

Totals a charity appeal without double-counting pledges, payments and employer matches, and gives each household the recognition that its giving has earned. It reads four files from a folder, and changes nothing.

    stet build                     # writes tmp/main
    tmp/main progress example      # cash received, promises outstanding and the goal
    tmp/main promises example      # each pledge or promised match that isn't fully paid
    tmp/main credit example        # what each donor has paid, owes and is recognized for
    tmp/main households example    # the new, renewed and lapsed households
    tmp/main roll example          # the public honor roll (--mark-renewed adds stars)
    tmp/main adjustments example   # refunds and write-offs, and the matches to check

The first report prints:

    Riverside Library Annual Fund: progress
    2026-01-01 to 2026-12-31

                       Received  Outstanding  Committed  Toward goal
    Donors            11,850.00     1,000.00  12,850.00    12,850.00
    Employer matches   2,600.00     1,000.00   3,600.00     2,600.00
    Total             14,450.00     2,000.00  16,450.00    15,450.00

    [########################................] 61%
    Goal 25,000.00: 9,550.00 to go

`promises`, `credit`, `households` and `adjustments` are for staff, since they name anonymous donors. The exit code is 1 for a mistake in the files, 2 for a wrong command line or a file that can't be read, and 3 if output was lost.

## The files
Start from a copy of [example/](example). The files are UTF-8, dates are like 2026-01-31, and amounts are like 1250.50. Columns can be in any order. Others are ignored, even if their headings are blank or the same, but a column that's read can't be repeated.

**households.csv** has `id` and `name`. **donors.csv** has `id`, `name`, `kind` (`person` or `organization`) and `household`. A person whose household is blank is a household of one. Either file may have a `sort_as` column, to sort by surname. Those with the same `sort_as` are in order of their names. In a `name` or a `sort_as`, zero-width spaces (U+200B) are dropped, and each run of white space, line breaks included, is read as one space, or as none at either end. If nothing is left, the cell is blank, and a blank `name` is refused.

**gifts.csv** has `id`, `date`, `kind`, `donor`, `amount`, `link`, `shared_with` and `anonymous`. Include earlier years, so that renewed and lapsed households can be found.

| `kind` | What it is | `link` is the id of |
|-|-|-|
| `gift` | cash that wasn't promised | nothing |
| `pledge` | a promise | nothing |
| `payment` | cash toward a promise, from anyone, such as a family foundation | the pledge or match_pledge |
| `match_pledge` | an employer's promise to match | the gift, pledge or payment that it matches |
| `match` | an employer's cash | its match_pledge, or if there's none, what it matches |
| `refund` | cash that was returned or bounced | the gift, payment or match |
| `write_off` | promised money that's no longer expected | the pledge or match_pledge |

A `match` or a `match_pledge` is refused if it links to a gift, a pledge or a payment with the same donor, and that donor is a `person`. Its donor should be the employer. An organization may do that, since a workplace giving agent sends both checks, and anyone may pay a `match_pledge`.

**Don't name the employee in a match's `shared_with`.** The link already recognizes their household, as far as the policy allows. So a `match`, a `match_pledge` or a payment of one is refused if it's shared with any member of a household that's named on the matched row, or on that row's pledge, as donor or sharer. A household of one counts. Remove the name, or put it on the giving itself. Anyone else may share a match, such as the employer whose agent sent the check.

**If an employer's agent or foundation sends the check for a promised match, link it to the `match_pledge`.** If it links to the gift, both the check and the open promise will count.

`shared_with` lists other donors to recognize, as in `bo;cy`. `anonymous` is `yes`, `no` or blank. An `amount` with exactly three digits after the point is refused, since 1.500 may mean 1500 or 1.50. Other padding, as in 1.5000, is fine.

Two stray quotes, such as ditto marks, can make one cell of the rows between them. So **each of the three CSV files is refused if any cell, as written, has both a line break and as many commas as separate a row's cells, or more.** That's eight in a file of nine columns, and just one in a file of two. It goes for a name, an address, a note or a heading. Replace a ditto mark with what it stands for. If the cell is real, such as an address of several lines, put it on one line or use fewer commas. A cell with fewer commas is always read as one cell, so a row can still be lost if it's short of a cell, or if stray quotes are in three or more columns.

**policy.json** has the appeal's `name`, its first and last days (`starts` and `ends`), its `goal`, and its `tiers`, each with a `name` and a `minimum`. The optional `lapsed_since` leaves households that last gave before that date off the lapsed list. `toward_goal` and `recognition` each say what counts:
- `"pledges"`: `"promised"` counts a pledge in full, and `"received"` only what's been paid.
- `"matches"`: `"promised"`, `"received"` or `"excluded"`.

## Refunds and write-offs
Leave the original row as it is, and add a `refund` or a `write_off` that takes back some or all of it. The amount is positive, and a row may have several, up to its own amount. Each has its row's donor and isn't dated before it. It takes its row's appeal, sharers and anonymity, so it can't name sharers or be marked anonymous. Nothing can link to one. It doesn't mend a mistake, so a row that would be refused still is, even if it's taken back in full.

Here Ann's check bounces and she sends another. Later, the last 200 of her pledge is written off:

    id,date,kind,donor,amount,link,shared_with,anonymous
    p1,2026-02-01,pledge,ann,500,,,
    c1,2026-03-01,payment,ann,300,p1,,
    r1,2026-03-09,refund,ann,300,c1,,
    c2,2026-03-20,payment,ann,300,p1,,
    w1,2026-12-01,write_off,ann,200,p1,,

The replacement, c2, is an ordinary row that links to the pledge, and a bounced `gift` is replaced by a new `gift`. **A replacement takes nothing from the row that bounced, so if that was marked anonymous or named sharers, do the same again.** To close a pledge, write off just what's unpaid. If it's written off in full, its donor is no longer recognized for a match that links to it.

If an employer has matched the giving, look at the match's link:
- A bounced payment doesn't affect a match that links to its pledge, since the pledge still stands. With a match of p1, Ann is still recognized for it when c1 bounces.
- A replacement check earns the match only if you change the match's link. With a match of c1, Ann isn't recognized for it once c1 bounces, until you change its link to c2.

`adjustments` lists this appeal's refunds and write-offs, with their totals. Under "Matches to check" it lists each match that's still worth something though the row that it matches has a refund or a write-off, since the employer may want its money back. The Match and Giving columns are what each is worth now.

## Stars on the roll
`tmp/main roll example --mark-renewed` puts a star after each renewed household that's named on the roll, as in `Ann and Bo Lee *`. If any name has one, the roll ends with `* Also gave before this appeal`. Nothing else on the roll changes, and the other reports refuse the option.

The earlier giving may be any member's, of any size, and older than `lapsed_since`. An organization with a line of its own gets no star, and nor does "Anonymous".

**Anonymous giving earns no star, since the star would give it away.** So a household whose earlier giving was all anonymous is Renewed in `households`, but has no star. Don't add one by hand.

## How it counts
- A pledge or a gift belongs to the appeal that it's dated in, and so does everything that's linked to it. A promise is worth the larger of what's left of it and what's been paid on it, less refunds.
- Each row counts at what's left of it. So refunding a payment reopens its promise, refunding a gift leaves nothing owed, and a write-off takes no cash away.
- The donor of a record, and each person who shares it, is recognized for all of it, and for the payments and matches that are linked to it, as far as the policy counts them. A household is recognized once.
- If a matched row is taken back in full, the match's money still counts, but only those named on the match's own rows are recognized for it.
- A household is **new** if it gave to this appeal and never before, **renewed** if it gave to this one and before, and **lapsed** if it gave before and not to this one.
- Those lists and "Last gave before" go by dates. A household's giving counts on the date of the gift or pledge that its links lead to and, if it's cash, also on its own date, whichever appeal it belongs to. So someone whose first check, in January, pays a December pledge is new in the first year and renewed in the second. A row that's taken back in full is nobody's giving, and nor is a refund or a write-off, but the payments and matches that link to it still count.
- Whatever is linked to an anonymous record is anonymous too. The roll places names as if none of those records existed, and lists anonymous giving apart, as "Anonymous".

[NOTES.md](NOTES.md) has the finer rules, and what was decided where the spec is silent.

## What's proved and what's tested
The proofs cover the counting. Reading the files, and sorting and printing the reports, are only tested, so a row that's misread can still give a wrong report.

These rules are proved for any rows that the program accepts. Each row counts at what's left of it after refunds and write-offs. "Anonymous giving" is any row that's anonymous, or whose links lead to one that is, and "named giving" is the rest.

**Money**
- Each row of cash is counted exactly once, though a check that's entered under two ids is two rows, and counts twice. The cash received is the sum of the appeal's rows of cash, and the promises outstanding are what's unpaid on each of its promises. A row belongs to the appeal by the date of the gift or pledge that its links lead to.
- The goal gets just what the policy counts, and never more than is committed. The percentage is 100 or more just when the goal is reached.
- One more payment on a promise, anywhere in the file, raises the committed total only by what it pays beyond what's left of that promise.
- Who gives or shares a row, and whether it's anonymous, makes no difference to the totals.
- The credit report's Paid and Owes columns add up to the cash received and the promises outstanding. A donor has at most one line, with their own money in those columns.

**Recognition**
- A household is recognized for just the rows that name a member, and their payments and matches, as far as the policy counts them. If a matched row is taken back in full, the match is credited only to those named on the match's own rows.
- Whoever shares a match, it adds nothing to the recognition of a household whose giving it matches, if the policy excludes matches or the matched row is taken back in full. Nor does it ever count as that household's giving, for a list or a star. Both leave out a household that pays or promises a match of its own giving.
- A household gets each amount once, however many members share it, and never more than the committed total.
- A household, or an organization that's in none, is named on the roll once, in the highest tier that its named giving reaches. If that reaches no tier, it isn't named.
- Adding anonymous giving, or a refund or a write-off of it, doesn't change who is named on the roll, or in which tier. The "Anonymous" lines may change. An anonymous payment doesn't hide a named pledge, so mark the pledge to hide its donor.

**New, renewed and lapsed**
- Each household is on at most one list, the one that "How it counts" gives it. Rows that are taken back in full don't count here.
- A household is new or renewed if it's named on a row of this appeal, or on cash that arrived during it.
- A household is never new if it's named on a pledge or cash from before this appeal, or on a row whose links lead to a gift or pledge from before it.
- With the same rows and memberships, no household is new in two appeals whose dates don't overlap.

**Stars**
- A household earns a star exactly when it has named giving both during this appeal and before it, not counting rows that are taken back in full. An organization that's in no household never earns one.
- A household that earns a star is on the Renewed list, so one that never gave before this appeal earns none. As on that list, a payment also counts on the date of its pledge. So a first-time donor who pays someone else's pledge from before this appeal can earn a star.
- Adding anonymous giving, or a refund or a write-off of it, doesn't change who earns a star.

**Refunds and write-offs**
- What's left of a row is its amount less its refunds or write-offs, and is never negative.
- One more refund or write-off, anywhere in the file, doesn't raise the cash received, the committed total, or the recognition of a household or of an organization that's in none.
- If every row of giving that names a household is now worth nothing, it isn't named on the roll and is on no list, whatever an employer has paid to match those rows.
- `adjustments` has just this appeal's refunds and write-offs, and just the matches to check, in file order and with what each match and matched row is worth.

**Refusals**
- Each accepted refund or write-off has its row's donor, isn't dated before it, names no sharers and isn't marked anonymous. That check refuses nothing else, apart from taking back too much.
- Each accepted row links only to what it can pay, match or take back, and no person's match links to a gift, pledge or payment of their own. An employer that has promised to match some money has no other match of it, apart from cash that links to that promise. No match, promised match or payment of one is shared with a household that's named on the matched row or its pledge. Those four checks refuse nothing else.
- No report is printed unless the files were accepted.

[src/rows.stet](src/rows.stet) defines the terms that these claims use, and [src/guarantees/](src/guarantees) carries the claims on each function from the rows to the reports.

These are only tested:
- Reading the policy, and the rows and cells of the other files. That includes amounts, dates, `anonymous`, whether a donor is a person, and which donor, household or record an id names.
- That no row of the three CSV files is lost to stray quotes, when they're in one or two columns. [NOTES.md](NOTES.md) has two rare cases that get past the check.
- That no refund or write-off raises one donor's recognition in the credit report, and that rows taken back in part give the same five reports as rows entered at what's left.
- That good files are accepted, the other refusals, and each refusal's line, message and advice.
- That each report asks for the right figures, and then sorts, totals and prints them. That includes the names on the printed roll, putting each star beside the right one, the footnote, and that `--mark-renewed` changes nothing else.
- The count of "Anonymous" in each tier, the promises report, the exact percentage of the goal, the split of progress between donors and matches, and the Recognition and Last gave before columns of the staff's reports.

All six printed reports are compared with a slow model on generated files, the roll byte for byte, with and without its stars. Those files have any mix of households, sharers, links, refunds, write-offs and policies, with their rows in any order. Generated files with mistakes in them have to be refused at the right line. Blank and repeated headings, stray quotes, decimal places, and the spacing and order of names are tested on generated files too. Column widths, unusual letters in names and other mistakes in the other three files are tested by examples.

The proofs are about runs that finish. Overflow and lookups by id are checked at run time, and records whose giving adds up to more than about 92 quadrillion are refused. A report on 3.5 million records took about 6 seconds and 1.9 GB of memory, and the roll with stars about 8 seconds.
