# Reviews

Each review describes the commit that it names. The bugs in the two below have since been fixed, and so have their gaps about a match's `shared_with` and pasted characters. The two questions about stars are settled in NOTES.md. The other gaps stay as they are.

## 2027-01-07, of 595b08a
One bug, in reading donors.csv and households.csv. None was found in the counting.

**Tried**
- 2,272 random appeals, with every kind of row and dates on the appeal's edges, against a separate model. The cash and committed totals, the Renewed count and the whole roll, with and without stars, all agreed.
- Odd amounts, dates, names, headings and policies, the largest amount, and links in a circle. Files that are empty, cut short, pasted twice, not UTF-8 or reached through a link. Wrong options, and a full disk.
- Ditto marks in each CSV file, including all 256 ways to put them in two notes columns of four gifts, which lost no gift.
- 3.5 and 5 million records, 200,000 matched payments on one pledge, and 24,000 payments on a pledge that 2,000 donors share. Nothing panicked, and reports took seconds.

### Bug: two ditto marks in donors.csv credit a gift to the wrong household
Use example/policy.json, and these files. Each `"` means "same address as above".

    households.csv
    id,name
    lee,Ann and Bo Lee
    dunn,The Dunns

    donors.csv
    id,name,address,kind,household
    bo,Bo Lee,1 High St,person,lee
    ann,Ann Lee,",person,lee
    cy,Cy Dunn,9 Low Rd,person,dunn
    di,Di Dunn,",person,dunn

    gifts.csv
    id,date,kind,donor,amount,link,shared_with,anonymous
    g,2026-02-01,gift,ann,6000,,,

**Right answer:** "Ann and Bo Lee" under Benefactors, or a refusal at donors.csv, line 3. SPEC.md gives each household the recognition that its own giving has earned, and README.md says that other columns are ignored.

**What it did:** `roll` exits with 0 and no warning, and its only Benefactor is "The Dunns", who gave nothing. The Lees aren't on the public roll. `households` credits the 6,000.00 to the Dunns too, while `credit` shows it as Ann's.

It takes marks in a column before `household`, and no gift from the donors after the first mark, up to the second. households.csv does the same: with the columns `id,town,name` and the rows `lee,",Ann and Bo Lee` and `dunn,",The Dunns`, Ann's gift is printed as "The Dunns", if no donor is in `dunn`.

The ticket on stray quotes (05906cd) was about lost gifts, and left the other files "read as before". A real address of several lines has to stay readable there.

### Gaps for the owner to decide
Each was tried, and does what README.md, NOTES.md or a ticket says, but could hurt a user.

Not yet settled:
- **A first-time donor can get a star.** Eva's first check, on 2026-01-05, pays Ann's pledge of 2025-12-01, and she gives 60 in February. The roll has `Eva *`, "Also gave before this appeal", and `households` says that she last gave on 2025-12-01. That follows README.md's dating, but a reader would say it breaks rule 12. A first pledge of 2026-01-10 that was paid on 2025-12-30 gets a star too.
- **A household whose earlier giving was all anonymous has no star,** though the ticket would give it one. This is the open question in NOTES.md. Giving it one would reveal the gift.
- **A replacement check can expose an anonymous donor.** An anonymous 6,000 bounces, and its replacement isn't marked. The household is named as a Benefactor, with no warning.
- **A file that's cut short in its last cell is accepted.** If a final `yes` is lost, that donor is named on the roll. If `amount` is last, 6000 cut to 60 counts as 60.
- **A mistyped year gives no warning.** A gift dated 2062 or 0026 is in none of this appeal's totals, and a payment dated 2062 counts as cash received.
- **A cent left of a gift keeps its whole match.** With 5,999.99 of 6,000 refunded, the household is still a Benefactor through a match of 6,000.
- **Names can pass for the roll's own marks.** `Zed *` looks starred, and a donor called "Anonymous" looks like the anonymous line.

Settled before, and still so:
- Stray quotes in three notes columns of gifts.csv, or around a row that's short of a cell, lose a gift. In both of the cases in NOTES.md, gifts of 100 and 900 total 100.00.
- One match of 500 counts as 1,000 if it's entered against both a pledge and its payment, or if it's promised and an agent's check then links to the gift.
- A named pledge of 6,000 whose only payment is anonymous names its donor as a Benefactor.
- A donor whose only check bounced stays a Benefactor through a match of the pledge, and "Matches to check" is empty.
- In policy.json, a goal of `25.000` is read as 25.00, and a minimum of `1.000` as 1.00.

## 2027-01-07, second review, of 7bc25ee
Two small bugs, in sorting names and in reading headings. None was found in the counting. The ditto bug above is still open, and is worse than either.

**Tried**
- The four staff reports' lines, against a separate model, on 2,304 random appeals. All agreed. Their files had shuffled and extra columns, padded cells, quoted notes, blank rows, byte-order marks and either line ending.
- The order of names: ties, other alphabets, pasted invisible characters and `sort_as`. Blank and repeated headings, other ways to write amounts and dates, and odd folder names and paths.
- 6,000 damaged copies of example/. None panicked, or printed a report along with an error.
- 16,384 columns, a million blank rows, 500 tiers, and 300,000 tied names, members of one household or write-offs of one pledge. Each took under 3 seconds. The slowest case was the starred roll for 36,000 matched payments on a pledge that 3,000 donors share, at 24 seconds.
- The gaps in NOTES.md that the first review doesn't list.

### Bug: households with the same surname aren't in alphabetical order
Use example/policy.json, and these files. `sort_as` has just the surname, as it does in example/households.csv.

    households.csv
    id,name,sort_as
    z,Zoe and Tom Smith,Smith
    a,Ann and Bo Smith,Smith
    m,Max Smith,Smith

    donors.csv
    id,name,kind,household
    zoe,Zoe Smith,person,z
    ann,Ann Smith,person,a
    max,Max Smith,person,m

    gifts.csv
    id,date,kind,donor,amount,link,shared_with,anonymous
    1,2026-02-01,gift,ann,100,,,
    2,2026-02-01,gift,max,100,,,
    3,2026-02-01,gift,zoe,100,,,

**Right answer:** Ann and Bo, Max, then Zoe and Tom. NOTES.md says that lists of names are alphabetical, and README.md offers `sort_as` "to sort by surname".

**What it did:** the public `roll` lists Zoe and Tom, Ann and Bo, then Max, which is the file's order. So does `households`, and `credit` does the same with donors whose `sort_as` is `Smith`.

### Bug: two unused columns whose headings are a space get a file refused
Use the same files, but with this households.csv. Each of its last two headings is one space, so both look empty in a spreadsheet.

    id,name," "," "
    z,Zoe and Tom Smith,,
    a,Ann and Bo Smith,,
    m,Max Smith,,

**Right answer:** the report. README.md says that other columns are ignored, and NOTES.md lets two unread columns have one heading. Two empty headings are accepted, and so are two called `note`.

**What it did:** it exits with 1, and says "households.csv, line 1: two columns have the same name", without saying which. gifts.csv is refused in the same way.

### More on the open ditto bug
- Stray quotes in the `name` column put private columns on the public roll. With the heading `id,kind,household,name,address,phone`, the rows `ann,person,,"Ann Lee,1 High St,555-0101` and `bo,person,,Bo Lee",9 Low Rd,555-0102`, and a gift of 6,000 from Ann alone, `roll` exits with 0. Its Benefactor is `Ann Lee,1 High St,555-0101�bo,person,,Bo Lee`.
- It needs no extra column. Ditto marks in `sort_as`, for a spouse's surname, credit the Dunns too, if that column is before `household`.

### More gaps for the owner to decide
Each was tried, and gives no warning.

Not yet settled:
- **Naming the employee in a match's `shared_with` overrides the policy.** With matches `"excluded"`, Ann's gift of 3,000 and such a match of 3,000 make her a Benefactor. If it's a late match of last year's gift, it also makes her Renewed.
- **Cash for an anonymous pledge that's entered as a `gift` names its donor, and counts twice.** With 6,000 of each, and only the pledge marked, both Ann and "Anonymous" are Benefactors.
- **Last year's business is in none of this year's reports.** `promises` leaves out an unpaid pledge of 2025-12-01, though the help says "each pledge". `adjustments` leaves out a December gift that bounces in January, and its match. Staff have to run last year's policy to see them.
- **A replacement can move a gift to the next appeal.** A gift of 2026-12-28 bounces, and is replaced on 2027-01-06 as README.md says. The 2026 appeal gets nothing.
- **A match may be any size.** A match of 9,000 for a gift of 50 makes the employee a Benefactor, and isn't listed to check.
- **A spouse can match a gift that she shares.** With 3,000 for each row, Ann and Bo are both recognized for 6,000, and no employer is.
- **A payment that's scheduled for 2028 is cash received today,** and the pledge shows that much less outstanding.
- **A heading of `Sort As` is ignored,** so the roll is sorted by first name.
- **Pasted characters reach the public roll.** A name that ends in a line break prints as `Ann Lee�`, and one that begins with a zero-width space is listed after Z.

Settled before, and still so:
- A payment of 6,000 in 2026 that links to a paid-up 2025 pledge of 500 is in none of 2026's totals, and its donor isn't on the roll.
- Bo's first check ever, on 2027-01-05, pays Ann's pledge of 2025. The 2026 report calls him Lapsed, and says that he last gave on 2025-02-01.
