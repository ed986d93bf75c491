# Reviews

## 2027-01-07, of 595b08a
One bug, in reading donors.csv and households.csv. None was found in the counting.

**Tried**
- 2,272 random appeals, with every kind of row and dates on the appeal's edges, against a separate model. The cash and committed totals, the Renewed count and the whole roll, with and without stars, all agreed.
- Odd amounts, dates, names, headings and policies, the largest amount, and links in a circle. Files that are empty, cut short, pasted twice, not UTF-8 or reached through a link. Wrong options, and a full disk.
- Ditto marks in each CSV file, including all 256 ways to put them in two notes columns of four gifts, which lost no gift.
- 3.5 and 5 million records, 200,000 matched payments on one pledge, and 24,000 payments on a pledge that 2,000 donors share. Nothing panicked, and reports took seconds.

### Bug: two ditto marks in donors.csv credit a gift to the wrong household
Use example/policy.json, and these files. Each `"` means "same address as above".

    households.csv
    id,name
    lee,Ann and Bo Lee
    dunn,The Dunns

    donors.csv
    id,name,address,kind,household
    bo,Bo Lee,1 High St,person,lee
    ann,Ann Lee,",person,lee
    cy,Cy Dunn,9 Low Rd,person,dunn
    di,Di Dunn,",person,dunn

    gifts.csv
    id,date,kind,donor,amount,link,shared_with,anonymous
    g,2026-02-01,gift,ann,6000,,,

**Right answer:** "Ann and Bo Lee" under Benefactors, or a refusal at donors.csv, line 3. SPEC.md gives each household the recognition that its own giving has earned, and README.md says that other columns are ignored.

**What it did:** `roll` exits with 0 and no warning, and its only Benefactor is "The Dunns", who gave nothing. The Lees aren't on the public roll. `households` credits the 6,000.00 to the Dunns too, while `credit` shows it as Ann's.

It takes marks in a column before `household`, and no gift from the donors after the first mark, up to the second. households.csv does the same: with the columns `id,town,name` and the rows `lee,",Ann and Bo Lee` and `dunn,",The Dunns`, Ann's gift is printed as "The Dunns", if no donor is in `dunn`.

The ticket on stray quotes (05906cd) was about lost gifts, and left the other files "read as before". A real address of several lines has to stay readable there.

### Gaps for the owner to decide
Each was tried, and does what README.md, NOTES.md or a ticket says, but could hurt a user.

Not yet settled:
- **A first-time donor can get a star.** Eva's first check, on 2026-01-05, pays Ann's pledge of 2025-12-01, and she gives 60 in February. The roll has `Eva *`, "Also gave before this appeal", and `households` says that she last gave on 2025-12-01. That follows README.md's dating, but a reader would say it breaks rule 12. A first pledge of 2026-01-10 that was paid on 2025-12-30 gets a star too.
- **A household whose earlier giving was all anonymous has no star,** though the ticket would give it one. This is the open question in NOTES.md. Giving it one would reveal the gift.
- **A replacement check can expose an anonymous donor.** An anonymous 6,000 bounces, and its replacement isn't marked. The household is named as a Benefactor, with no warning.
- **A file that's cut short in its last cell is accepted.** If a final `yes` is lost, that donor is named on the roll. If `amount` is last, 6000 cut to 60 counts as 60.
- **A mistyped year gives no warning.** A gift dated 2062 or 0026 is in none of this appeal's totals, and a payment dated 2062 counts as cash received.
- **A cent left of a gift keeps its whole match.** With 5,999.99 of 6,000 refunded, the household is still a Benefactor through a match of 6,000.
- **Names can pass for the roll's own marks.** `Zed *` looks starred, and a donor called "Anonymous" looks like the anonymous line.

Settled before, and still so:
- Stray quotes in three notes columns of gifts.csv, or around a row that's short of a cell, lose a gift. In both of the cases in NOTES.md, gifts of 100 and 900 total 100.00.
- One match of 500 counts as 1,000 if it's entered against both a pledge and its payment, or if it's promised and an agent's check then links to the gift.
- A named pledge of 6,000 whose only payment is anonymous names its donor as a Benefactor.
- A donor whose only check bounced stays a Benefactor through a match of the pledge, and "Matches to check" is empty.
- In policy.json, a goal of `25.000` is read as 25.00, and a minimum of `1.000` as 1.00.
