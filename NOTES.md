# Notes

## Open questions about the spec
None.

## Rules that must always hold
1. No money is counted twice or lost: what's committed is the cash received plus the promises outstanding.
2. A payment on a pledge never raises the committed total, except by what it pays beyond what's left of the pledge after write-offs. That cash is new money.
3. Recognition shared among several people never adds to the money raised.
4. A household is recognized once for a gift, however many of its members share it.
5. Anonymous giving, and whatever is taken back from it, never changes a name or a named donor's tier on the public roll. A star is part of the name.
6. A household that gave to this appeal is never called lapsed, and one that gave before is never called new. On the same records, no household is new in two appeals whose dates don't overlap. A row that's taken back in full is nobody's giving, and nor is a refund or a write-off.
7. Records that don't make sense are refused, with their file and line. No total is printed from part of them.
8. No row of the three CSV files is lost inside another row's cell: it's read, or the file is refused. README.md gives the two cases that get past the check, which the owner has accepted.
9. No more is taken back from a row than its amount. No refund or write-off raises the cash received, the committed total or any donor's recognition.
10. If no row is taken back in full, every report but `adjustments` is just as if each row had been entered at what's left of it.
11. Nobody is recognized for a match through a matched row that's taken back in full, or through that row's pledge.
12. A household that never gave before this appeal never has a star.
13. Apart from the stars and their footnote, the roll is the same with `--mark-renewed` as without it, in the same order.
14. Naming an employee's household in a match's `shared_with` never raises its recognition, or changes its list or star.

## Other rules
These are the ones that neither SPEC.md nor README.md gives. The owner settled those that say so.

**Money**
- Overpaying one promise doesn't settle another.
- If a pledge was meant to include an employer's match, the employer's check is entered as a `payment` (settled).
- Two `match` rows from one employer for the same money both count, since a match may arrive in installments (settled). But a `match_pledge` is refused beside any other match by that employer of the same money, unless the other links to it. A pledge and its payments are the same money, but two payments aren't. The refusal says how to make one match of the two, and to mark it anonymous if it would otherwise expose anonymous money.
- The percentage of the goal rounds down.

**Recognition**
- Whoever pays another's pledge is recognized for that payment and its matches, and not for the rest of the pledge.
- An employer is recognized for the matches that it paid, even if the policy excludes matches from the employee's recognition.
- An organization that belongs to a household, such as a family foundation, gives as a member of it. Any other has its own line on the roll, and is on no list of households.
- The match of an anonymous row stays anonymous when that row is taken back.
- A write-off may be more than what's unpaid. A pledge that's written off in full is taken back in full, whatever was paid on it. Those named on it are still recognized for its payments, whoever paid, and for the matches of those payments.

**New, renewed and lapsed**
- An unpaid pledge, a shared gift or an anonymous gift counts as a household's giving, whatever the policy recognizes. So does any payment on its pledge, whoever pays, and even if the pledge is written off. An employer's match doesn't count as the employee giving again.
- Paying a pledge from before this appeal is giving before it, for rule 12 too, so a first-time donor who pays someone else's can earn a star (settled). If their only check arrives after this appeal, they are lapsed in it.
- A gift after the appeal makes no difference to it, but a later payment, match, refund or write-off can change its reports.

**The roll**
- A household can be on the roll twice: by name for its named giving, and as "Anonymous" for the rest of its recognition. So writing off a named pledge that has anonymous payments can add an "Anonymous", or move one up.
- "Anonymous (2)" counts everyone who's recognized for anonymous money, such as two households that share a gift, or the employer and the employee of an anonymous match (settled).
- "Anonymous" never has a star. Neither it nor a `*` that was typed into a name brings the footnote. Every report but the roll refuses `--mark-renewed`.
- The roll shows no donor's amount. Its tiers run from the highest down, and empty ones are left out.
- Lists of names are alphabetical by `sort_as` and then by name, ignoring case and accents. Ties are in file order, with households.csv before donors.csv.

**Reading the files**
- One mistake is reported: the first that's found, which may not be the first in the file. The files are checked in the order policy.json, households.csv, donors.csv and gifts.csv, and a CSV file is searched for one kind of mistake after another. `read` in src/records.stet has the order for gifts.csv.
- Every column but `sort_as` has to be there, so that a misspelled heading can't expose an anonymous gift. Headings are compared without their case or the spaces around them, and a repeated one is named in lower case.
- Amounts are more than 0, even a refund's, and ids are case-sensitive.
- A link may name a later row, and a payment may be dated before its pledge. A match can't be matched, and nothing can link to a refund or a write-off.
- The two checks on a match's names look no further than README.md says. A person may match a row that they only share, another member's gift, or someone else's payment on their own pledge. A match may be shared with someone who only paid toward the matched pledge, or with an organization that's in no household, but not with the employee's household of one. If a member of the matched household is the donor of the match, or pays toward it, that's the household's own giving.
- Only the `name` and `sort_as` of households and donors have their spaces tidied. Other invisible characters, such as a joiner or a soft hyphen, stay in a name, and may affect its order.
- The four files have to be in the folder itself. A symbolic link to a file outside it is refused.
