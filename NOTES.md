# Notes

## Open questions about the spec
None.

## Rules that must always hold
1. No money is counted twice or lost: what's committed is the cash received plus the promises outstanding.
2. A payment on a pledge never raises the committed total, except by what it pays beyond what's left of the pledge after write-offs. That cash is new money.
3. Recognition shared among several people never adds to the money raised.
4. A household is recognized once for a gift, however many of its members share it.
5. Anonymous giving, and whatever is taken back from it, never changes a name or a named donor's tier on the public roll. A star is part of the name.
6. A household that gave to this appeal is never called lapsed, and one that gave before is never called new. On the same records, no household is new in two appeals whose dates don't overlap. A row that's taken back in full is nobody's giving, and nor is a refund or a write-off.
7. Records that don't make sense are refused, with their file and line. No total is printed from part of them.
8. No row of the three CSV files is lost inside another row's cell: it's read, or the file is refused. The first settled rule below has what gets past the check.
9. No more is taken back from a row than its amount. No refund or write-off raises the cash received, the committed total or any donor's recognition.
10. If no row is taken back in full, every report but `adjustments` is just as if each row had been entered at what's left of it.
11. Nobody is recognized for a match through a matched row that's taken back in full, or through that row's pledge.
12. A household that never gave before this appeal never has a star.
13. Apart from the stars and their footnote, the roll is the same with `--mark-renewed` as without it, in the same order.
14. Naming an employee's household in a match's `shared_with` never raises its recognition, or changes its list or star.

## Other rules
The owner has settled these:
- The check for stray quotes counts commas one cell at a time, and that can still lose a row. In a file with three notes columns, a row that ends `a,",b` swallows a next row that ends `",","`. The long cell is one comma under the limit, and the last two ditto marks make up the count of cells. A swallowed row that's short of a cell can get past too.
- A late payment or match belongs to the appeal in which its pledge or gift is dated, so that no two appeals count the same money. That includes anything paid beyond what's left of the pledge.
- Shared recognition isn't divided. Everyone named gets the whole amount, and a household gets it once.
- An employer's match is extra money, and doesn't pay down the employee's pledge. If the pledge was meant to include it, record the employer's check as a `payment`.
- A household that's paying off an earlier appeal's pledge is renewed, though those payments add nothing to this appeal.
- The match of an anonymous gift is anonymous, for the employer too, whose tier could otherwise give the gift away.
- Two `match` rows from one employer for the same gift both count, since a match may arrive in installments. That's so even if one links to a pledge and the other to its payment. A repeat is only refused when one of the two is a `match_pledge`, or they have the same id.
- A match from someone else is the one that an employer promised only if it links to the `match_pledge`.
- An anonymous payment doesn't hide its pledge. If the policy recognizes promises, a named pledge puts its donor on the roll though every payment is anonymous, and a match that's linked to the pledge is named too. Mark the pledge to hide it all.
- "Anonymous (2)" counts everyone who's recognized for anonymous money. One anonymous match of a named gift counts the employer and the employee.
- A bounced payment doesn't affect a match that links to its pledge, since the pledge still stands. So until the pledge is written off in full, its donor is recognized for the match, and may be on the roll for that alone. The match isn't listed to check until the pledge has a write-off.
- A replacement check earns the match of the one that bounced only if staff change the match's link.
- Anonymous giving earns no star, since the star would give it away, against rule 5. So a household whose earlier giving was all anonymous is Renewed in `households`, and has no star.
- Someone whose first check pays an earlier appeal's pledge gave to that appeal, and can earn a star. That's giving before this appeal, for rule 12 too.

The rest:
- Every row counts as having happened, even one dated in the future. Don't list scheduled installments as payments.
- A payment may be dated before its pledge, and a link may name a later row.
- A refund or a write-off may be dated on the same day as its row, and may come before it in the file.
- A write-off may be more than what's unpaid. A pledge that's written off in full is taken back in full, whatever was paid on it, so nobody is recognized for a match that links to it but those on the match's own rows.
- Those named on a promise that's written off in full are still recognized for its payments, whoever paid, and for the matches of those payments. The payments are still their giving.
- The match of an anonymous row stays anonymous when that row is taken back.
- Writing off a named pledge that has anonymous payments can add an "Anonymous" to the roll, or move one up, since the pledge no longer covers that cash. The household's whole recognition doesn't rise.
- Overpaying one promise doesn't settle another. Only its link makes cash pay a pledge, so a `gift` from someone with an open pledge is new money.
- A `match_pledge` is refused beside any other match by that employer of the same money, unless the other links to it. A pledge and its payments are the same money, but two payments aren't. A match can't be matched.
- That refusal says how to make one match of the two, and to mark it anonymous if it would otherwise expose anonymous money.
- A person's match is only compared with the donor of the row that it links to. So a person may match a row that they only share, another member's gift, or someone else's payment on their own pledge.
- A match's sharers are only compared with those named on the matched row and its pledge. So someone who only paid toward a matched pledge may share its match, and so may an organization that's in no household, even if it's the matched row's donor. If a member of the matched household is the donor of the match, or pays toward it, that's the household's own giving.
- Whoever pays another's pledge is recognized for that payment and its matches, and not for the rest of the pledge.
- An employer is recognized for the matches that it paid, even if the policy excludes matches from the employee's recognition.
- An organization that belongs to a household, such as a family foundation, gives as a member of it. Any other has its own line on the roll, and is on no list of households.
- Unless it's taken back in full, an unpaid pledge, a shared gift or an anonymous gift counts as a household's giving, whatever the policy recognizes. So does any payment on its pledge, whoever pays. An employer's match doesn't count as the employee giving again.
- A gift after the appeal makes no difference to it, but a later payment or match does, since it's also dated by what it follows. Someone whose only check pays an older pledge, after this appeal, is lapsed in this one. A later refund or write-off changes an earlier appeal's reports too.
- A household whose last gift was before `lapsed_since` is renewed if it gives again.
- A household can be on the roll twice: by name for its named giving, and as "Anonymous" for the rest of its recognition. An anonymous gift that two households share counts as two.
- "Anonymous" never has a star, so a renewed household that's on the roll only as "Anonymous" brings no footnote.
- A `*` that was typed into a name is printed as part of it. It brings no footnote, but a reader can't tell it from a star.
- The roll shows no donor's amount. Its tiers run from the highest down, and empty ones are left out. Lists of names are alphabetical, ignoring case and accents. Where the names tie too, they're in file order, with households.csv before donors.csv.
- Only the `name` and `sort_as` of households and donors have their spaces tidied, and not ids or the names in policy.json. Other invisible characters, such as a joiner or a soft hyphen, stay in a name, and may affect its order.
- The percentage of the goal rounds down.
- Amounts are more than 0, and ids are case-sensitive. Every column but `sort_as` has to be there, so that a misspelled heading can't expose an anonymous gift. Only the first mistake is reported.
- Headings are compared without their case, or the spaces around them. A repeated one is named in lower case.
- The four files have to be in the folder itself. A symbolic link to a file outside it is refused.
