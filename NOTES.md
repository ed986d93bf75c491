# Notes

## Open questions about the spec
- **Which appeal does a late payment or match belong to?** Decided: the appeal in which its pledge or gift is dated, so that no two appeals count the same money. That includes anything paid beyond the pledge.
- **Is shared recognition divided?** Decided: no. Everyone named gets the whole amount, and a household gets it once.
- **Does an employer's match pay down the employee's pledge?** Decided: no, it's extra money. If the pledge was meant to include it, record the employer's check as a `payment`.
- **Is a household lapsed while it's paying off an earlier appeal's pledge?** Decided: no, it's renewed, though those payments add nothing to this appeal.
- **Is the match of an anonymous gift anonymous?** Decided: yes, for the employer too, whose tier could otherwise give the gift away.
- **Refunds and written-off pledges** aren't in the spec, and have no kind of record. Correct the amount of the original row.

## Rules that must always hold
1. No money is counted twice or lost: what's committed is the cash received plus the promises outstanding.
2. A payment on a pledge never raises the committed total, except by what it pays beyond the pledge.
3. Recognition shared among several people never adds to the money raised.
4. A household is recognized once for a gift, however many of its members share it.
5. Anonymous gifts never affect a named donor's tier on the public roll, and never put a name on it.
6. A household that gave to this appeal is never called lapsed, and one that gave before is never called new.
7. Records that don't make sense are refused, with their file and line. No total is printed from part of them.
