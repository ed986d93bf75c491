# Appeal totals and recognition

Totals a charity appeal without double-counting pledges, payments and employer matches, and gives each household the recognition that its giving has earned. It reads four files from a folder, and changes nothing.

    stet build                     # writes tmp/main
    tmp/main progress example      # cash received, promises outstanding and the goal
    tmp/main promises example      # each pledge or promised match that isn't fully paid
    tmp/main credit example        # what each donor has paid, owes and is recognized for
    tmp/main households example    # the new, renewed and lapsed households
    tmp/main roll example          # the public honor roll

The first report prints:

    Riverside Library Annual Fund: progress
    2026-01-01 to 2026-12-31

                       Received  Outstanding  Committed  Toward goal
    Donors            11,850.00     1,000.00  12,850.00    12,850.00
    Employer matches   2,600.00     1,000.00   3,600.00     2,600.00
    Total             14,450.00     2,000.00  16,450.00    15,450.00

    [########################................] 61%
    Goal 25,000.00: 9,550.00 to go

`promises`, `credit` and `households` are for staff, since they name anonymous donors. The exit code is 1 for a mistake in the files, 2 for a wrong command line or a file that can't be read, and 3 if output was lost.

## The files
Start from a copy of [example/](example). The files are UTF-8, dates are like 2026-01-31, and amounts are like 1250.50. Columns can be in any order, and others are ignored.

**households.csv** has `id` and `name`. **donors.csv** has `id`, `name`, `kind` (`person` or `organization`) and `household`. A person whose household is blank is a household of one. Either file may have a `sort_as` column, to sort by surname.

**gifts.csv** has `id`, `date`, `kind`, `donor`, `amount`, `link`, `shared_with` and `anonymous`. Include earlier years, so that renewed and lapsed households can be found.

| `kind` | What it is | `link` is the id of |
|-|-|-|
| `gift` | cash that wasn't promised | nothing |
| `pledge` | a promise | nothing |
| `payment` | cash toward a promise, from anyone, such as a family foundation | the pledge or match_pledge |
| `match_pledge` | an employer's promise to match | the gift, pledge or payment that it matches |
| `match` | an employer's cash | its match_pledge, or if there's none, what it matches |

`shared_with` lists other donors to recognize, as in `bo;cy`. `anonymous` is `yes`, `no` or blank.

**policy.json** has the appeal's `name`, its first and last days (`starts` and `ends`), its `goal`, and its `tiers`, each with a `name` and a `minimum`. The optional `lapsed_since` leaves households that last gave before that date off the lapsed list. `toward_goal` and `recognition` each say what counts:
- `"pledges"`: `"promised"` counts a pledge in full, and `"received"` only what's been paid.
- `"matches"`: `"promised"`, `"received"` or `"excluded"`.

## How it counts
- A pledge or a gift belongs to the appeal that it's dated in, and so does everything that's linked to it. A promise is worth the larger of its amount and what's been paid on it.
- The donor of a record, and each person who shares it, is recognized for all of it, and for the payments and matches that are linked to it, as far as the policy counts them. A household is recognized once.
- A household is **new** if it gave to this appeal and never before, **renewed** if it gave to this one and before, and **lapsed** if it gave before and not to this one.
- Whatever is linked to an anonymous record is anonymous too. The roll places names as if none of those records existed, and lists anonymous giving apart, as "Anonymous".

[NOTES.md](NOTES.md) has the finer rules, and what was decided where the spec is silent.

## What's proved and what's tested
The program first gathers the records into *commitments*, each a promise or a gift with its cash. From those commitments on, it's proved that:
- The cash received counts each payment once, and the committed total counts each commitment once. The goal gets just what the policy counts, and never more than is committed.
- One more payment on a pledge raises the committed total only by what it pays beyond the pledge.
- Who shares a gift, and whether it's anonymous, makes no difference to the money raised.
- Recognition counts each amount once for a household, however many of its members share it, and is never more than the committed total.
- Adding an anonymous gift, pledge, match or payment changes no name and no tier on the roll. The tier for an amount is the highest that it reaches.
- The percentage shows 100 or more only when the goal is reached.
- A household that was found to have given is never called lapsed, and one that was found to have given before is never called new. Finding that out is only tested.

These are only tested:
- Reading the files, refusing mistakes and laying out the reports, by examples.
- Gathering the commitments, which includes choosing the appeal's own and passing credit and anonymity along links. Also each donor's paid and owed columns, and the count of anonymous donors. Generated records are compared with a slow model for these.

Overflow and lookups by id are checked at run time, and records whose amounts add up to more than about 92 quadrillion are refused. A report on 3.5 million records took about 6 seconds and 1.9 GB of memory.
