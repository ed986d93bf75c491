// The harm that a match's sharers must never do to the household whose giving it matches. Both
// rules leave out a household that pays or promises such a match itself, as that's its own giving.
import ../directory { Directory, PartyId }
import ../policy { Policy }
import ../records { Record }
import ../rows {
  Audience, Period, cash_rows, cents_recognized, has_member, is_giving, is_match_for, linked,
  named_on, stands,
}

// Whoever shares it, a match adds nothing to that household's recognition if the policy excludes
// matches, or the matched row is taken back in full.
pub proof fn sharing_a_match_overrides_no_policy(
  gifts: Str,
  known: Directory,
  policy: Policy,
  at: Size,
  party: PartyId,
  audience: Audience,
) {
  claim if records.read(gifts, known) returns accepted {
    if is_matched_by_others(accepted.all, at, known, party)
        and (policy.recognition.matches is :excluded
          or not stands(linked(accepted.all, accepted.all[at]))) {
      cents_recognized(accepted.all, at, policy, known, party, audience) == 0
    }
  }

  if records.read(gifts, known) returns accepted {
    spec all = accepted.all
    if is_matched_by_others(all, at, known, party) {
      // The household is named on none of the match's own rows, so only the link could credit it.
      prove not has_member(named_on(all[at]), known, party)
      prove every row in cash_rows(all, at) { not has_member(named_on(row), known, party) }
    }
  }
}

// Nor is it that household's giving on any date, so it changes no list and earns no star.
pub proof fn sharing_a_match_renews_nobody(
  gifts: Str,
  known: Directory,
  policy: Policy,
  at: Size,
  party: PartyId,
  period: Period,
) {
  claim if records.read(gifts, known) returns accepted {
    if is_matched_by_others(accepted.all, at, known, party) {
      not is_giving(accepted.all, accepted.all[at], policy, known, party, period)
    }
  }
}

// Whether the row at `at` matches the household's giving, and no member is the donor of such a row.
spec fn is_matched_by_others(all: [Record], at: Int, known: Directory, party: PartyId) -> Bool {
  0 <= at < all.size and is_match_for(all, all[at], known, party) and every row in all {
    not (is_match_for(all, row, known, party) and has_member([row.donor], known, party))
  }
}
