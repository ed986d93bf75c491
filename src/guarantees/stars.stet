// The rules about the roll's stars, from the rows that a user gives.
import ../appeal { Appeal }
import ../directory { Directory, PartyId }
import ../households { standings }
import ../policy { Policy }
import ../records { Records }
import ../roll { renewed_in_public }
import ../rows { Period, has_seen_giving, is_private, is_renewed, is_seen_giving }
import ./insertion { is_added, left_is_kept, links_are_kept, moved }
import ./statuses { giving_follows_the_rows, renewals_follow_the_rows }

// A star means renewed, on named giving alone.
pub proof fn stars_follow_the_rows(appeal: Appeal, records: Records, party: PartyId) {
  require appeal.is_made_from(records.all)
  claim if renewed_in_public(appeal) returns starred {
    starred.has(party) == is_renewed(records.all, appeal.policy, appeal.directory, party, :public)
  }

  // A star asks about two periods, and each has the answer that the rows give.
  giving_follows_the_rows(appeal, records, party, :during, :public)
  giving_follows_the_rows(appeal, records, party, :earlier(none), :public)
}

// Nobody is thanked for coming back unless the staff's list has them as renewed too.
pub proof fn a_starred_household_has_renewed(appeal: Appeal, records: Records, party: PartyId) {
  require appeal.is_made_from(records.all)
  claim if renewed_in_public(appeal) returns starred and standings(appeal) returns found {
    if starred.has(party) {
      found.any(standing => standing.party == party and standing.status is :renewed)
    }
  }

  stars_follow_the_rows(appeal, records, party)
  renewals_follow_the_rows(appeal, records, party)
}

// Adding a row that's anonymous or linked to one that is, anywhere in the file, adds no star and
// takes none away. That includes a refund or a write-off of anonymous giving.
pub proof fn an_anonymous_row_changes_no_star(
  before: Appeal,
  after: Appeal,
  was: Records,
  now: Records,
  at: Size,
  party: PartyId,
) {
  require before.is_made_from(was.all), after.is_made_from(now.all)
  require identical(before.policy, after.policy), identical(before.directory, after.directory)
  require is_added(was.all, now.all, at), is_private(now.all, now.all[at])
  claim if renewed_in_public(before) returns first and renewed_in_public(after) returns second {
    first.has(party) == second.has(party)
  }

  // Each roll's stars go by its own rows, and those have the same named giving.
  stars_follow_the_rows(before, was, party)
  stars_follow_the_rows(after, now, party)
  named_giving_is_kept(was, now, at, before.policy, before.directory, party, :during)
  named_giving_is_kept(was, now, at, before.policy, before.directory, party, :earlier(none))
}

proof fn named_giving_is_kept(
  was: Records,
  now: Records,
  at: Int,
  policy: Policy,
  known: Directory,
  party: PartyId,
  period: Period,
) {
  require is_added(was.all, now.all, at), is_private(now.all, now.all[at])
  claim has_seen_giving(was.all, policy, known, party, period, :public)
    == has_seen_giving(now.all, policy, known, party, period, :public)

  prove every i in 0..was.all.size {
    is_seen_giving(was.all, was.all[i], policy, known, party, period, :public)
      == is_seen_giving(now.all, now.all[moved(i, at)], policy, known, party, period, :public)
  } by {
    links_are_kept(was, now, at, i)
    left_is_kept(was, now, at, i)
  }

  prove every i in 0..now.all.size {
    if is_seen_giving(now.all, now.all[i], policy, known, party, period, :public) {
      i != at
        and is_seen_giving(
          was.all,
          was.all[if i < at { i } else { i - 1 }],
          policy,
          known,
          party,
          period,
          :public,
        )
    }
  }
}
