// The public honor roll. The names on it are placed as if anonymous giving had never happened.
import ./appeal { Appeal }
import ./commitments { Commitment, Money, named_part }
import ./directory { Directory, PartyId }
import ./households { has_given }
import ./policy { Counting, Tier }
import ./recognition { Tally, cents_due }
import ./rows { is_household }

pub data Listing { party: PartyId, tier: Tier }

// `anonymous` has a tier for each party whose anonymous giving earns one by itself.
pub data Roll { named: List<Listing>, anonymous: List<Tier> }

pub fn honor_roll(appeal: Appeal) -> Roll {
  claim places_every_name(result.named, appeal)

  named = listings(named_recognition(appeal), appeal.policy.tiers, appeal.directory)
  Roll { named, anonymous: anonymous_tiers(appeal) }
}

// A party is listed once if its named giving earns a tier, in that tier, and otherwise not at all.
pub spec fn places_every_name(named: [Listing], appeal: Appeal) -> Bool {
  tiers = appeal.policy.tiers
  (every listing in named {
    Int(listing.party) < appeal.directory.parties.size
      and is_tier_for(listing.tier, cents_in_public(appeal, listing.party), tiers)
  })
    and (every party: PartyId {
      if Int(party) < appeal.directory.parties.size
          and any tier in tiers { tier.minimum.units <= cents_in_public(appeal, party) } {
        named.any(listing => listing.party == party)
      }
    })
    and every i in 1..named.size { named[i - 1].party < named[i].party }
}

// The households that get a star, if they're named on the roll. A star means renewed, on named
// giving alone, since a star for anonymous giving would give it away.
pub fn renewed_in_public(appeal: Appeal) -> Set<PartyId> {
  claim every party: PartyId {
    result.has(party)
      == (is_household(appeal.directory, party)
        and has_given(appeal, party, :during, :public)
        and has_given(appeal, party, :earlier(none), :public))
  }

  ours = without_anonymous(appeal.commitments)
  others = without_anonymous(appeal.other_commitments)
  households.renewed(ours, others, appeal)
}

fn anonymous_tiers(appeal: Appeal) -> List<Tier> {
  whole = recognition.by_party(appeal.commitments, appeal.policy.recognition, appeal.directory)
  named = named_recognition(appeal)
  var earned = List<Tier>()
  for party: PartyId, _ in appeal.directory.parties {
    anonymous = whole.of(party) - named.of(party)
    if tier_for(anonymous, appeal.policy.tiers) is some(tier) { earned.push(tier) }
  }

  earned
}

fn named_recognition(appeal: Appeal) -> Tally<PartyId> {
  claim every party: PartyId { result.of(party).units == cents_in_public(appeal, party) }

  public = without_anonymous(appeal.commitments)
  spec parties = appeal.directory.donors.map(donor => donor.party)
  prove every party: PartyId {
    public.sum(each => cents_due(each, appeal.policy.recognition, parties, party))
      == cents_in_public(appeal, party)
  }

  recognition.by_party(public, appeal.policy.recognition, appeal.directory)
}

pub spec fn cents_in_public(appeal: Appeal, party: PartyId) -> Int {
  parties = appeal.directory.donors.map(donor => donor.party)
  appeal.commitments.sum(
    each => cents_due_in_public(each, appeal.policy.recognition, parties, party)
  )
}

pub spec fn cents_due_in_public(
  commitment: Commitment,
  counting: Counting,
  parties: [PartyId],
  party: PartyId,
) -> Int {
  if commitment.is_anonymous { return 0 }
  cents_due(named_part(commitment), counting, parties, party)
}

// An anonymous payment is taken out before what's owed is worked out. If it were only hidden
// afterward, it would shrink the open part of a named pledge, and could lower that donor's tier.
fn without_anonymous(commitments: [Commitment]) -> List<Commitment> {
  claim every kept in result {
    not kept.is_anonymous and every payment in kept.payments { not payment.is_anonymous }
  }

  commitments.filter(commitment => not commitment.is_anonymous).map(commitment => {
    Commitment {
      ..commitment,
      payments: commitment.payments.filter(payment => not payment.is_anonymous),
    }
  })
}

fn listings(recognized: Tally<PartyId>, tiers: [Tier], directory: Directory) -> List<Listing> {
  claim every listing in result {
    tier_for(recognized.of(listing.party), tiers) == listing.tier
  }

  claim every listing in result { Int(listing.party) < directory.parties.size }
  claim every i in 1..result.size { result[i - 1].party < result[i].party }

  claim every party: PartyId {
    if Int(party) < directory.parties.size and tier_for(recognized.of(party), tiers) is not none {
      result.any(listing => listing.party == party)
    }
  }

  var found = List<Listing>()
  for party: PartyId, _ in directory.parties {
    if tier_for(recognized.of(party), tiers) is some(tier) { found.push(Listing { party, tier }) }
  }

  found
}

pub spec fn is_tier_for(earned: Tier, cents: Int, tiers: [Tier]) -> Bool {
  tiers.has(earned)
    and earned.minimum.units <= cents
    and every tier in tiers { tier.minimum <= earned.minimum or cents < tier.minimum.units }
}

fn tier_for(amount: Money, tiers: [Tier]) -> Tier? {
  claim (result is none) == every tier in tiers { amount < tier.minimum }
  claim if result is some(earned) {
    tiers.has(earned)
      and earned.minimum <= amount
      and every tier in tiers { tier.minimum <= earned.minimum or amount < tier.minimum }
  }

  tiers.filter(tier => tier.minimum <= amount).max_by(tier => tier.minimum)
}
