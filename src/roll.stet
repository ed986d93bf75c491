// The public honor roll. The names on it are placed as if anonymous giving had never happened.
import ./appeal { Appeal }
import ./commitments { Commitment, Money }
import ./directory { Directory, PartyId }
import ./policy { Tier }
import ./recognition { Tally }

pub data Listing { party: PartyId, tier: Tier }

// `anonymous` has a tier for each party whose anonymous giving earns one by itself.
pub data Roll { named: List<Listing>, anonymous: List<Tier> }

pub fn honor_roll(appeal: Appeal) -> Roll {
  counting = appeal.policy.recognition
  tiers = appeal.policy.tiers
  named = recognition.by_party(without_anonymous(appeal.commitments), counting, appeal.directory)
  whole = recognition.by_party(appeal.commitments, counting, appeal.directory)

  var anonymous = List<Tier>()
  for party: PartyId, _ in appeal.directory.parties {
    if tier_for(whole.of(party) - named.of(party), tiers) is some(tier) { anonymous.push(tier) }
  }

  Roll { named: listings(named, tiers, appeal.directory), anonymous }
}

// An anonymous payment is taken out before what's owed is worked out. If it were only hidden
// afterward, it would shrink the open part of a named pledge, and could lower that donor's tier.
fn without_anonymous(commitments: [Commitment]) -> List<Commitment> {
  commitments.filter(commitment => not commitment.is_anonymous).map(commitment => {
    Commitment {
      ..commitment,
      payments: commitment.payments.filter(payment => not payment.is_anonymous),
    }
  })
}

fn listings(recognized: Tally<PartyId>, tiers: [Tier], directory: Directory) -> List<Listing> {
  var found = List<Listing>()
  for party: PartyId, _ in directory.parties {
    if tier_for(recognized.of(party), tiers) is some(tier) { found.push(Listing { party, tier }) }
  }

  found
}

fn tier_for(amount: Money, tiers: [Tier]) -> Tier? {
  tiers.filter(tier => tier.minimum <= amount).max_by(tier => tier.minimum)
}
