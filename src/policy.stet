// The appeal's dates, goal and tiers, and what counts toward them.
import json { Json }
import time
import ./commitments { Money, Source }
import ./sheet { Problem, Required }

pub const file = "policy.json"

pub type Positive = Money where it > 0, "must be more than 0"

pub type PledgeBasis = promised | received
pub type MatchBasis = promised | received | excluded

// Whether money counts as soon as it's promised, or only once it's received.
pub data Counting { pledges: PledgeBasis, matches: MatchBasis }

pub fn Counting.counts_cash(self, source: Source) -> Bool {
  source is :donor or @matches is not :excluded
}

pub fn Counting.counts_promises(self, source: Source) -> Bool {
  match source {
    :donor => @pledges is :promised
    :employer_match => @matches is :promised
  }
}

pub data Tier { name: Required, minimum: Positive }

pub type Tiers = List<Tier>
  where are_distinct(it), "can't have two with the same name or the same minimum"

fn are_distinct(tiers: [Tier]) -> Bool {
  claim if result { tiers.all_distinct(tier => tier.minimum) }

  Set.of(tiers.map(tier => tier.minimum)).size == tiers.size
    and Set.of(tiers.map(tier => tier.name)).size == tiers.size
}

// The appeal includes both `starts` and `ends`.
pub data Policy {
  name: Required,
  starts: time.Date,
  ends: time.Date,
  goal: Positive,
  toward_goal: Counting,
  recognition: Counting,
  tiers: Tiers,
  // A household that last gave before this date is left off the list of lapsed households.
  lapsed_since: time.Date?,
}
  where starts <= ends, "the appeal can't end before it starts",
    lapsed_since.map(since => since < starts) else true, "lapsed_since has to be before starts"

Policy is Json

pub fn Policy.covers(self, date: time.Date) -> Bool { @starts <= date <= @ends }

pub fn read(text: Str) -> Policy {
  json.decode_strict<Policy>(text) catch e { fail Problem { file, line: none, message: "{e}" } }
}
