// Everything that's known about an appeal, read from its four files.
import ./commitments { Commitment }
import ./directory { Directory }
import ./linking { are_commitments_of }
import ./policy { Policy }
import ./records { Record, Records }
import ./rows { openers, openers_in, openers_outside, opens_in }

// The text of each file.
pub data Files { policy: Text, households: Text, donors: Text, gifts: Text }

pub data Appeal {
  policy: Policy,
  directory: Directory,
  // Every row of gifts.csv, whichever appeal it belongs to.
  records: Records,
  // Those that belong to this appeal.
  commitments: List<Commitment>,
  // Those that belong to earlier or later appeals.
  other_commitments: List<Commitment>,
}

pub fn read(files: Files) -> Appeal {
  claim if succeeds {
    identical(result.policy, policy.read(files.policy))
      and identical(result.directory, directory.read(files.households, files.donors))
      and identical(result.records, records.read(files.gifts, result.directory))
      and result.is_made_from(records.read(files.gifts, result.directory).all)
  }

  rules = policy.read(files.policy)
  known = directory.read(files.households, files.donors)
  gifts = records.read(files.gifts, known)
  Appeal.of(rules, known, gifts)
}

fn Appeal.of(take rules: Policy, take known: Directory, take gifts: Records) -> Appeal {
  claim identical(result.policy, old rules) and identical(result.directory, old known)
  claim identical(result.records, old gifts) and result.is_made_from((old gifts).all)

  gathered = linking.gather(gifts)
  proof filtering_keeps_pairs(
    gathered,
    gifts.all,
    openers(gifts.all),
    commitment => rules.covers(commitment.act_date),
    at => opens_in(gifts.all, at, rules),
  )
  proof filtering_keeps_pairs(
    gathered,
    gifts.all,
    openers(gifts.all),
    commitment => not rules.covers(commitment.act_date),
    at => not opens_in(gifts.all, at, rules),
  )
  Appeal {
    commitments: gathered.filter(commitment => rules.covers(commitment.act_date)),
    other_commitments: gathered.filter(commitment => not rules.covers(commitment.act_date)),
    policy: rules,
    directory: known,
    records: gifts,
  }
}

// Each row that opens a commitment has it in one of the two lists, by the date of its first act.
pub spec fn Appeal.is_made_from(self, all: [Record]) -> Bool {
  are_commitments_of(@commitments, all, openers_in(all, @policy))
    and are_commitments_of(@other_commitments, all, openers_outside(all, @policy))
}

proof fn filtering_keeps_pairs(
  commitments: [Commitment],
  all: [Record],
  places: [Int],
  keep: fn(Commitment) -> Bool,
  keep_place: fn(Int) -> Bool,
) {
  require are_commitments_of(commitments, all, places)
  require every i in 0..places.size { keep(commitments[i]) == keep_place(places[i]) }
  claim are_commitments_of(commitments.filter(keep), all, places.filter(keep_place))

  if places.size > 0 {
    last = places.size - 1
    filtering_keeps_pairs(commitments[..last], all, places[..last], keep, keep_place)
  }
}
