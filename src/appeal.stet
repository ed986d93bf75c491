// Everything that's known about an appeal, read from its four files.
import ./commitments { Commitment }
import ./directory { Directory }
import ./linking
import ./policy { Policy }
import ./records

// The text of each file.
pub data Files { policy: Text, households: Text, donors: Text, gifts: Text }

pub data Appeal {
  policy: Policy,
  directory: Directory,
  // Those that belong to this appeal.
  commitments: List<Commitment>,
  // Those that belong to earlier or later appeals.
  other_commitments: List<Commitment>,
}

pub fn read(files: Files) -> Appeal {
  rules = policy.read(files.policy)
  known = directory.read(files.households, files.donors)
  gathered = linking.gather(records.read(files.gifts, known))
  Appeal {
    commitments: gathered.filter(commitment => rules.covers(commitment.act_date)),
    other_commitments: gathered.filter(commitment => not rules.covers(commitment.act_date)),
    policy: rules,
    directory: known,
  }
}
