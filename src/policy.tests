import ./helpers { day, refusal }

const sample = """
  \{
    "name": "Annual Fund",
    "starts": "2026-01-01",
    "ends": "2026-12-31",
    "goal": 2500.50,
    "toward_goal": \{"pledges": "promised", "matches": "received"},
    "recognition": \{"pledges": "received", "matches": "excluded"},
    "tiers": [\{"name": "Friends", "minimum": 1}, \{"name": "Patrons", "minimum": 1000}]
  }
  """

fn read_with(right: Str, wrong: Str) -> Policy { read(sample.replace(right, wrong)) }

test "a policy is read" {
  policy = read(sample)
  expect policy.goal == 2500.50
  expect policy.toward_goal == Counting { pledges: :promised, matches: :received }
  expect policy.recognition == Counting { pledges: :received, matches: :excluded }
  expect policy.tiers[1] == Tier { name: "Patrons", minimum: 1000 }
}

test "an amount in the policy may be padded to three decimal places" {
  expect read(sample.replace("2500.50", "2500.500")).goal == 2500.50
}

test "the appeal includes its first and last days" {
  days = ["2025-12-31", "2026-01-01", "2026-12-31", "2027-01-01"]
  covered = days.map(text => read(sample).covers(day(text)))
  expect covered == [false, true, true, false]
}

test "a mistake in the policy is refused" {
  expect refusal(() => read_with("2500.50", "0")) == `policy.json: "goal": must be more than 0`
  expect refusal(() => read_with("2500.50", "2500.505"))
    == `policy.json: "goal": must have at most 2 digits after the point`
  expect refusal(() => read_with("2026-12-31", "2025-12-31"))
    == "policy.json: the appeal can't end before it starts"
  expect refusal(() => read_with("2026-12-31", "2026-02-30"))
    == `policy.json: "ends": must be a date, such as 2026-01-02`
  expect refusal(() => read_with(`"goal"`, `"gaol"`))
    == "policy.json: line 5: gaol isn't allowed here. Did you mean goal?"
  expect refusal(() => read_with("excluded", "sometimes"))
    == `policy.json: "recognition.matches": must be promised, received or excluded`
  expect refusal(() => read_with("1000}]", "1000}"))
    == "policy.json: must be JSON, but has a syntax error at line 9, column 1"
}

test "lapsed_since is before the appeal" {
  expect refusal(() => read_with(`"goal"`, `"lapsed_since": "2025-12-31", "goal"`)) == "accepted"
  expect refusal(() => read_with(`"goal"`, `"lapsed_since": "2026-01-01", "goal"`))
    == "policy.json: lapsed_since has to be before starts"
}

test "two tiers can't tie" {
  tied = `policy.json: "tiers": can't have two with the same name or the same minimum`
  expect refusal(() => read_with("1000", "1")) == tied
  expect refusal(() => read_with("Patrons", "Friends")) == tied
}
