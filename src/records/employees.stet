// Refuses a match that names the employee, as its donor or as a sharer.
part of records

// An organization may match its own giving, since a workplace giving agent sends both checks.
fn Records.check_own_matches(self, directory: Directory) {
  claim succeeds == every record in @all { not is_own_match(@all, record, directory) }

  for record in @all {
    target = @matched_by(record) else continue
    if record.donor == @all[target].donor and directory.donors[record.donor].is_person {
      message = "a person can't match their own giving, so the donor should be the employer"
      fail problem(record.line, message)
    }
  }
}

// Those who share a row are recognized whatever the policy says of matches, and count as giving. So
// a household has to get a match of its own giving through the link alone.
fn Records.check_match_sharers(self, directory: Directory) {
  claim succeeds == every record in @all { not is_shared_with_employee(@all, record, directory) }

  for record in @all {
    if @employee_sharing(record, directory) is some(sharer) {
      who = directory.donors[sharer].id
      reason = "the link already recognizes their household as far as the policy allows"
      advice = "so remove the name, or put it on the giving itself"
      fail problem(record.line, "{who} can't share this match, since {reason}, {advice}")
    }
  }
}

// Returns the record's first sharer who is in a household whose giving it matches, if any.
fn Records.employee_sharing(self, record: Record, directory: Directory) -> DonorId? {
  claim if is_well_linked(@all, record) {
    (result is not none) == is_shared_with_employee(@all, record, directory)
  }

  if record.shared_with.is_empty() { return none }
  opener = if @promise_paid_by(record) is some(promise) { @all[promise] } else { record }
  if @matched_by(opener) is none { return none }

  givers = @sources_of(opener).flat_map(source => @all[source].credited())
  parties = Set.of(givers.map(giver => directory.donors[giver].party))
  record.shared_with.first_where(sharer => {
    party = directory.donors[sharer].party
    directory.parties[party].is_household and parties.has(party)
  })
}
