// Refuses a promised match that's entered a second time, and says how to make one of the two.
part of records

// An employer's promise to match some money, and a separate match of the same money, are probably
// one match that was entered twice. A pledge and its payments are the same money.
fn Records.check_promised_matches(self) {
  claim succeeds == every promise in 0..@all.size {
    every other in 0..@all.size { not is_double_entry(@all, promise, other) }
  }

  var promises_on = Map<(DonorId, RecordId), RecordId>()
  var promises_under = Map<(DonorId, RecordId), RecordId>()
  for id: RecordId, record in @all {
    invariant every (donor, target), promise in promises_on {
      is_match_pledge(@all, Int(promise), donor) and @all[promise].link == target
    }

    invariant every (donor, origin), promise in promises_under {
      is_match_pledge(@all, Int(promise), donor)
        and link_place(@all, link_place(@all, Int(promise))) == Int(origin)
    }

    invariant every at in 0..Int(id) {
      if @all[at].kind is :match_pledge and @all[at].link is some(target) {
        promises_on.has((@all[at].donor, target))
          and promises_under.has((@all[at].donor, @all[target].link else target))
      }
    }

    if record.kind is :match_pledge and record.link is some(target) {
      promises_on[(record.donor, target)] = id
      promises_under[(record.donor, @origin(target))] = id
    }
  }

  for id: RecordId, record in @all {
    invariant every at in 0..Int(id) {
      if @all[at].kind is :match | :match_pledge
          and not pays_a_promise(@all, @all[at])
          and @all[at].link is some(target) {
        is_none_or(promises_on.get((@all[at].donor, target)), at)
          and is_none_or(promises_on.get((@all[at].donor, @all[target].link else target)), at)
          and is_none_or(promises_under.get((@all[at].donor, target)), at)
      }
    }

    target = @matched_by(record) else continue
    overlapping = [
      promises_on.get((record.donor, target)),
      promises_on.get((record.donor, @origin(target))),
      promises_under.get((record.donor, target)),
    ]

    for found in overlapping {
      if found is some(other) and other != id { fail @double_entry(record, @all[other]) }
    }
  }
}

// Making one match of the two mustn't put anonymous money on a named row.
fn Records.double_entry(self, record: Record, promise: Record) -> Problem {
  advice = if record.kind is :match {
    needs_mark = @follows_anonymous(record)
    "link this match to {promise.id}{if needs_mark { ", and mark it anonymous" } else { "" }}"
  } else {
    needs_mark = [record, promise].any(each => each.is_anonymous or @follows_anonymous(each))
    "merge the two{if needs_mark { ", and mark the result anonymous" } else { "" }}"
  }

  problem(record.line, "this employer already promised a match in {promise.id}, so {advice}")
}

fn Records.follows_anonymous(self, record: Record) -> Bool {
  @sources_of(record).any(source => @all[source].is_anonymous)
}

spec fn is_match_pledge(all: [Record], at: Int, donor: DonorId) -> Bool {
  0 <= at < all.size and all[at].kind is :match_pledge and all[at].donor == donor
}

spec fn is_none_or(found: RecordId?, at: Int) -> Bool {
  if found is some(id) { Int(id) == at } else { true }
}
