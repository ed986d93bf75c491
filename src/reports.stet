// Lays out each report as text.
import unicode
import ./adjustments
import ./appeal { Appeal }
import ./commitments { Money, totals }
import ./directory { PartyId }
import ./households { Status }
import ./progress { Line }
import ./recognition
import ./roll

const bar_width = 40
const for_staff = "(confidential: includes anonymous gifts)"

pub fn progress_report(appeal: Appeal) -> Text {
  measured = progress.measure(appeal.commitments, appeal.policy.toward_goal)
  total = measured.total()
  rows: List<List<Text>> = [
    ["", "Received", "Outstanding", "Committed", "Toward goal"],
    progress_row("Donors", measured.donors),
    progress_row("Employer matches", measured.matches),
    progress_row("Total", total),
  ]

  goal = appeal.policy.goal
  percent = progress.percent_of_goal(total.toward_goal, goal)
  filled = Int(min(percent, 100)) * bar_width / 100
  verdict = if total.toward_goal < goal {
    "{money(goal - total.toward_goal)} to go"
  } else if total.toward_goal > goal {
    "{money(total.toward_goal - goal)} over"
  } else {
    "reached exactly"
  }

  title(appeal, "progress")
    + unicode.format_table(rows, [:left, :right, :right, :right, :right])
    + "\n[{"#".repeat(filled)}{".".repeat(bar_width - filled)}] {percent}%\n"
    + "Goal {money(goal)}: {verdict}\n"
}

fn progress_row(label: Str, line: Line) -> List<Text> {
  sums = line.totals
  [
    label,
    money(sums.received),
    money(sums.outstanding),
    money(sums.committed()),
    money(line.toward_goal),
  ]
}

pub fn promises_report(appeal: Appeal) -> Text {
  unpaid = appeal.commitments.filter(commitment => commitment.outstanding() > 0)
  var rows: List<List<Text>> = [["Record", "Kind", "Donor", "Promised", "Received", "Outstanding"]]
  for promise in unpaid {
    rows.push([
      promise.id,
      if promise.source is :donor { "pledge" } else { "match" },
      appeal.directory.donors[promise.donor].name.text,
      money(promise.promised),
      money(promise.received()),
      money(promise.outstanding()),
    ])
  }

  sums = totals(unpaid)
  rows.push([
    "Total",
    "",
    "",
    money(sums.committed()),
    money(sums.received),
    money(sums.outstanding),
  ])
  title(appeal, "promises outstanding {for_staff}")
    + unicode.format_table(rows, [:left, :left, :left, :right, :right, :right])
}

pub fn credit_report(appeal: Appeal) -> Text {
  var lines =
    recognition.donor_credits(appeal.commitments, appeal.policy.recognition, appeal.directory)
  lines.sort_by(line => appeal.directory.donors[line.donor].name.sort_key())

  var rows: List<List<Text>> = [["Id", "Donor", "Paid", "Owes", "Recognition"]]
  for line in lines {
    donor = appeal.directory.donors[line.donor]
    rows.push([
      donor.id,
      donor.name.text,
      money(line.paid),
      money(line.owed),
      money(line.recognition),
    ])
  }

  rows.push(["Total", "", money(lines.sum(line => line.paid)), money(lines.sum(line => line.owed))])
  title(appeal, "credit by donor {for_staff}")
    + unicode.format_table(rows, [:left, :left, :right, :right, :right])
    + "\nRecognition has no total, since several donors may be recognized for the same money.\n"
}

pub fn households_report(appeal: Appeal) -> Text {
  var standings = households.standings(appeal)
  standings.sort_by(standing => appeal.directory.parties[standing.party].name.sort_key())

  sections = Status.all.map(status => {
    listed = standings.filter(standing => standing.status == status)
    var rows: List<List<Text>> = [["Id", "Household", "Recognition", "Last gave before"]]
    for standing in listed {
      party = appeal.directory.parties[standing.party]
      before = if standing.last_gave_before is some(date) { "{date}" } else { "never" }
      rows.push([party.id, party.name.text, money(standing.recognition), before])
    }

    heading = "{status.heading} ({listed.size})\n"
    if listed.is_empty() {
      heading
    } else {
      heading + unicode.format_table(rows, [:left, :left, :right])
    }
  })

  title(appeal, "households {for_staff}") + sections.join("\n")
}

pub fn adjustments_report(appeal: Appeal) -> Text {
  var rows: List<List<Text>> = [["Record", "Date", "Donor", "Link", "Refunded", "Written off"]]
  var all_refunded: Money = 0, all_written_off: Money = 0
  for record in adjustments.of(appeal) {
    refunded: Money = if record.kind is :refund { record.amount } else { 0 }
    written_off = record.amount - refunded
    rows.push([
      record.id,
      "{record.date}",
      appeal.directory.donors[record.donor].name.text,
      appeal.records.all[record.link else panic("the links were checked")].id,
      money(refunded),
      money(written_off),
    ])
    all_refunded += refunded
    all_written_off += written_off
  }

  rows.push(["Total", "", "", "", money(all_refunded), money(all_written_off)])
  title(appeal, "adjustments {for_staff}")
    + unicode.format_table(rows, [:left, :left, :left, :left, :right, :right])
    + "\n"
    + matches_section(appeal)
}

fn matches_section(appeal: Appeal) -> Text {
  listed = adjustments.matches_to_check(appeal)
  heading = "Matches to check ({listed.size})\n"
  if listed.is_empty() { return heading }

  var rows: List<List<Text>> = [["Record", "Employer", "Link", "Match", "Giving"]]
  for line in listed {
    record = appeal.records.all[line.id]
    rows.push([
      record.id,
      appeal.directory.donors[record.donor].name.text,
      appeal.records.all[line.matched].id,
      money(line.worth),
      money(line.giving),
    ])
  }

  heading + unicode.format_table(rows, [:left, :left, :left, :right, :right])
}

// This one is for publishing. It has no amounts, and a tier's names are in alphabetical order.
pub fn roll_report(appeal: Appeal, mark_renewed: Bool = false) -> Text {
  honored = roll.honor_roll(appeal)
  starred = if mark_renewed { roll.renewed_in_public(appeal) } else { Set<PartyId>() }
  var sections = List<Text>()
  for tier in appeal.policy.tiers.sorted_by(tier => tier.minimum).reversed() {
    var lines = honored.named
      .filter(listing => listing.tier == tier)
      .map(listing => listing.party)
      .sorted_by(party => appeal.directory.parties[party].name.sort_key())
      .map(party => {
        name = printable(appeal.directory.parties[party].name.text)
        if starred.has(party) { "{name} *" } else { name }
      })

    anonymous = honored.anonymous.count(earned => earned == tier)
    if anonymous > 0 {
      lines.push(if anonymous == 1 { "Anonymous" } else { "Anonymous ({anonymous})" })
    }

    if lines.is_empty() { continue }

    var section = "{printable(tier.name)} ({money(tier.minimum)} and up)\n"
    for line in lines { section.add("  {line}\n") }
    sections.push(section)
  }

  if sections.is_empty() { sections.push("Nobody has reached a tier yet.\n") }
  if honored.named.any(listing => starred.has(listing.party)) {
    sections.push("* Also gave before this appeal\n")
  }

  title(appeal, "honor roll") + sections.join("\n")
}

fn title(appeal: Appeal, subject: Str) -> Text {
  name = printable(appeal.policy.name)
  "{name}: {subject}\n{appeal.policy.starts} to {appeal.policy.ends}\n\n"
}

// A name outside a table is cleaned as one inside is: invisible direction marks are left out, and
// whatever could add a line or control the terminal is replaced.
fn printable(name: Str) -> Text { unicode.format_table([[name]], []).trim_suffix("\n") }

fn money(amount: Money) -> Text { amount.text().with_commas() }
