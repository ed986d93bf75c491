import ./helpers { refusal }

const households = "id,name\nlee,Ann and Bo Lee\n"

fn read_donors(rows: Str) -> Directory { read(households, "id,name,kind,household\n{rows}") }

fn party_of(directory: Directory, id: Str) -> (Text, Bool) {
  donor = directory.find_donor(id) else panic("the test has that donor")
  party = directory.parties[directory.donors[donor].party]
  (party.name.text, party.is_household)
}

test "a donor is recognized with their household, or else alone" {
  directory = read_donors("""
    cy,Cy Dunn,person,
    ann,Ann Lee,person,lee
    acme,Acme,organization,
    fund,Lee Family Fund,organization,lee
    """)

  expect party_of(directory, "ann") == ("Ann and Bo Lee", true)
  expect party_of(directory, "fund") == ("Ann and Bo Lee", true)
  expect party_of(directory, "cy") == ("Cy Dunn", true)
  expect party_of(directory, "acme") == ("Acme", false)
  expect directory.find_donor("lee") is none
}

test "names sort without their case or accents, or as sort_as says" {
  expect name("Évora", none).sort_key() < name("ewing", none).sort_key()
  expect name("Zoe Abel", "Abel, Zoe").sort_key() < name("Al Best", "Best, Al").sort_key()
}

test "a stroke, a ligature or a curly apostrophe doesn't move a name in the order" {
  names = [
    "Adams", "Æbelø", "Đặng", "Dunn", "Łukasiewicz", "Lyons", "O’Brien", "O'Connor", "Østergaard",
    "Owen", "Yılmaz", "Yin", "Zhang",
  ]

  sorted = names.map(each => name(each, none)).sorted_by(each => each.sort_key())
  expect sorted.map(each => each.text[..]) == names
}

test "a mistake in a membership is refused" {
  expect refusal(() => read_donors("ann,Ann,person,li"))
    == "donors.csv, line 2: there's no household li in households.csv"
  expect refusal(() => read_donors("ann,Ann,person,lee\nann,Ann,person,"))
    == "donors.csv, line 3: the id ann is already used on line 2"
  expect refusal(() => read_donors("a;b,Ann,person,"))
    == "donors.csv, line 2: id: can't contain a semicolon"
  expect refusal(() => read_donors(",Ann,person,")) == "donors.csv, line 2: id: can't be blank"
  expect refusal(() => read_donors("ann,Ann,pet,"))
    == "donors.csv, line 2: kind: must be one of the allowed values (person, organization)"
  expect read("id,name\nh,A\nh,B", "id,name,kind,household") fails Problem { line: 3, .. }
}

test "an address may have several lines, if it has fewer commas than a row" {
  address = "\"1 High St\nRiverside, CA\""
  directory = read(
    "id,name,address\nlee,The Lees,{address}",
    "id,name,kind,household,address\nann,Ann,person,lee,{address.replace("St", "St, Flat 2,")}",
  )

  expect party_of(directory, "ann") == ("The Lees", true)
}

test "an address of several lines and a row's commas is refused, until it's put on one line" {
  with_address = "id,name,address\nlee,The Lees,\"1 High St, Flat 2,\nRiverside, CA, USA\""
  donors = "id,name,kind,household\nann,Ann,person,lee"
  expect read(with_address, donors) fails Problem { file: "households.csv", line: 2, .. }
  expect party_of(read(with_address.replace(",\n", ", "), donors), "ann") == ("The Lees", true)
}
