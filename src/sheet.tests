import ./helpers { refusal }

data Pet { id: Required, legs: Int, note: Text? }
Pet is csv.Csv

fn read_pets(text: Str) -> List<Row<Pet>> {
  pets = read_rows<Pet>("pets.csv", text, ["note"])
  _ = positions_by_id("pets.csv", pets, pet => pet.id)
  pets
}

test "a spreadsheet's export is read, whatever its order, case, spaces and blank rows" {
  expect read_pets("\u{feff}Legs, ID ,color,,\r\n4, rex ,red,,\r\n,,,,\r\n\r\n2,\"a, b\",,,\r\n")
    == [
      Row { line: 2, cells: Pet { id: "rex", legs: 4, note: none } },
      Row { line: 5, cells: Pet { id: "a, b", legs: 2, note: none } },
    ]
}

test "a mistake is refused with its file and line" {
  expect refusal(() => read_pets("")) == "pets.csv: there's no column named id"
  expect refusal(() => read_pets("id,lgs\n")) == "pets.csv: there's no column named legs"
  expect refusal(() => read_pets("id,legs\nrex,four"))
    == "pets.csv, line 2: legs: must be a whole number"
  expect refusal(() => read_pets("id,legs\n ,4")) == "pets.csv, line 2: id: can't be blank"
  expect refusal(() => read_pets("id,legs\n\"rex,4")) == "pets.csv, line 2: a quote isn't closed"
  expect refusal(() => read_pets("id,legs\nrex,1,000"))
    == "pets.csv, line 2: a row has a different number of cells than the header"
  expect refusal(() => read_pets("id,legs\nrex,4\nrex,2"))
    == "pets.csv, line 3: the id rex is already used on line 2"
}

test "other columns are ignored, even if two have one heading" {
  second = each("phone", "Phone")
  expect read_pets("id,phone,legs,{second}\nrex,555,4,556\n")
    == [Row { line: 2, cells: Pet { id: "rex", legs: 4, note: none } }]
}

// `column` is the one that it's read as, if any.
table Heading | text: Str          | column: Str {
  blank       | ""                 | ""
  space       | " "                | ""
  quoted      | `" "`              | ""
  tab         | "\t"               | ""
  no_break    | "\u{a0}"           | ""
  zero_width  | "\u{200b}"         | ""
  line_break  | "\"\r\n\""         | ""
  phone       | "phone"            | ""
  loud_phone  | " PHONE"           | ""
  numbered    | "phone (column 2)" | ""
  two_lines   | "\"home\nphone\""  | ""
  number      | "1"                | ""
  note        | "note"             | "note"
  loud_note   | "Note"             | "note"
  second_id   | "id"               | "id"
}

test "a heading is refused, by name, just when it repeats one that's read" (
  before: List<Heading>,
  after: List<Heading>,
  has_blank_first_line: Bool,
) {
  headings = before.map(each => each.text) + ["id", "legs"] + after.map(each => each.text)
  cells = before.map(_ => "x") + ["rex", "4"] + after.map(_ => "x")
  top = "\u{feff}{if has_blank_first_line { "\n" } else { "" }}{headings.join(",")}\n"
  text = top + cells.join(",")

  others = (before + after).map(each => each.column)
  notes = others.count(column => column == "note")
  repeated = [("note", notes > 1), ("id", others.has("id"))].filter(each => each.1)
  if repeated.is_empty() {
    pet = Pet { id: "rex", legs: 4, note: if notes == 1 { "x" } else { none } }
    expect read_pets(text) == [Row { line: top.count("\n") + 1, cells: pet }]
  } else {
    place = "pets.csv, line {if has_blank_first_line { 2 } else { 1 }}"
    expect repeated.any(((column, _)) => {
      refusal(() => read_pets(text)) == "{place}: two columns have the same name: {column}"
    })
  }
}

test "unused headings never change whether a file is refused, or for which mistake" {
  unused = Heading.all.filter(each => each.column.is_empty()).map(each => each.text)
  for first in unused {
    for second in unused {
      for third in unused {
        top = "{first},{second},{third},id,legs\n"
        plain = "{"\n".repeat(top.count("\n") - 1)}a,b,c,id,legs\n"
        for rows in [",,,rex,4", ",,,rex,four\n\"", "\",,,rex,4\n\",,,tom,4\n\",,,bo,2"] {
          expect refusal(() => read_pets(top + rows)) == refusal(() => read_pets(plain + rows))
        }
      }
    }
  }
}
