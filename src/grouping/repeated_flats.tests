// Repeating the unit's flat in the street line doesn't part a family, or link its neighbors.
import server/scenarios
import ./helpers { apart, closed_sale, doubts, grouped, merged, sharmas, sizes_once_frozen, to }
import ./samples { Area, Building, Label, Number }
import ../scenes { Form, with_server }

test "a flat that's in both the unit and the street counts once" (area: Area, label: Label) {
  flat = "{each("Flat", "Room No.")} {label.text()}"
  unit = each(flat, "{area.text()} 5, {flat}", "{flat}, 2nd Floor", "{flat}, Room 1/2/3")
  street = each("{flat}, 9 Hill Road", "9 Hill Road {flat}", "9 Hill Road #{label.text()}")
  family = [to("Ann Rao", "9 Hill Road", unit), to("Bo Rao", street, unit)]
  expect grouped(family) == merged
}

test "a family is one group if one of them repeats the flat in the street line" {
  (unit, street) = each(
    ("4B, Block A", "Flat 4B, 12 MG Road"),
    ("Block A, 4B", "Flat 4B, 12 MG Road"),
    ("101, A Wing", "Flat 101, 12 MG Road"),
    ("4B, 2nd Floor", "12 MG Road, Flat 4B"),
  )

  expect grouped(sharmas(("12 MG Road", unit), (street, unit))) != apart
}

expect grouped(
  sharmas(("12 MG Road", "Flat 4B, Block A"), ("Flat 4B, 12 MG Road", "Flat 4B, Block A"))
) == merged

// Ways to write a unit whose flat is FLAT.
const units_with_a_flat: List<Text> = [
  "FLAT",
  "Room FLAT",
  "Door No. FLAT",
  "FLAT, Block C",
  "FLAT Block C",
  "#FLAT, Block C",
  "Block C, FLAT",
  "Block C FLAT",
  "Block 1/FLAT",
  "FLAT C Wing",
  "C Wing FLAT",
  "FLAT 12th Floor",
  "2nd Floor FLAT",
  "Lotus Tower FLAT",
  "Lotus Apt FLAT Block C",
  "Flat FLAT Hostel",
  "FLAT, Room 1",
]

// Ways to add it to the street line LINE.
const streets_with_a_flat: List<Text> = [
  "Flat FLAT, LINE",
  "Flat FLAT LINE",
  "Flat No. FLAT - LINE",
  "LINE, Flat FLAT",
  "LINE Flat FLAT",
  "LINE, Apt FLAT",
  "LINE #FLAT",
]

test "repeating the unit's flat in any street line never parts a family" (
  building: Building,
  label: Label,
  number: Number,
) {
  flat = each(label.text(), number.respelled(" "), "GF{number.value}")
  line = "{each("", "Room 1, ")}{building.text()}"
  (unit, street) = (each(units_with_a_flat).replace("FLAT", flat), each(streets_with_a_flat))
  repeated = street.replace("FLAT", flat).replace("LINE", line)
  if repeated.size > 200 { return }  // The server refuses such a line.
  expect (line, repeated, unit, grouped(sharmas((line, unit), (repeated, unit))))
    != (line, repeated, unit, apart)
}

test "running the unit's flat into the house number never parts a family" (label: Label) {
  unit = each(units_with_a_flat).replace("FLAT", label.text())
  street = "Flat {label.text()}{each("/", "-")}12 MG Road"
  expect grouped(sharmas(("12 MG Road", unit), (street, unit))) != apart
}

test "a flat that has the number of the unit's room sends a family to a reviewer" {
  expect grouped(sharmas(("12 MG Road", "Room 4"), ("Flat 4, 12 MG Road", "Room 4")))
    == ["0 1 several_addresses"]
}

// README.md gives these limits.
test "a repeated flat escapes behind another number, or if it reads as a hostel's label" {
  (line, repeated, unit) = each(
    ("Sector 5, 12 MG Road", "Sector 5, Flat 4B/12 MG Road", "4B, Block A"),
    ("12 MG Road", "Flat 12, 12 MG Road", "Hostel 12"),
  )

  expect grouped(sharmas((line, unit), (repeated, unit))) == apart
}

test "no block's label links neighbors in different flats" (area: Area) {
  labels: List<Text> = ["4", "A", "4A", "4/1", "4/2", "A-1", "A 2"]
  (block, one, other) = (each("4", "A", "4A"), each(labels), each(labels))
  if one == other { return }

  unit = each("{area.text()} {block}", "{block} {area.text()}", "Tower 4, A Wing")
  street = each("Flat FLAT, 12 MG Road", "12 MG Road, Flat FLAT")
  expect grouped(
    sharmas((street.replace("FLAT", one), unit), (street.replace("FLAT", other), unit))
  ) == apart
}

test "neighbors who give only their block as their unit stay apart" {
  (unit, one, other) = each(("Block A", "4B", "5C"), ("Block 4", "4", "5"))
  expect grouped(sharmas(("Flat {one}, 12 MG Road", unit), ("Flat {other}, 12 MG Road", unit)))
    == apart
}

test "a flat isn't mistaken for a block or a floor that has its number" {
  unit = each("Block 2, Floor 3", "Hall #2, Floor 3")
  expect grouped(sharmas(("Flat 2, 9 Hill Road", unit), ("Flat 3, 9 Hill Road", unit))) == apart
}

// ## On a server

test "a family gets no second position by repeating its flat in the street line" with scenarios {
  with_server(() => {
    (sale, _) = closed_sale([
      Form { name: "Ann Rao", unit: "Block A, Flat 4", street: "12 MG Road" },
      Form { name: "Bo Rao", unit: "Block A, Flat 4", street: "Flat 4, 12 MG Road" },
    ])

    expect doubts(sale) == []
    expect sizes_once_frozen(sale) == [2]
  })
}
