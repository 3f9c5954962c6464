fn at(street: Str, unit: Str = "") -> Location { normalize(street, unit, "560001").location() }

test "a building's usual spellings are the same building" {
  street = each(
    "12 mg rd",
    " 12,  M.G. ROAD. ",
    "No. 12 M G Road",
    "#012 MG Road",
    "MG Road 12",
    "１２ ＭＧ Road",
    "१२ MG Róad",
    "12 M\u{200b}G Ro\u{ad}ad",
  )

  expect at(street) == Location { building: "560001|12 mgrd", unit: "" }
}

test "different buildings stay different" {
  expect at(each("21 MG Road", "1/2 MG Road", "12A MG Road", "12 MG Lane")).building
    != at("12 MG Road").building
  expect normalize("12 MG Road", "", "560002").location() != at("12 MG Road")
  expect at("12 काली मार्ग") != at("12 कोली मार्ग")
}

test "a unit is found in its own field or in the street line" {
  (street, unit) = each(
    ("12 MG Road", "4B"),
    ("12 MG Road", "Flat No. 04-b"),
    ("12 MG Road", "#4 B"),
    ("Flat 4B, 12 MG Road", ""),
    ("Flat 4B 12 MG Road", ""),
    ("Flat 4B, 12 MG Road", "4b"),
    ("12 MG Road Apt.4 B", ""),
    ("12 MG Road #4B", ""),
    ("12 MG Road, #4B", "N/A"),
  )

  expect at(street, unit) == Location { building: "560001|12 mgrd", unit: "4 b" }
}

test "different units stay different" {
  expect at("12 MG Road", "1-23") != at("12 MG Road", "12-3")
  expect at("Flat 4, Room 1, 12 MG Road") != at("Flat 4, Room 2, 12 MG Road")
}

test "a placeholder isn't a unit, and nor is part of a street's name" {
  expect at("12 MG Road", each("", " ", "-", "N/A", "none", "0", "Flat", "#")).unit == ""
  expect at("3 Flat Iron Road") == Location { building: "560001|3 flatironrd", unit: "" }
}

test "the house number is the first that isn't a flat's" {
  street = each(
    "12 MG Road",
    "MG Road 012, Sector 5",
    "12A, 4th Cross",
    "12/3 MG Road",
    "#१२ MG Road",
    "Flat 4B, 12 MG Road",
    "Lotus Apartments, Room No. 7 12 MG Road #4",
  )

  expect normalize(street, "9", "560001").readings[0].house_number == "12"
}

expect normalize("Flat 4B, Lotus Apartments", "9", "560001").readings[0].house_number is none

fn names_flat(street: Str, unit: Str) -> Bool { normalize(street, unit, "560001").names_flat }

test "a flat or a room is one home" {
  unit = each(
    "4",
    "B",
    "Flat 4B",
    "Block A Flat 4",
    "2nd floor, room 7",
    "T2",
    "# 4 B",
    "Flat4B",
    "Flat 4,Block B",
    "Room 12/Hall 5",
    "Room 12, Hostel",
    "Apartment B Block 2",
  )
  expect names_flat("12 MG Road", unit)
}

test "a part of a building isn't one home" {
  unit = each(
    "",
    "Block A",
    "2nd Floor",
    "Ground Floor",
    "City Hostel",
    "2nd",
    "A B",
    "P.G. 2",
    "0",
    "N/A",
    "B Apartment",
    "Apartments 4",
  )
  expect not names_flat("12 MG Road", unit)
}

test "a word for a flat needs a label of its own" {
  text = each(
    "Flat",
    "Room N/A",
    "Unit C/O Warden",
    "Apartment 2nd Floor",
    "Lotus Apartment M.G. Road",
    "Lotus Apartment A Wing",
    "Room 12 Hostel",
    "Lotus Apt. B-Block 2nd Floor",
  )

  expect not names_flat("12 MG Road", text) and not names_flat("12 MG Road, {text}", "")
}

test "a # in the street line only names a flat if its label is the whole unit" {
  expect names_flat("#12 MG Road #4B", "N/A")
  expect not names_flat("12 MG Road #4", "Block A")
  expect not names_flat(each("#12, MG Road", "#12 MG Road, Hall #4", "12 MG Road, #4 Hall"), "")
}

test "case and outer spaces never matter" (street: Text, unit: Text) {
  expect at(" {street.upper_ascii()} ", " {unit.upper_ascii()} ") == at(street, unit)
}

expect postcode_key("sw1a 1-aa") == "SW1A1AA"

test "a placeholder for a flat changes nothing, wherever it's written" {
  placeholder =
    "{each("Flat", "Apt.", "Room No.", "Unit #")} {each("0", "00", "N/A", "n.a.", "N A")}"
  (street, unit) = (each("12 MG Road", "12 MG Road, Hall #5", "12 MG Road #4"), each("", "4B"))
  plain = normalize(street, unit, "560001")
  expect normalize(each("{placeholder}, {street}", "{street}, {placeholder}"), unit, "560001")
    == plain
  if unit == "" { expect normalize(street, placeholder, "560001") == plain }
}
