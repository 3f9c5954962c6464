// Only a flat confirms a family. A building, a block or a hostel never does.
import server/scenarios
import ./helpers {
  Place, both_sharmas, closed_sale, decide, doubts, grouped, merged, sharmas, sizes_once_frozen, to,
}
import ./samples { Area, Building, Label }
import ../scenes { Form, with_server }

test "namesakes who only name their block go to a reviewer" {
  in_block = ["Ann Rao", "Bo Rao"].map(name => to(name, "9 Hill Rd", "Block A"))
  expect grouped(in_block) == ["0 1 shared_building"]
}

test "naming a shared area never merges strangers" (area: Area, label: Label) {
  (name, mark) = (area.text(), label.text())
  text = each(
    name,
    "{name} {mark}",
    "{name} No. {mark}",
    "{name} #{mark}",
    "{mark} {name}",
    "{name} {mark}, 2nd Floor",
    "Lotus Apartment, {mark} {name}",
  )

  (street, unit) =
    each(("9 Hill Road", text), ("9 Hill Road, {text}", ""), ("9 Hill Road {text}", ""))
  expect grouped(both_sharmas(street, unit)) == ["0 1 shared_building"]
}

test "a label after a word for a flat confirms a family, in any area" (area: Area, label: Label) {
  word =
    each("Flat", "Apartment", "Apt.", "Unit", "Suite", "Ste", "Room No.", "Rm #", "Flat Number")
  flat = "{word} {label.text()}"
  (street, unit) = each(
    ("9 Hill Road", "{area.text()} 5, {flat}"),
    ("9 Hill Road", "{flat} {area.text()} B2"),
    ("{flat}, 9 Hill Road", area.text()),
  )

  expect grouped(both_sharmas(street, unit)) == merged
}

test "a unit that's only a label confirms a family" (label: Label) {
  mark = label.text()
  (street, unit) = each(
    ("9 Hill Road", mark),
    ("9 Hill Road", "No. {mark}"),
    ("9 Hill Road #{mark}", ""),
    ("9 Hill Road, #{mark}", ""),
  )

  expect grouped(both_sharmas(street, unit)) == merged
}

test "no way of writing a building's address merges strangers" (building: Building) {
  expect grouped(both_sharmas(building.text(), each("", "Block A"))) == ["0 1 shared_building"]
}

test "a wing isn't taken for a flat" {
  (street, unit) = each(
    ("12 MG Road", "Flat B Wing"),
    ("12 MG Road", "Room - B Block"),
    ("12 MG Road", "Unit A Wing"),
    ("12 MG Road", "Flat A Block"),
    ("12 MG Road", "Flat 2 Floor"),
    ("12 MG Road Flat B Wing", ""),
  )

  expect grouped(both_sharmas(street, unit)) == ["0 1 shared_building"]
}

// README.md gives these limits.
test "a label with two letters names no flat, and a flat's size names one" {
  expect grouped(both_sharmas("12 MG Road", "Flat GF1")) == ["0 1 shared_building"]
  expect grouped(both_sharmas("12 MG Road", "Flat 2 BHK")) == merged
}

test "a flat beside a wing still confirms a family" {
  unit = each(
    "Flat 101, B Wing",
    "Flat 101 B Wing",
    "B Wing Flat 101",
    "Flat 4 Block A",
    "Flat 4B 2nd Floor",
  )

  expect grouped(both_sharmas("12 MG Road", unit)) == merged
}

test "a wing's label is never an apartment's" (label: Label) {
  before = each("", "Lotus ", "12 Kings Court ", "Block 2 ")
  wing = "{label.text()}{each(" ", "-")}{each("Wing", "Block")}"
  expect grouped(both_sharmas("{before}Apartment {wing}, MG Road", "")) == ["0 1 shared_building"]
}

test "a shared area's label is never a flat's, whatever word comes before it" (label: Label) {
  word = each("Flat", "Apartment", "Apt.", "Unit", "Suite", "Ste", "Room -", "Rm No.")
  area =
    each("Wing", "Block", "Blk", "Tower", "Floor", "Building", "Bldg", "Hostel", "Dorm", "Hall")
  text = "{word} {label.text()}{each(" ", "-")}{area}"
  (street, unit): Place = each(
    ("12 MG Road", text),
    ("12 MG Road", "Block C {text}"),
    ("12 MG Road", "{text} 2nd Floor"),
    ("12 MG Road", "{text} C Wing"),
    ("12 MG Road {text}", ""),
    ("{text}, 12 MG Road", ""),
    ("{text} 12 MG Road", ""),
    ("{text} No. 12, T Nagar, Sector 5", ""),
  )

  expect grouped(both_sharmas(street, unit)) == ["0 1 shared_building"]
}

test "a flat confirms a family if the area after it has its own label" (flat: Label, own: Label) {
  text = "{each("Flat", "Room")} {flat.text()} {each("Block", "Wing")} {own.text()}"
  (street, unit): Place = each(
    ("12 MG Road", text),
    ("12 MG Road", "{text} Floor 3"),
    ("12 MG Road", "{text}, Lotus Apartments"),
    ("12 MG Road {text}", ""),
    ("{text} 12 MG Road", ""),
    ("{text}, No. 12 MG Road", ""),
  )

  if unit.size > 60 { return }  // The server refuses such a unit.
  expect grouped(both_sharmas(street, unit)) == merged
}

test "a flat confirms a family, however its building is written" (
  building: Building,
  label: Label,
) {
  (line, flat) = (building.text(), "{each("Flat", "Apt.")} {label.text()}")
  (street, unit) = each((line, flat), ("{flat}, {line}", ""), ("{line}, {flat}", ""))
  if street.size > 200 { return }  // The server refuses such a line.
  expect grouped(both_sharmas(street, unit)) == merged
}

test "a flat confirms a family with no comma, if it follows a street or a block" (label: Label) {
  flat = "{each("Flat", "Apt.")} {label.text()}"
  (street, unit) = each(
    ("9 Hill Road {flat}", ""),
    ("9, Hill Road {flat}", ""),
    ("Block B2 {flat}, 9 Hill Road", ""),
    ("9 Hill Road", "2nd Floor {flat}"),
  )

  expect grouped(both_sharmas(street, unit)) == merged
}

test "one entry that names no flat sends its group to a reviewer" {
  // These normalize to the same unit.
  (first, second) = each(("Hall Room 5", "Hall 5"), ("Hall 5", "Hall Room 5"))
  expect grouped(sharmas(("9 Hill Road", first), ("9 Hill Road", second)))
    == ["0 1 shared_building"]
}

// ## On a server

test "strangers who name the same block can have a position each" with scenarios {
  unit = each(
    "Block B2",
    "Hostel H-4",
    "Hall 5",
    "I.I.T. Hostel",
    "2nd Flr",
    "Level 3",
    "P.G.",
    "C/O Warden",
  )

  with_server(() => {
    (sale, ids) = closed_sale(both_sharmas("9 Hill Road", unit))
    expect doubts(sale) == ["2 shared_building"]
    decide(sale, ids[0], "separate")
    expect sizes_once_frozen(sale) == [1, 1]
  })
}

test "a family that names its flat needs no reviewer" with scenarios {
  unit = each("4B", "B", "A-101", "Flat No. 12", "Block B2, Flat 4", "Hall 5, Room 12")
  with_server(() => {
    (sale, _) = closed_sale(both_sharmas("9 Hill Road", unit))
    expect doubts(sale) == []
    expect sizes_once_frozen(sale) == [2]
  })
}

test "strangers who only give their building's address can have a position each" with scenarios {
  street = each(
    "Lotus Apartment 12 MG Road",
    "Lotus Apt. No. 12, MG Road",
    "Lotus Apartment A Wing 12 MG Road",
    "12 Lotus Apartment J P Nagar",
    "2nd Floor, #12, MG Road",
    "Hostel 4, #12, Hill Road",
  )

  with_server(() => {
    (sale, ids) = closed_sale(both_sharmas(street, ""))
    expect doubts(sale) == ["2 shared_building"]
    decide(sale, ids[0], "separate")
    expect sizes_once_frozen(sale) == [1, 1]
  })
}

test "a placeholder in the street line neither merges strangers nor parts a family" with scenarios {
  street = "9 Hill Road, {each("Flat 0", "#0", "Room N A", "Room N/A")}"
  with_server(() => {
    (sale, ids) = closed_sale([
      Form { name: "Amit Sharma", street },
      Form { name: "Neha Sharma", street },
      Form { name: "Ann Rao", street, unit: "4B" },
      Form { name: "Bo Rao", street: "9 Hill Road", unit: "4B" },
    ])

    expect doubts(sale) == ["2 shared_building"]
    decide(sale, ids[0], "separate")
    expect sizes_once_frozen(sale) == [1, 1, 2]
  })
}
