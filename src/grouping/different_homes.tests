// Different houses, blocks, flats and rooms are never merged, and one home's usual spellings are.
import server/scenarios
import ../address
import ./helpers {
  Place, closed_sale, decide, doubts, grouped, merged, sharmas, sizes_once_frozen, to,
}
import ./samples { Area, Label, Number }
import ../scenes { Form, with_server }

test "homes that are written with the same letters and numbers aren't merged" {
  (one, other): (Place, Place) = each(
    (("12 MG Road", "Block 2A, Flat 1"), ("12 MG Road", "Block 2, Flat A1")),
    (("12 MG Road", "Flat 2, Room 1"), ("12 MG Road", "Room 2, Flat 1")),
    (("12 MG Road, Block 2A, Flat 1", ""), ("12 MG Road, Block 2, Flat A1", "")),
    (("12 MG Road, Flat 2, Room 1", ""), ("12 MG Road, Room 2, Flat 1", "")),
    (("12A/3 MG Road", "Flat 4"), ("12/3A MG Road", "Flat 4")),
    (("12 MG Road", "Flat GF1, Room 2"), ("12 MG Road", "Room GF1, Flat 2")),
    (("12 MG Road", "2 Flat, Room 1"), ("12 MG Road", "2 Room, Flat 1")),
  )

  expect grouped(sharmas(one, other)) != merged
  expect grouped([to("Ann Rao", one.0, one.1), to("Ann Rao", other.0, other.1)])
    == ["0 1 several_addresses"]
}

// Each field is a label. `room` is inside `flat`, and is empty if the flat isn't divided.
data Door { house: Text, block: Text, flat: Text, room: Text }

// These have few signs, so that many doors differ only in which label each sign belongs to.
fn all_doors() -> List<Door> {
  numbered: List<Text> = ["1", "1A", "A1", "1/1", "1A/1", "1/A1", "1/1A"]
  labels = numbered + ["A"]
  var doors = List<Door>()
  for house in numbered {
    for block in labels {
      for flat in labels {
        for room in ["", "1", "A", "1A", "A1"] { doors.push(Door { house, block, flat, room }) }
      }
    }
  }

  doors
}

fn Door.places(self, flat_word: Str, room_word: Str) -> List<Place> {
  (road, flat) = ("{@house} MG Road", "{flat_word} {@flat}")
  room: Text = if @room.is_empty() { "" } else { "{room_word} {@room}" }
  [
    (road, "Block {@block}, {flat}, {room}"),
    (road, "Block {@block} {room} {flat}"),
    (road, "{flat} {room} Block {@block}"),
    (road, "{room}, {flat}, {@block} Block"),
    ("{flat}, {road}", "{room}, {@block} Block"),
    ("{flat}, {road}, Block {@block}", room),
    ("{room}, {road}, Block {@block}", flat),
    ("Block {@block}, {road}, {flat}, {room}", ""),
    ("{@block} Block, {road}, {room}, {flat}", ""),
  ]
}

test "nobody is merged with someone who wrote another house, block, flat or room" {
  (flat_word, room_word) = each(("Flat", "Room"), ("Suite", "Unit"), ("Apartment", "Flat"))

  // It's proved that entries with different locations aren't merged, which leaves few pairs to try.
  var by_location = Map<address.Location, List<(Door, Place)>>()
  for door in all_doors() {
    if door.room == door.flat and room_word != "Room" { continue }  // That's one flat, said twice.

    for place in door.places(flat_word, room_word) {
      location = copy address.normalize(place.0, place.1, "560001").location()
      for (other_door, other) in by_location.get_or_insert(location, []) {
        if other_door == door { continue }
        expect (place, other, grouped(sharmas(place, other))) != (place, other, merged)
      }

      by_location.get_or_insert(location, []).push((door, place))
    }
  }
}

test "a room and an area that swap labels aren't one home" (area: Area, a: Label, b: Label) {
  (name, one, other) = (area.text(), a.text(), b.text())

  // Punctuation beside a letter means nothing, so "1B/2" and "1/B2" are one label.
  if address.normalize("", one, "1") == address.normalize("", other, "1") { return }

  amits = "9 Hill Road, Room {one}, {name} #{other}"
  nehas = "9 Hill Road, {name} #{one}, Room {other}"
  expect grouped(sharmas((amits, ""), (nehas, ""))) != merged
}

test "the spaces, hyphens and words in a home's address don't keep its family from being merged" (
  house: Number,
  block: Number,
  flat: Number,
) {
  (between, comma) = (each("", "-", " "), each(",", ""))
  road = "{house.respelled(between)}{comma} M.G. Rd"
  unit = "Block {block.respelled(between)}{comma} {each("Flat No.", "Room", "Unit")} "
    + flat.respelled(between)
  usual = ("{house.text()} MG Road", "Block {block.text()}, Flat {flat.text()}")
  expect grouped(sharmas(usual, (road, unit))) == merged
}

test "a flat's usual spellings are merged" {
  (one, other) = each(
    ("4B", "Flat 4-b"),
    ("Flat 4B", "Apt 4 B"),
    ("Room 4B", "Flat 04B"),
    ("Flat -1", "Flat 1"),
    ("Flat 1.01", "Flat 1.1"),
    ("Flat 2, Room 1", "Flat 2 Rm 1"),
    ("Block 2A, Flat 1", "Block 2-A, Apt 1"),
    ("Flat 101 B Wing", "Flat 101, B Wing"),
    ("Flat 4 B Block A", "Flat 4B, Block A"),
    ("Lotus Apartment, Flat 4", "Lotus, Apt 4"),
  )

  expect grouped(sharmas(("12 MG Road", one), ("12 MG Road", other))) == merged
}

test "a house's usual spellings are merged" {
  (one, other) = each(
    ("12A/3 MG Road", "12A/3 M.G. Rd"),
    ("12A MG Road", "12 A M G Road"),
    ("12 T Nagar", "No. 12, T. Nagar"),
    ("12 East Main Street", "12 E Main St"),
    ("12/3 MG Road", "MG Road 12 / 3"),
    ("12 Lotus Apartments, M G Road", "Lotus Apartments, 12 M G Road"),
  )

  expect grouped(sharmas((one, "Flat 4"), (other, "4"))) == merged
}

// ## On a server

test "namesakes in room 5 of hall 2 and room 2 of hall 5 aren't merged" with scenarios {
  with_server(() => {
    (sale, ids) = closed_sale([
      Form { name: "Amit Sharma", street: "9 Hill Road, Room 5, Hall #2" },
      Form { name: "Neha Sharma", street: "9 Hill Road, Hall #5, Room 2" },
    ])

    expect doubts(sale) == ["2 several_addresses"]
    decide(sale, ids[0], "separate")
    expect sizes_once_frozen(sale) == [1, 1]
  })
}
