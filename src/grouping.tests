import ./grouping/helpers { Place, both_sharmas, clues, grouped, merged, paid_by, sharmas, to }
import ./grouping/samples { Area, Building, Few, Label }
import ./scenes { Form }

test "one card is one household, wherever it's sent" {
  expect grouped([
    paid_by("x", to("Ann", "1 Elm St")),
    paid_by("y", to("Bo", "2 Oak St")),
    paid_by("X", to("Cy", "3 Ash St")),
  ]) == ["0 2 confirmed", "1 confirmed"]
}

test "a family in one flat is one household, and its neighbors aren't in it" {
  expect grouped([
    to("Ann Rao", "Flat 4B, 12 Elm Street"),
    to("Cy Rao", "Flat 5, 12 Elm Street"),
    to("BO RAO", "12 elm st apt 4-b"),
    to("Di Rao", "12 Elm Street"),
  ]) == ["0 2 confirmed", "1 confirmed", "3 confirmed"]
}

test "a hostel goes to a reviewer" {
  expect grouped([to("Ann Rao", "9 Hill Rd"), to("Bo Rao", "9 Hill Road")])
    == ["0 1 shared_building"]
  expect grouped([to("Ann Rao", "Room 1, 9 Hill Rd"), to("Bo Li", "Room 1, 9 Hill Rd")])
    == ["0 1 different_names"]
  expect grouped([to("?", "Room 1, 9 Hill Rd"), to("?", "Room 1, 9 Hill Rd")])
    == ["0 1 different_names"]
}

test "namesakes who only name their block go to a reviewer" {
  in_block = ["Ann Rao", "Bo Rao"].map(name => to(name, "9 Hill Rd", "Block A"))
  expect grouped(in_block) == ["0 1 shared_building"]
}

test "a ninth entry from one flat is too many for a family" {
  nine = List.filled(9, to("Ann Rao", "Flat 1, 9 Hill Rd"))
  expect grouped(nine[..8]) == ["0 1 2 3 4 5 6 7 confirmed"]
  expect grouped(nine) == ["0 1 2 3 4 5 6 7 8 crowded_unit"]
}

test "one name at two flats goes to a reviewer" {
  expect grouped([to("Ann Rao", "Flat 1, 9 Hill Rd"), to("Rao Ann", "Flat 2, 9 Hill Rd")])
    == ["0 1 several_addresses"]
}

test "a stranger can't chain two families together by entering at both of their doors" {
  (ann, bo) = (to("Ann Rao", "Flat 1, 9 Hill Rd"), to("Bo Li", "Flat 2, 9 Hill Rd"))
  expect grouped([ann, bo, paid_by("x", ann), paid_by("x", bo)]) == ["0 1 2 3 several_addresses"]
}

expect grouped([]) == []

// ## Naming a flat

test "naming a shared area never merges strangers" (area: Area, label: Label) {
  (name, mark) = (area.text(), label.text())
  text = each(
    name,
    "{name} {mark}",
    "{name} No. {mark}",
    "{name} #{mark}",
    "{mark} {name}",
    "{name} {mark}, 2nd Floor",
    "Lotus Apartment, {mark} {name}",
  )

  (street, unit) =
    each(("9 Hill Road", text), ("9 Hill Road, {text}", ""), ("9 Hill Road {text}", ""))
  expect grouped(both_sharmas(street, unit)) == ["0 1 shared_building"]
}

test "a label after a word for a flat confirms a family, in any area" (area: Area, label: Label) {
  word =
    each("Flat", "Apartment", "Apt.", "Unit", "Suite", "Ste", "Room No.", "Rm #", "Flat Number")
  flat = "{word} {label.text()}"
  (street, unit) = each(
    ("9 Hill Road", "{area.text()} 5, {flat}"),
    ("9 Hill Road", "{flat} {area.text()} B2"),
    ("{flat}, 9 Hill Road", area.text()),
  )

  expect grouped(both_sharmas(street, unit)) == merged
}

test "a unit that's only a label confirms a family" (label: Label) {
  mark = label.text()
  (street, unit) = each(
    ("9 Hill Road", mark),
    ("9 Hill Road", "No. {mark}"),
    ("9 Hill Road #{mark}", ""),
    ("9 Hill Road, #{mark}", ""),
  )

  expect grouped(both_sharmas(street, unit)) == merged
}

test "no way of writing a building's address merges strangers" (building: Building) {
  expect grouped(both_sharmas(building.text(), each("", "Block A"))) == ["0 1 shared_building"]
}

test "a wing isn't taken for a flat" {
  (street, unit) = each(
    ("12 MG Road", "Flat B Wing"),
    ("12 MG Road", "Room - B Block"),
    ("12 MG Road", "Unit A Wing"),
    ("12 MG Road", "Flat A Block"),
    ("12 MG Road", "Flat 2 Floor"),
    ("12 MG Road Flat B Wing", ""),
  )

  expect grouped(both_sharmas(street, unit)) == ["0 1 shared_building"]
}

// README.md gives these limits.
test "a label with two letters names no flat, and a flat's size names one" {
  expect grouped(both_sharmas("12 MG Road", "Flat GF1")) == ["0 1 shared_building"]
  expect grouped(both_sharmas("12 MG Road", "Flat 2 BHK")) == merged
}

test "a flat beside a wing still confirms a family" {
  unit = each(
    "Flat 101, B Wing",
    "Flat 101 B Wing",
    "B Wing Flat 101",
    "Flat 4 Block A",
    "Flat 4B 2nd Floor",
  )

  expect grouped(both_sharmas("12 MG Road", unit)) == merged
}

test "a wing's label is never an apartment's" (label: Label) {
  before = each("", "Lotus ", "12 Kings Court ", "Block 2 ")
  wing = "{label.text()}{each(" ", "-")}{each("Wing", "Block")}"
  expect grouped(both_sharmas("{before}Apartment {wing}, MG Road", "")) == ["0 1 shared_building"]
}

test "a shared area's label is never a flat's, whatever word comes before it" (label: Label) {
  word = each("Flat", "Apartment", "Apt.", "Unit", "Suite", "Ste", "Room -", "Rm No.")
  area =
    each("Wing", "Block", "Blk", "Tower", "Floor", "Building", "Bldg", "Hostel", "Dorm", "Hall")
  text = "{word} {label.text()}{each(" ", "-")}{area}"
  (street, unit): Place = each(
    ("12 MG Road", text),
    ("12 MG Road", "Block C {text}"),
    ("12 MG Road", "{text} 2nd Floor"),
    ("12 MG Road", "{text} C Wing"),
    ("12 MG Road {text}", ""),
    ("{text}, 12 MG Road", ""),
    ("{text} 12 MG Road", ""),
    ("{text} No. 12, T Nagar, Sector 5", ""),
  )

  expect grouped(both_sharmas(street, unit)) == ["0 1 shared_building"]
}

test "a flat confirms a family if the area after it has its own label" (flat: Label, own: Label) {
  text = "{each("Flat", "Room")} {flat.text()} {each("Block", "Wing")} {own.text()}"
  (street, unit): Place = each(
    ("12 MG Road", text),
    ("12 MG Road", "{text} Floor 3"),
    ("12 MG Road", "{text}, Lotus Apartments"),
    ("12 MG Road {text}", ""),
    ("{text} 12 MG Road", ""),
    ("{text}, No. 12 MG Road", ""),
  )

  if unit.size > 60 { return }  // The server refuses such a unit.
  expect grouped(both_sharmas(street, unit)) == merged
}

test "a flat confirms a family, however its building is written" (
  building: Building,
  label: Label,
) {
  (line, flat) = (building.text(), "{each("Flat", "Apt.")} {label.text()}")
  (street, unit) = each((line, flat), ("{flat}, {line}", ""), ("{line}, {flat}", ""))
  if street.size > 200 { return }  // The server refuses such a line.
  expect grouped(both_sharmas(street, unit)) == merged
}

test "a flat confirms a family with no comma, if it follows a street or a block" (label: Label) {
  flat = "{each("Flat", "Apt.")} {label.text()}"
  (street, unit) = each(
    ("9 Hill Road {flat}", ""),
    ("9, Hill Road {flat}", ""),
    ("Block B2 {flat}, 9 Hill Road", ""),
    ("9 Hill Road", "2nd Floor {flat}"),
  )

  expect grouped(both_sharmas(street, unit)) == merged
}

test "one entry that names no flat sends its group to a reviewer" {
  // These normalize to the same unit.
  (first, second) = each(("Hall Room 5", "Hall 5"), ("Hall 5", "Hall Room 5"))
  expect grouped(sharmas(("9 Hill Road", first), ("9 Hill Road", second)))
    == ["0 1 shared_building"]
}

// ## A plain model

table Person | written: Str | full: Str | family: Str {
  ann        | "Ann Rao"    | "ann rao" | "rao"
  ann_turned | "Rao, Ann"   | "ann rao" | "ann"
  bo         | "Bo Rao"     | "bo rao"  | "rao"
  cy         | "Cy Li"      | "cy li"   | "li"
  di         | "Di Li"      | "di li"   | "li"
  nameless   | "?"          | ""        | ""
}

// There are few of each, so that entries often overlap. A house or a flat that's 0 is left out.
data Home { postcode: Bool, street: Bool, house: Few, flat: Few, is_flat_in_street: Bool }
data Pick { person: Person, home: Home, card: Few, bank: Few }

fn Pick.form(self) -> Form {
  home = @home
  flat: Text = if home.flat == 0 { "" } else { "Flat {home.flat}" }
  house: Text = if home.house == 0 { "" } else { "{home.house}" }
  street = "{house} {if home.street { "Elm St" } else { "Oak Road" }}"
  postcode = if home.postcode { "560001" } else { "560002" }
  form = if home.is_flat_in_street {
    to(@person.written, "{flat}, {street}", "", postcode)
  } else {
    to(@person.written, street, flat, postcode)
  }

  paid_by("{@bank}-{@card}", form)
}

fn Home.unit_field(self) -> Few {
  if @is_flat_in_street { 0 } else { @flat }
}

fn Pick.has_card_of(self, other: Pick) -> Bool { @card == other.card and @bank == other.bank }

fn are_linked(a: Pick, b: Pick) -> Bool {
  if a.has_card_of(b) { return true }
  if a.home.postcode != b.home.postcode { return false }

  same_unit = a.home.flat == b.home.flat
  same_name = a.person is not :nameless and a.person.full == b.person.full
  same_family = a.person is not :nameless and a.person.family == b.person.family
  if same_name and (same_unit or a.home.unit_field() == b.home.unit_field()) { return true }
  if a.home.house != b.home.house { return false }
  if a.home.street == b.home.street and (same_unit or same_name) { return true }

  same_house_number = a.home.house != 0 or (same_unit and a.home.flat != 0)
  same_house_number and (same_name or (same_family and same_unit))
}

test "two entries are in one group just when the model links them" (a: Pick, b: Pick) {
  // Each trait is tried both shared and not, since two picks seldom have much in common.
  other = Pick {
    ..b,
    home: Home {
      postcode: each(a, b).home.postcode,
      street: each(true, false),
      house: each(a, b).home.house,
      flat: each(a, b).home.flat,
      is_flat_in_street: b.home.is_flat_in_street,
    },
  }

  expect (grouped([a.form(), other.form()]).size == 1) == are_linked(a, other)
}

// The slow way to find all that an entry is linked with, in order.
fn reached_from(start: Int, picks: [Pick]) -> List<Int> {
  var reached: List<Int> = [start], done = 0
  while done < reached.size {
    for at, pick in picks {
      if are_linked(picks[reached[done]], pick) { reached.push_unique(at) }
    }

    done += 1
  }

  reached.sorted()
}

test "the groups and their payers match a plain search" (picks: List<Pick>) {
  var seen = List<Int>()
  for group in groups_of(clues(picks.map(pick => pick.form()))) {
    members = group.entries.map(each => each.id.to_int() else panic("an id is a position"))
    expect members == reached_from(members[0], picks)
    for at, payer in group.payers() {
      expect payer.to_int() == picks.find_where(pick => pick.has_card_of(picks[members[at]]))
    }

    seen.extend(members)
  }

  expect seen.sorted() == List.filled_by(picks.size, at => Int(at))
}
