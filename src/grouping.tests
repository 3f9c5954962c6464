// What makes a group, and a plain model of the links. Each rule about how an address or a name is
// written has a file in grouping/.
import ./grouping/helpers { clues, grouped, paid_by, to }
import ./grouping/samples { Few }
import ./scenes { Form }

test "one card is one household, wherever it's sent" {
  expect grouped([
    paid_by("x", to("Ann", "1 Elm St")),
    paid_by("y", to("Bo", "2 Oak St")),
    paid_by("X", to("Cy", "3 Ash St")),
  ]) == ["0 2 confirmed", "1 confirmed"]
}

test "a family in one flat is one household, and its neighbors aren't in it" {
  expect grouped([
    to("Ann Rao", "Flat 4B, 12 Elm Street"),
    to("Cy Rao", "Flat 5, 12 Elm Street"),
    to("BO RAO", "12 elm st apt 4-b"),
    to("Di Rao", "12 Elm Street"),
  ]) == ["0 2 confirmed", "1 confirmed", "3 confirmed"]
}

test "a hostel goes to a reviewer" {
  expect grouped([to("Ann Rao", "9 Hill Rd"), to("Bo Rao", "9 Hill Road")])
    == ["0 1 shared_building"]
  expect grouped([to("Ann Rao", "Room 1, 9 Hill Rd"), to("Bo Li", "Room 1, 9 Hill Rd")])
    == ["0 1 different_names"]
  expect grouped([to("?", "Room 1, 9 Hill Rd"), to("?", "Room 1, 9 Hill Rd")])
    == ["0 1 different_names"]
}

test "a ninth entry from one flat is too many for a family" {
  nine = List.filled(9, to("Ann Rao", "Flat 1, 9 Hill Rd"))
  expect grouped(nine[..8]) == ["0 1 2 3 4 5 6 7 confirmed"]
  expect grouped(nine) == ["0 1 2 3 4 5 6 7 8 crowded_unit"]
}

test "one name at two flats goes to a reviewer" {
  expect grouped([to("Ann Rao", "Flat 1, 9 Hill Rd"), to("Rao Ann", "Flat 2, 9 Hill Rd")])
    == ["0 1 several_addresses"]
}

test "a stranger can't chain two families together by entering at both of their doors" {
  (ann, bo) = (to("Ann Rao", "Flat 1, 9 Hill Rd"), to("Bo Li", "Flat 2, 9 Hill Rd"))
  expect grouped([ann, bo, paid_by("x", ann), paid_by("x", bo)]) == ["0 1 2 3 several_addresses"]
}

expect grouped([]) == []

// ## A plain model

table Person | written: Str | full: Str | family: Str {
  ann        | "Ann Rao"    | "ann rao" | "rao"
  ann_turned | "Rao, Ann"   | "ann rao" | "ann"
  bo         | "Bo Rao"     | "bo rao"  | "rao"
  cy         | "Cy Li"      | "cy li"   | "li"
  di         | "Di Li"      | "di li"   | "li"
  nameless   | "?"          | ""        | ""
}

// There are few of each, so that entries often overlap. A house or a flat that's 0 is left out.
data Home { postcode: Bool, street: Bool, house: Few, flat: Few, is_flat_in_street: Bool }
data Pick { person: Person, home: Home, card: Few, bank: Few }

fn Pick.form(self) -> Form {
  home = @home
  flat: Text = if home.flat == 0 { "" } else { "Flat {home.flat}" }
  house: Text = if home.house == 0 { "" } else { "{home.house}" }
  street = "{house} {if home.street { "Elm St" } else { "Oak Road" }}"
  postcode = if home.postcode { "560001" } else { "560002" }
  form = if home.is_flat_in_street {
    to(@person.written, "{flat}, {street}", "", postcode)
  } else {
    to(@person.written, street, flat, postcode)
  }

  paid_by("{@bank}-{@card}", form)
}

fn Home.unit_field(self) -> Few {
  if @is_flat_in_street { 0 } else { @flat }
}

fn Pick.has_card_of(self, other: Pick) -> Bool { @card == other.card and @bank == other.bank }

fn are_linked(a: Pick, b: Pick) -> Bool {
  if a.has_card_of(b) { return true }
  if a.home.postcode != b.home.postcode { return false }

  same_unit = a.home.flat == b.home.flat
  same_name = a.person is not :nameless and a.person.full == b.person.full
  same_family = a.person is not :nameless and a.person.family == b.person.family
  if same_name and (same_unit or a.home.unit_field() == b.home.unit_field()) { return true }
  if a.home.house != b.home.house { return false }
  if a.home.street == b.home.street and (same_unit or same_name) { return true }

  same_house_number = a.home.house != 0 or (same_unit and a.home.flat != 0)
  same_house_number and (same_name or (same_family and same_unit))
}

test "two entries are in one group just when the model links them" (a: Pick, b: Pick) {
  // Each trait is tried both shared and not, since two picks seldom have much in common.
  other = Pick {
    ..b,
    home: Home {
      postcode: each(a, b).home.postcode,
      street: each(true, false),
      house: each(a, b).home.house,
      flat: each(a, b).home.flat,
      is_flat_in_street: b.home.is_flat_in_street,
    },
  }

  expect (grouped([a.form(), other.form()]).size == 1) == are_linked(a, other)
}

// The slow way to find all that an entry is linked with, in order.
fn reached_from(start: Int, picks: [Pick]) -> List<Int> {
  var reached: List<Int> = [start], done = 0
  while done < reached.size {
    for at, pick in picks {
      if are_linked(picks[reached[done]], pick) { reached.push_unique(at) }
    }

    done += 1
  }

  reached.sorted()
}

test "the groups and their payers match a plain search" (picks: List<Pick>) {
  var seen = List<Int>()
  for group in groups_of(clues(picks.map(pick => pick.form()))) {
    members = group.entries.map(each => each.id.to_int() else panic("an id is a position"))
    expect members == reached_from(members[0], picks)
    for at, payer in group.payers() {
      expect payer.to_int() == picks.find_where(pick => pick.has_card_of(picks[members[at]]))
    }

    seen.extend(members)
  }

  expect seen.sorted() == List.filled_by(picks.size, at => Int(at))
}
