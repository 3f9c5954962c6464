// A recipient, a street line and a card.
type Row = (Text, Text, Text)

fn clues(rows: [Row]) -> List<Clues> {
  List.filled_by(rows.size, at => {
    (recipient, street, card) = rows[at]
    delivery = entry.Delivery { recipient, street, town: "Pune", postcode: "560001" }
    clues_of("{at}", Entry { ranking: ["console"], delivery, payment: "card-of-{card}" })
  })
}

// Describes each group, as in "0 2 shared_building".
fn described(rows: List<Row>) -> List<Text> {
  groups_of(clues(rows)).map(group => {
    "{group.entries.map(each => each.id).join(" ")} {group.doubt?.name else "confirmed"}"
  })
}

test "one card is one household, wherever it's sent" {
  expect described([("Ann", "1 Elm St", "x"), ("Bo", "2 Oak St", "y"), ("Cy", "3 Ash St", "X")])
    == ["0 2 confirmed", "1 confirmed"]
}

test "a family in one flat is one household, and its neighbors aren't in it" {
  expect described([
    ("Ann Rao", "Flat 4B, 12 Elm Street", "a"),
    ("Cy Rao", "Flat 5, 12 Elm Street", "c"),
    ("BO RAO", "12 elm st apt 4-b", "b"),
    ("Di Rao", "12 Elm Street", "d"),
  ]) == ["0 2 confirmed", "1 confirmed", "3 confirmed"]
}

test "a hostel goes to a reviewer" {
  expect described([("Ann Rao", "9 Hill Rd", "a"), ("Bo Rao", "9 Hill Road", "b")])
    == ["0 1 shared_building"]
  expect described([("Ann Rao", "Room 1, 9 Hill Rd", "a"), ("Bo Li", "Room 1, 9 Hill Rd", "b")])
    == ["0 1 different_names"]
  expect described([("?", "Room 1, 9 Hill Rd", "a"), ("?", "Room 1, 9 Hill Rd", "b")])
    == ["0 1 different_names"]
}

test "namesakes who only name their block go to a reviewer" {
  in_block = clues([("Ann Rao", "9 Hill Rd", "a"), ("Bo Rao", "9 Hill Rd", "b")]).map(each => {
    Clues { ..each, location: address.locate("9 Hill Rd", "Block A", "560001") }
  })

  expect groups_of(in_block).map(group => group.doubt) == [some(Doubt.shared_building)]
}

test "a ninth entry from one flat is too many for a family" {
  nine = List.filled_by(9, n => (copy "Ann Rao", copy "Flat 1, 9 Hill Rd", "{n}"))
  expect described(nine[..8]) == ["0 1 2 3 4 5 6 7 confirmed"]
  expect described(nine) == ["0 1 2 3 4 5 6 7 8 crowded_unit"]
}

test "one name at two flats goes to a reviewer" {
  expect described([("Ann Rao", "Flat 1, 9 Hill Rd", "a"), ("Rao Ann", "Flat 2, 9 Hill Rd", "b")])
    == ["0 1 several_addresses"]
}

test "a stranger can't chain two families together by entering at both of their doors" {
  expect described([
    ("Ann Rao", "Flat 1, 9 Hill Rd", "a"),
    ("Bo Li", "Flat 2, 9 Hill Rd", "b"),
    ("Ann Rao", "Flat 1, 9 Hill Rd", "x"),
    ("Bo Li", "Flat 2, 9 Hill Rd", "x"),
  ]) == ["0 1 2 3 several_addresses"]
}

expect described([]) == []

// There are few of each, so that entries often overlap.
type Few = Int where 0 <= it <= 3
data Pick { person: Few, house: Few, flat: Few, card: Few, bank: Few }

fn Pick.row(self) -> Row {
  names: List<Text> = ["Ann Rao", "Bo Rao", "Cy Li", "Di Li"]
  flat: Text = if @flat == 0 { "" } else { "Flat {@flat}, " }
  (names[@person], "{flat}{@house} Elm St", "{@bank}-{@card}")
}

fn Pick.has_card_of(self, other: Pick) -> Bool { @card == other.card and @bank == other.bank }

fn are_linked(a: Pick, b: Pick) -> Bool {
  a.has_card_of(b) or (a.house == b.house and (a.flat == b.flat or a.person == b.person))
}

// The slow way to find all that an entry is linked with, in order.
fn reached_from(start: Int, picks: [Pick]) -> List<Int> {
  var reached: List<Int> = [start], done = 0
  while done < reached.size {
    for at, pick in picks {
      if are_linked(picks[reached[done]], pick) { reached.push_unique(at) }
    }

    done += 1
  }

  reached.sorted()
}

test "the groups and their payers match a plain search" (picks: List<Pick>) {
  var seen = List<Int>()
  for group in groups_of(clues(picks.map(pick => pick.row()))) {
    members = group.entries.map(each => each.id.to_int() else panic("an id is a position"))
    expect members == reached_from(members[0], picks)
    for at, payer in group.payers() {
      expect payer.to_int() == picks.find_where(pick => pick.has_card_of(picks[members[at]]))
    }

    seen.extend(members)
  }

  expect seen.sorted() == List.filled_by(picks.size, at => Int(at))
}
