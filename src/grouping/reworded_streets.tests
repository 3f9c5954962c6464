// Rewording a street line gets no second position, and neighbors aren't linked by mistake.
import server/scenarios
import ./helpers { closed_sale, decide, doubts, grouped, merged, sizes_once_frozen, to }
import ./samples { Building, Label, Sign }
import ../scenes { Form, log_in, with_server }

table Phrase | text: Str {
  road       | "MG Road"
  spelled    | "Mahatma Gandhi Road"
  area       | "Indiranagar"
  building   | "Lotus Apartments"
  initials   | "Lotus Apartment M.G. Road"
  wing       | "Lotus Apartment A Wing"
  landmark   | "opp. Metro (near the bank)"
  script     | "महात्मा गांधी मार्ग"
  flat       | "Flat 4B"
}

type Phrases = List<Phrase> where it.size <= 2
data Wording { before: Phrases, sign: Sign, after: Phrases, free_text: Text }

fn parts(phrases: [Phrase]) -> Text { phrases.map(phrase => "{phrase.text}, ").join("") }

// Anything at all may follow the house number.
fn Wording.of_house_12(self) -> Text {
  sign = ["", "No. ", "#0", "House No "][@sign]
  "{parts(@before)}{sign}12 {parts(@after)}{@free_text}".first_bytes(200)
}

fn Wording.with_no_number(self) -> Text {
  letters = @free_text.bytes.filter(b => b.is_letter() or b is ' ' | ',' | '.').utf8_lossy()
  "{parts(@before)}{letters}".first_bytes(195) + " Road"
}

test "no wording of a street with a house number gets a second group" (a: Wording, b: Wording) {
  unit = each("", "4B", "Block B2")
  expect grouped([a, b].map(it => to("Ann Rao", it.of_house_12(), unit))).size == 1
}

test "no wording of a street with no number gets a unit a second group" (a: Wording, b: Wording) {
  unit = each("4B", "4B, 4th Floor")
  expect grouped([a, b].map(it => to("Ann Rao", it.with_no_number(), unit))).size == 1
}

// Any line that the server accepts.
fn any_street(before: Str, wording: Wording) -> Text {
  "{before} {wording.of_house_12()}".first_bytes(195) + " Road"
}

test "no street line gets a name, unit and postcode a second group" (
  a: (Text, Wording),
  b: (Text, Wording),
  drawn_unit: Text,
) {
  unit = each("", "4B", "Block B2", drawn_unit.first_bytes(60))
  streets = [any_street(a.0, a.1), any_street(b.0, b.1), "Twelve MG Road", "Room 1, Gate 7"]
  expect grouped(streets.map(street => to("Ann Rao", street, unit)))
    == ["0 1 2 3 several_addresses"]
}

// The building's street line, with 12 as its first number.
fn with_house_first(building: Building) -> Text {
  before = building.before.filter(it => not it.text().bytes.any(b => b.is_digit()))
  Building { ..building, before }.text()
}

test "no way of writing its building gets a family a second group" (a: Building, b: Building) {
  (line, other) = (with_house_first(a), with_house_first(b))
  (unit, other_street, other_unit): (Text, Text, Text) = each(
    ("", other, ""),
    ("4B", other, "4B"),
    ("4B", "Flat 4B, {other}", ""),
    ("4B", "{other}, Apt 4B", ""),
  )

  family = [to("Ann Rao", line, unit), to(each("Ann Rao", "Bo Rao"), other_street, other_unit)]
  expect grouped(family).size == 1
}

test "what may be a flat is linked with that flat, and isn't confirmed" (label: Label) {
  mark = label.text()
  street =
    each("12 Broadway Apt {mark}", "Lotus Apartment {mark}, 12 Broadway", "12 Broadway #{mark}")

  family = [to("Ann Rao", "12 Broadway", mark), to("Bo Rao", street)]
  expect grouped(family).size == 1 and grouped(family) != merged
}

// ## On a server

fn ann_five_ways(card: Text?) -> List<Form> {
  [
    "12 MG Road",
    "12 MG Road, Indiranagar",
    "Lotus Apartments, 12 MG Road",
    "12 MG Raod",
    "House No 12, Mahatma Gandhi Road",
  ].map(street => Form { name: "Ann Rao", street, unit: "4B", card })
}

test "a shopper who rewords her street waits for a reviewer" with scenarios {
  with_server(() => {
    (sale, ids) = closed_sale(ann_five_ways(none))
    expect doubts(sale) == ["5 several_addresses"]
    refusal = log_in("olga").post("{sale}/freeze", "")
    expect refusal.status() == 409 and refusal.contains("undecided")

    decide(sale, ids[0], "one_household")
    expect sizes_once_frozen(sale) == [5]
  })
}

test "reworded streets with one card need no reviewer" with scenarios {
  with_server(() => {
    (sale, _) = closed_sale(ann_five_ways("ann"))
    expect doubts(sale) == []
    expect sizes_once_frozen(sale) == [5]
  })
}

test "a shopper who rewords her unit too waits for a reviewer" with scenarios {
  with_server(() => {
    (sale, _) = closed_sale([
      Form { name: "Ann Rao", unit: "4B", street: "12 MG Road" },
      Form { name: "Ann Rao", unit: "4B, 4th Floor", street: "12 MG Road, Bengaluru" },
    ])

    expect doubts(sale) == ["2 several_addresses"]
  })
}

test "a reviewer can part a family from a namesake in another street" with scenarios {
  with_server(() => {
    (sale, ids) = closed_sale([
      Form { name: "Ann Rao", unit: "4B", street: "12 MG Road" },
      Form { name: "Bo Rao", unit: "4B", street: "12 MG Road" },
      Form { name: "Cy Rao", street: "Flat 4B, 12 Church Street" },
    ])

    expect doubts(sale) == ["3 several_addresses"]
    decide(sale, ids[0], "separate", [ids[..2]])
    expect sizes_once_frozen(sale) == [2, 1]
  })
}

test "another unit, family, house number or postcode is another household" with scenarios {
  with_server(() => {
    (sale, _) = closed_sale([
      Form { name: "Ann Rao", unit: "4B", street: "12 MG Road" },
      Form { name: "Bo Rao", unit: "5", street: "12 MG Road, Indiranagar" },
      Form { name: "Cy Li", unit: "4B", street: "12 Church Street" },
      Form { name: "Di Rao", unit: "4B", street: "14 MG Road" },
      Form { name: "Ann Rao", unit: "4B", street: "12 MG Road", postcode: "560002" },
    ])

    expect doubts(sale) == []
    expect sizes_once_frozen(sale) == [1, 1, 1, 1, 1]
  })
}

test "streets with no number are linked by a family's unit, or by a full name" with scenarios {
  with_server(() => {
    (sale, ids) = closed_sale([
      Form { name: "Ann Rao", unit: "4B", street: "Lotus Apartments" },
      Form { name: "Bo Rao", unit: "4B", street: "Lotus Apartments, MG Road" },
      Form { name: "Raj Patil", street: "Temple Lane" },
      Form { name: "Raj Patil", street: "Market Road" },
    ])

    expect doubts(sale) == ["2 several_addresses", "2 several_addresses"]
    decide(sale, ids[0], "one_household")
    decide(sale, ids[2], "separate")
    expect sizes_once_frozen(sale) == [2, 1, 1]
  })
}

test "a shopper who puts another number before her house's waits for a reviewer" with scenarios {
  streets = [
    "12 MG Road",
    "4th Cross, 12 MG Road",
    "Gate 7, 12 MG Road",
    "Twelve MG Road",
    "Plot 88, 12 MG Road",
  ]

  with_server(() => {
    (sale, ids) = closed_sale(streets.map(street => Form { name: "Ann Rao", street, unit: "4B" }))
    expect doubts(sale) == ["5 several_addresses"]
    refusal = log_in("olga").post("{sale}/freeze", "")
    expect refusal.status() == 409 and refusal.contains("undecided")

    decide(sale, ids[0], "one_household")
    expect sizes_once_frozen(sale) == [5]
  })
}

test "namesakes in one postcode who give no unit wait for a reviewer" with scenarios {
  with_server(() => {
    (sale, ids) = closed_sale([
      Form { name: "Ann Rao", street: "12 MG Road" },
      Form { name: "Ann Rao", street: "4th Cross, 12 MG Road" },
      Form { name: "Ann Rao", unit: "N/A", street: "Gate 7, 12 MG Road" },
      Form { name: "Raj Patil", street: "Temple Lane" },
      Form { name: "Raj Patil", street: "Market Road" },
    ])

    expect doubts(sale) == ["3 several_addresses", "2 several_addresses"]
    decide(sale, ids[0], "one_household")
    decide(sale, ids[3], "separate")
    expect sizes_once_frozen(sale) == [3, 1, 1]
  })
}

test "a name is linked by its unit, with or without the street line's flat" with scenarios {
  with_server(() => {
    (sale, _) = closed_sale([
      Form { name: "Ann Rao", unit: "4B", street: "12 MG Road" },
      Form { name: "Ann Rao", street: "Flat 4B, 4th Cross, 12 MG Road" },
      Form { name: "Ann Rao", unit: "4B", street: "Room 1, Gate 7, 12 MG Road" },
    ])

    expect doubts(sale) == ["3 several_addresses"]
  })
}

test "in another house, another unit, first name or postcode needs no reviewer" with scenarios {
  with_server(() => {
    (sale, _) = closed_sale([
      Form { name: "Ann Rao", unit: "4B", street: "12 MG Road" },
      Form { name: "Ann Rao", unit: "7", street: "90 Church Street" },
      Form { name: "Ann Rao", street: "31 Hill Road" },
      Form { name: "Bo Rao", unit: "4B", street: "14 MG Road" },
      Form { name: "Ann Rao", unit: "4B", street: "12 MG Road", postcode: "560002" },
    ])

    expect doubts(sale) == []
    expect sizes_once_frozen(sale) == [1, 1, 1, 1, 1]
  })
}

test "a street line that only seems to name a flat gets no second position" with scenarios {
  (name, street) = each(
    ("Ann Rao", "Lotus Apartment 12 MG Road"),
    ("Bo Rao", "12 MG Road, Lotus Apartment A Wing"),
    ("Bo Rao", "12 Lotus Apartment M.G. Road"),
    ("Bo Rao", "12 MG Road, Gate #2"),
  )

  with_server(() => {
    (sale, _) = closed_sale([
      Form { name: "Ann Rao", unit: "4B", street: "12 MG Road" },
      Form { name, unit: "4B", street },
    ])

    expect doubts(sale) == ["2 several_addresses"]
  })
}
