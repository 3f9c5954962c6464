import tasks
import server/scenarios { anonymous }
import ./grouping/helpers { closed_sale, decide, doubts, sizes_once_frozen }
import ./scenes {
  Form, announce, close, decision, enter, enter_hostel, entry_id, household_sizes, log_in,
  wait_for_phase, with_server,
}

test "groups freeze once all are decided, and then no decision changes" with scenarios {
  with_server(() => {
    olga = log_in("olga")
    sale = announce(olga)
    ann = copy enter_hostel(sale)[0]
    for n in 0..3 {
      _ = enter(sale, "ed{n}", Form { name: "Ed", unit: "4", card: "{n}" })
    }

    group = "{sale}/reviews/{entry_id(sale, ann)}"
    expect olga.post("{sale}/freeze", "").contains("wrong_phase")

    close(sale)
    expect olga.post("{sale}/freeze", "").contains("undecided")
    expect olga.put(group, decision("separate")).status() == 200
    expect ann.post("{sale}/freeze", "").status() == 403
    expect anonymous().get("{sale}/households").status() == 409

    scenes.freeze(olga, sale)
    expect olga.put(group, decision("one_household")).status() == 409
    expect household_sizes(sale) == [1, 1, 2, 3]
  })
}

test "a decision that races with the freeze either counts or is refused" with scenarios {
  with_server(() => {
    olga = log_in("olga")
    sale = announce(olga)
    group = "{sale}/reviews/{entry_id(sale, enter_hostel(sale)[0])}"
    close(sale)
    expect olga.put(group, decision("separate")).status() == 200
    (merged, frozen) = simulate(
      only: [],
      () => tasks.all(
        () => olga.put(group, decision("one_household")).status(),
        () => olga.post("{sale}/freeze", "").status(),
      ),
    )

    expect frozen == 202
    wait_for_phase(sale, "frozen")
    expect (merged == 200 and household_sizes(sale) == [4])
      or (merged == 409 and household_sizes(sale) == [1, 1, 2])
  })
}

fn ann_five_ways(card: Text?) -> List<Form> {
  [
    "12 MG Road",
    "12 MG Road, Indiranagar",
    "Lotus Apartments, 12 MG Road",
    "12 MG Raod",
    "House No 12, Mahatma Gandhi Road",
  ].map(street => Form { name: "Ann Rao", street, unit: "4B", card })
}

test "a shopper who rewords her street waits for a reviewer" with scenarios {
  with_server(() => {
    (sale, ids) = closed_sale(ann_five_ways(none))
    expect doubts(sale) == ["5 several_addresses"]
    refusal = log_in("olga").post("{sale}/freeze", "")
    expect refusal.status() == 409 and refusal.contains("undecided")

    decide(sale, ids[0], "one_household")
    expect sizes_once_frozen(sale) == [5]
  })
}

test "reworded streets with one card need no reviewer" with scenarios {
  with_server(() => {
    (sale, _) = closed_sale(ann_five_ways("ann"))
    expect doubts(sale) == []
    expect sizes_once_frozen(sale) == [5]
  })
}

test "a shopper who rewords her unit too waits for a reviewer" with scenarios {
  with_server(() => {
    (sale, _) = closed_sale([
      Form { name: "Ann Rao", unit: "4B", street: "12 MG Road" },
      Form { name: "Ann Rao", unit: "4B, 4th Floor", street: "12 MG Road, Bengaluru" },
    ])

    expect doubts(sale) == ["2 several_addresses"]
  })
}

test "a reviewer can part a family from a namesake in another street" with scenarios {
  with_server(() => {
    (sale, ids) = closed_sale([
      Form { name: "Ann Rao", unit: "4B", street: "12 MG Road" },
      Form { name: "Bo Rao", unit: "4B", street: "12 MG Road" },
      Form { name: "Cy Rao", street: "Flat 4B, 12 Church Street" },
    ])

    expect doubts(sale) == ["3 several_addresses"]
    decide(sale, ids[0], "separate", [ids[..2]])
    expect sizes_once_frozen(sale) == [2, 1]
  })
}

test "another unit, family, house number or postcode is another household" with scenarios {
  with_server(() => {
    (sale, _) = closed_sale([
      Form { name: "Ann Rao", unit: "4B", street: "12 MG Road" },
      Form { name: "Bo Rao", unit: "5", street: "12 MG Road, Indiranagar" },
      Form { name: "Cy Li", unit: "4B", street: "12 Church Street" },
      Form { name: "Di Rao", unit: "4B", street: "14 MG Road" },
      Form { name: "Ann Rao", unit: "4B", street: "12 MG Road", postcode: "560002" },
    ])

    expect doubts(sale) == []
    expect sizes_once_frozen(sale) == [1, 1, 1, 1, 1]
  })
}

test "streets with no number are linked by a family's unit, or by a full name" with scenarios {
  with_server(() => {
    (sale, ids) = closed_sale([
      Form { name: "Ann Rao", unit: "4B", street: "Lotus Apartments" },
      Form { name: "Bo Rao", unit: "4B", street: "Lotus Apartments, MG Road" },
      Form { name: "Raj Patil", street: "Temple Lane" },
      Form { name: "Raj Patil", street: "Market Road" },
    ])

    expect doubts(sale) == ["2 several_addresses", "2 several_addresses"]
    decide(sale, ids[0], "one_household")
    decide(sale, ids[2], "separate")
    expect sizes_once_frozen(sale) == [2, 1, 1]
  })
}

test "a shopper who puts another number before her house's waits for a reviewer" with scenarios {
  streets = [
    "12 MG Road",
    "4th Cross, 12 MG Road",
    "Gate 7, 12 MG Road",
    "Twelve MG Road",
    "Plot 88, 12 MG Road",
  ]

  with_server(() => {
    (sale, ids) = closed_sale(streets.map(street => Form { name: "Ann Rao", street, unit: "4B" }))
    expect doubts(sale) == ["5 several_addresses"]
    refusal = log_in("olga").post("{sale}/freeze", "")
    expect refusal.status() == 409 and refusal.contains("undecided")

    decide(sale, ids[0], "one_household")
    expect sizes_once_frozen(sale) == [5]
  })
}

test "namesakes in one postcode who give no unit wait for a reviewer" with scenarios {
  with_server(() => {
    (sale, ids) = closed_sale([
      Form { name: "Ann Rao", street: "12 MG Road" },
      Form { name: "Ann Rao", street: "4th Cross, 12 MG Road" },
      Form { name: "Ann Rao", unit: "N/A", street: "Gate 7, 12 MG Road" },
      Form { name: "Raj Patil", street: "Temple Lane" },
      Form { name: "Raj Patil", street: "Market Road" },
    ])

    expect doubts(sale) == ["3 several_addresses", "2 several_addresses"]
    decide(sale, ids[0], "one_household")
    decide(sale, ids[3], "separate")
    expect sizes_once_frozen(sale) == [3, 1, 1]
  })
}

test "a name is linked by its unit, with or without the street line's flat" with scenarios {
  with_server(() => {
    (sale, _) = closed_sale([
      Form { name: "Ann Rao", unit: "4B", street: "12 MG Road" },
      Form { name: "Ann Rao", street: "Flat 4B, 4th Cross, 12 MG Road" },
      Form { name: "Ann Rao", unit: "4B", street: "Room 1, Gate 7, 12 MG Road" },
    ])

    expect doubts(sale) == ["3 several_addresses"]
  })
}

test "in another house, another unit, first name or postcode needs no reviewer" with scenarios {
  with_server(() => {
    (sale, _) = closed_sale([
      Form { name: "Ann Rao", unit: "4B", street: "12 MG Road" },
      Form { name: "Ann Rao", unit: "7", street: "90 Church Street" },
      Form { name: "Ann Rao", street: "31 Hill Road" },
      Form { name: "Bo Rao", unit: "4B", street: "14 MG Road" },
      Form { name: "Ann Rao", unit: "4B", street: "12 MG Road", postcode: "560002" },
    ])

    expect doubts(sale) == []
    expect sizes_once_frozen(sale) == [1, 1, 1, 1, 1]
  })
}

fn two_sharmas(unit: Str) -> List<Form> {
  ["Amit Sharma", "Neha Sharma"].map(name => Form { name, street: "9 Hill Road", unit })
}

test "strangers who name the same block can have a position each" with scenarios {
  unit = each(
    "Block B2",
    "Hostel H-4",
    "Hall 5",
    "I.I.T. Hostel",
    "2nd Flr",
    "Level 3",
    "P.G.",
    "C/O Warden",
  )

  with_server(() => {
    (sale, ids) = closed_sale(two_sharmas(unit))
    expect doubts(sale) == ["2 shared_building"]
    decide(sale, ids[0], "separate")
    expect sizes_once_frozen(sale) == [1, 1]
  })
}

test "a family that names its flat needs no reviewer" with scenarios {
  unit = each("4B", "B", "A-101", "Flat No. 12", "Block B2, Flat 4", "Hall 5, Room 12")
  with_server(() => {
    (sale, _) = closed_sale(two_sharmas(unit))
    expect doubts(sale) == []
    expect sizes_once_frozen(sale) == [2]
  })
}

test "strangers who only give their building's address can have a position each" with scenarios {
  street = each(
    "Lotus Apartment 12 MG Road",
    "Lotus Apt. No. 12, MG Road",
    "Lotus Apartment A Wing 12 MG Road",
    "12 Lotus Apartment J P Nagar",
    "2nd Floor, #12, MG Road",
    "Hostel 4, #12, Hill Road",
  )

  with_server(() => {
    (sale, ids) = closed_sale(["Amit Sharma", "Neha Sharma"].map(name => Form { name, street }))
    expect doubts(sale) == ["2 shared_building"]
    decide(sale, ids[0], "separate")
    expect sizes_once_frozen(sale) == [1, 1]
  })
}

test "a street line that only seems to name a flat gets no second position" with scenarios {
  (name, street) = each(
    ("Ann Rao", "Lotus Apartment 12 MG Road"),
    ("Bo Rao", "12 MG Road, Lotus Apartment A Wing"),
    ("Bo Rao", "12 Lotus Apartment M.G. Road"),
    ("Bo Rao", "12 MG Road, Gate #2"),
  )

  with_server(() => {
    (sale, _) = closed_sale([
      Form { name: "Ann Rao", unit: "4B", street: "12 MG Road" },
      Form { name, unit: "4B", street },
    ])

    expect doubts(sale) == ["2 several_addresses"]
  })
}

test "namesakes in room 5 of hall 2 and room 2 of hall 5 aren't merged" with scenarios {
  with_server(() => {
    (sale, ids) = closed_sale([
      Form { name: "Amit Sharma", street: "9 Hill Road, Room 5, Hall #2" },
      Form { name: "Neha Sharma", street: "9 Hill Road, Hall #5, Room 2" },
    ])

    expect doubts(sale) == ["2 several_addresses"]
    decide(sale, ids[0], "separate")
    expect sizes_once_frozen(sale) == [1, 1]
  })
}

test "a placeholder in the street line neither merges strangers nor parts a family" with scenarios {
  street = "9 Hill Road, {each("Flat 0", "#0", "Room N A", "Room N/A")}"
  with_server(() => {
    (sale, ids) = closed_sale([
      Form { name: "Amit Sharma", street },
      Form { name: "Neha Sharma", street },
      Form { name: "Ann Rao", street, unit: "4B" },
      Form { name: "Bo Rao", street: "9 Hill Road", unit: "4B" },
    ])

    expect doubts(sale) == ["2 shared_building"]
    decide(sale, ids[0], "separate")
    expect sizes_once_frozen(sale) == [1, 1, 2]
  })
}

test "a family gets no second position by repeating its flat in the street line" with scenarios {
  with_server(() => {
    (sale, _) = closed_sale([
      Form { name: "Ann Rao", unit: "Block A, Flat 4", street: "12 MG Road" },
      Form { name: "Bo Rao", unit: "Block A, Flat 4", street: "Flat 4, 12 MG Road" },
    ])

    expect doubts(sale) == []
    expect sizes_once_frozen(sale) == [2]
  })
}
