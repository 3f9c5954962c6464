import tasks
import server/scenarios { anonymous }
import ./grouping/helpers { closed_sale, decide, doubts, sizes_once_frozen }
import ./scenes {
  Form, announce, close, decision, enter, enter_hostel, entry_id, household_sizes, log_in,
  wait_for_phase, with_server,
}

test "groups freeze once all are decided, and then no decision changes" with scenarios {
  with_server(() => {
    olga = log_in("olga")
    sale = announce(olga)
    ann = copy enter_hostel(sale)[0]
    for n in 0..3 {
      _ = enter(sale, "ed{n}", Form { name: "Ed", unit: "4", card: "{n}" })
    }

    group = "{sale}/reviews/{entry_id(sale, ann)}"
    expect olga.post("{sale}/freeze", "").contains("wrong_phase")

    close(sale)
    expect olga.post("{sale}/freeze", "").contains("undecided")
    expect olga.put(group, decision("separate")).status() == 200
    expect ann.post("{sale}/freeze", "").status() == 403
    expect anonymous().get("{sale}/households").status() == 409

    scenes.freeze(olga, sale)
    expect olga.put(group, decision("one_household")).status() == 409
    expect household_sizes(sale) == [1, 1, 2, 3]
  })
}

test "a decision that races with the freeze either counts or is refused" with scenarios {
  with_server(() => {
    olga = log_in("olga")
    sale = announce(olga)
    group = "{sale}/reviews/{entry_id(sale, enter_hostel(sale)[0])}"
    close(sale)
    expect olga.put(group, decision("separate")).status() == 200
    (merged, frozen) = simulate(
      only: [],
      () => tasks.all(
        () => olga.put(group, decision("one_household")).status(),
        () => olga.post("{sale}/freeze", "").status(),
      ),
    )

    expect frozen == 202
    wait_for_phase(sale, "frozen")
    expect (merged == 200 and household_sizes(sale) == [4])
      or (merged == 409 and household_sizes(sale) == [1, 1, 2])
  })
}

fn two_sharmas(unit: Str) -> List<Form> {
  ["Amit Sharma", "Neha Sharma"].map(name => Form { name, street: "9 Hill Road", unit })
}

test "strangers who name the same block can have a position each" with scenarios {
  unit = each(
    "Block B2",
    "Hostel H-4",
    "Hall 5",
    "I.I.T. Hostel",
    "2nd Flr",
    "Level 3",
    "P.G.",
    "C/O Warden",
  )

  with_server(() => {
    (sale, ids) = closed_sale(two_sharmas(unit))
    expect doubts(sale) == ["2 shared_building"]
    decide(sale, ids[0], "separate")
    expect sizes_once_frozen(sale) == [1, 1]
  })
}

test "a family that names its flat needs no reviewer" with scenarios {
  unit = each("4B", "B", "A-101", "Flat No. 12", "Block B2, Flat 4", "Hall 5, Room 12")
  with_server(() => {
    (sale, _) = closed_sale(two_sharmas(unit))
    expect doubts(sale) == []
    expect sizes_once_frozen(sale) == [2]
  })
}

test "strangers who only give their building's address can have a position each" with scenarios {
  street = each(
    "Lotus Apartment 12 MG Road",
    "Lotus Apt. No. 12, MG Road",
    "Lotus Apartment A Wing 12 MG Road",
    "12 Lotus Apartment J P Nagar",
    "2nd Floor, #12, MG Road",
    "Hostel 4, #12, Hill Road",
  )

  with_server(() => {
    (sale, ids) = closed_sale(["Amit Sharma", "Neha Sharma"].map(name => Form { name, street }))
    expect doubts(sale) == ["2 shared_building"]
    decide(sale, ids[0], "separate")
    expect sizes_once_frozen(sale) == [1, 1]
  })
}

test "a placeholder in the street line neither merges strangers nor parts a family" with scenarios {
  street = "9 Hill Road, {each("Flat 0", "#0", "Room N A", "Room N/A")}"
  with_server(() => {
    (sale, ids) = closed_sale([
      Form { name: "Amit Sharma", street },
      Form { name: "Neha Sharma", street },
      Form { name: "Ann Rao", street, unit: "4B" },
      Form { name: "Bo Rao", street: "9 Hill Road", unit: "4B" },
    ])

    expect doubts(sale) == ["2 shared_building"]
    decide(sale, ids[0], "separate")
    expect sizes_once_frozen(sale) == [1, 1, 2]
  })
}
