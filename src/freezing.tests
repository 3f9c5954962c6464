import tasks
import server/scenarios { anonymous }
import ./scenes {
  Form, announce, close, decision, enter, enter_hostel, entry_id, household_sizes, log_in,
  wait_for_phase, with_server,
}

test "groups freeze once all are decided, and then no decision changes" with scenarios {
  with_server(() => {
    olga = log_in("olga")
    sale = announce(olga)
    ann = copy enter_hostel(sale)[0]
    for n in 0..3 {
      _ = enter(sale, "ed{n}", Form { name: "Ed", unit: "4", card: "{n}" })
    }

    group = "{sale}/reviews/{entry_id(sale, ann)}"
    expect olga.post("{sale}/freeze", "").contains("wrong_phase")

    close(sale)
    expect olga.post("{sale}/freeze", "").contains("undecided")
    expect olga.put(group, decision("separate")).status() == 200
    expect ann.post("{sale}/freeze", "").status() == 403
    expect anonymous().get("{sale}/households").status() == 409

    scenes.freeze(olga, sale)
    expect olga.put(group, decision("one_household")).status() == 409
    expect household_sizes(sale) == [1, 1, 2, 3]
  })
}

test "a decision that races with the freeze either counts or is refused" with scenarios {
  with_server(() => {
    olga = log_in("olga")
    sale = announce(olga)
    group = "{sale}/reviews/{entry_id(sale, enter_hostel(sale)[0])}"
    close(sale)
    expect olga.put(group, decision("separate")).status() == 200
    (merged, frozen) = simulate(
      only: [],
      () => tasks.all(
        () => olga.put(group, decision("one_household")).status(),
        () => olga.post("{sale}/freeze", "").status(),
      ),
    )

    expect frozen == 202
    wait_for_phase(sale, "frozen")
    expect (merged == 200 and household_sizes(sale) == [4])
      or (merged == 409 and household_sizes(sale) == [1, 1, 2])
  })
}
