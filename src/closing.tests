import server/private_rows { Private }
import server/scenarios { anonymous, kill, move_clock, start, stored_rows }
import ./delivery { Delivery }
import ./entry { Entry }
import ./household { Match }
import ./sale { Sale, Terms }
import ./scenes { Form, announce, enter, log_in, wait_for_phase, with_server }

test "a sale closes by itself, even if the server was down at the time" with scenarios {
  with_server(() => {
    sale = announce(log_in("olga"))
    _ = enter(sale, "ann", Form { name: "Ann Rao", street: "9 Hill Road" })
    _ = enter(sale, "bo", Form { name: "Bo Li", street: "9 hill rd" })
    _ = enter(sale, "cy", Form { name: "Cy Das" })
    expect anonymous().get(sale).text_at("phase") == "open"

    kill()
    move_clock(2h)
    start([])
    wait_for_phase(sale, "review")
    expect stored_rows("matches").size == 3 and stored_rows("reviews").size == 1
  })
}

test "setting the clock back doesn't reopen a sale" with scenarios {
  with_server(() => {
    sale = announce(log_in("olga"))
    ann = enter(sale, "ann", Form { name: "Ann Rao" })
    scenes.close(sale)
    move_clock(-1h)
    expect ann.delete("{sale}/entry").status() == 409
  })
}

type Few = Int where 0 <= it <= 2
data Pick { house: Few, card: Few }

// A sale that's being grouped. Each entry's id is its position.
fn closed_with(picks: [Pick]) -> State {
  var state = State {}
  state.sales.insert("s", Sale(Terms {
    title: "Sale",
    closes_at: Moment.epoch(),
    offer_seconds: 1,
  }))

  state.move_on("s", :grouping)
  for at, pick in picks {
    delivery = Delivery { recipient: "A", street: "{pick.house} Elm St", town: "C", postcode: "1" }
    entry = Entry { ranking: ["console"], delivery, payment: "card-of-{pick.card}" }
    state.entries.insert(("s", at.zero_pad(4)), Private("{at}", entry))
  }

  state
}

// Does the job's work, and expects the rules to accept each batch.
fn group_in_batches(edit state: State, batch_size: Size) {
  for batch in sort_entries(state, "s").chunks(batch_size) {
    before = copy state
    var tx = saved_state.fake_tx("", Moment.epoch())
    save_sorted(edit state, "s", batch)
    saved_state.run_rules(before, state, edit tx)
    expect tx.broken_rule is none
  }
}

test "a second try replaces the groups that another release left" (picks: List<Pick>, batch: Few) {
  var fresh = closed_with(picks), retried = copy fresh
  is_one_group = each(true, false)
  for key in retried.entries.all().keys() {
    group: Text = if is_one_group { "0000" } else { key.1 }
    retried.matches.put(key, Match { group, payer: key.1 })
    if group == key.1 { retried.reviews.put(key, Review { doubt: :crowded_unit }) }
  }

  group_in_batches(edit fresh, 1_000)
  group_in_batches(edit retried, batch + 1)
  expect retried.matches.all().to_list() == fresh.matches.all().to_list()
  expect retried.reviews.all().to_list() == fresh.reviews.all().to_list()
}
