import server/scenarios { anonymous, checkpoint }
import ./scenes { Form, announce, close, column, enter, entry_id, freeze, log_in, with_server }

test "the seed stays secret until the groups are frozen, and then explains the draw"
    with scenarios {
  with_server(() => {
    since = checkpoint()
    olga = log_in("olga")
    sale = announce(olga)
    for name in ["ann", "bo", "cy", "di"] { _ = enter(sale, name, Form { name }) }
    announced = olga.get(sale)
    expect olga.post("{sale}/draw", "").status() == 409

    close(sale)
    in_review = olga.get(sale)
    expect olga.post("{sale}/draw", "").status() == 409

    freeze(olga, sale)
    frozen = olga.get(sale)
    roster = column(anonymous().get("{sale}/households"), "id")

    scenes.draw(olga, sale)
    seed = anonymous().get(sale).text_at("seed")
    expect [announced, in_review, frozen].all(reply => not reply.contains(seed))
    expect not since.was_logged(seed)
    expect lottery.commitment(seed) == announced.text_at("seed_commitment")
    expect column(anonymous().get("{sale}/draw"), "household") == lottery.line_up(seed, roster)
    expect olga.post("{sale}/draw", "").status() == 409
  })
}

test "five accounts with one card share one position" with scenarios {
  with_server(() => {
    olga = log_in("olga")
    sale = announce(olga)
    accounts = List.filled_by(5, n => enter(sale, "eve{n}", Form { name: "Eve {n}", card: "eve" }))
    ann = enter(sale, "ann", Form { name: "Ann" })
    close(sale)
    freeze(olga, sale)
    expect ann.post("{sale}/draw", "").status() == 403
    scenes.draw(olga, sale)

    expect anonymous().get("{sale}/draw").int_at("items.size") == 2
    for n, account in accounts {
      shown = account.get("{sale}/entry")
      expect shown.text_at("household.id") == entry_id(sale, accounts[0])
      expect shown.json_at("household.this_entry_counts") == "{n == 0}"
      expect shown.int_at("household.position")
        == 3 - ann.get("{sale}/entry").int_at("household.position")
    }
  })
}
