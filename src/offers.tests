import tasks
import server/scenarios { TestClient, anonymous, move_clock, wait }
import ./scenes { Form, announce, enter, log_in, offer_of, run_draw, with_server }

test "each household in turn gets its best item, from a warehouse that delivers" with scenarios {
  with_server(() => {
    olga = log_in("olga")
    sale = announce(olga, """
      [\{"id":"north","delivers_to":["11"],"stock":\{"console":5}},
       \{"id":"south","delivers_to":["56"],"stock":\{"console":1,"phone":1}}]
      """)

    shoppers = ["ann", "bo", "cy"].map(name => {
      enter(sale, name, Form { name, ranking: ["phone", "console"] })
    })

    expect run_draw(olga, sale, shoppers).map(each => offer_of(sale, each))
      == ["phone from south, open", "console from south, open", "none"]
  })
}

test "a second account's ranking and address bring its household nothing" with scenarios {
  with_server(() => {
    olga = log_in("olga")
    sale = announce(olga, """
      [\{"id":"north","delivers_to":["11"],"stock":\{"console":5}},
       \{"id":"south","delivers_to":["56"],"stock":\{"console":0,"phone":5}}]
      """)

    shoppers = [
      enter(sale, "eve1", Form { name: "Eve" }),
      enter(sale, "eve2", Form { name: "Eve", postcode: "110001" }),
      enter(sale, "eve3", Form { name: "Eve", ranking: ["phone"] }),
    ]

    expect run_draw(olga, sale, shoppers).all(each => offer_of(sale, each) == "none")
  })
}

// Announces a sale of one console, and returns its path and its shoppers in line.
fn console_sale(names: List<Text>) -> (Text, List<TestClient>) {
  olga = log_in("olga")
  sale = announce(olga)
  (sale, run_draw(olga, sale, names.map(name => enter(sale, name, Form { name }))))
}

fn statuses(sale: Str, line: [TestClient]) -> List<Text> {
  wait(3s)
  line.map(each => offer_of(sale, each).replace("console from hub, ", ""))
}

test "an offer that's declined or unclaimed passes to the next household" with scenarios {
  with_server(() => {
    (sale, line) = console_sale(["ann", "bo", "cy", "di"])
    expect line[1].post("{sale}/offer/claim", "").status() == 404
    expect line[0].post("{sale}/offer/decline", "").status() == 200
    expect statuses(sale, line) == ["declined", "open", "none", "none"]
    expect line[0].post("{sale}/offer/claim", "").status() == 409

    move_clock(10m)
    expect line[1].post("{sale}/offer/claim", "").status() == 409
    expect statuses(sale, line) == ["declined", "lapsed", "open", "none"]

    move_clock(9m)
    for _ in 0..2 {
      expect line[2].post("{sale}/offer/claim", "").status() == 200
    }

    expect line[2].post("{sale}/offer/decline", "").status() == 409
    move_clock(1h)
    expect statuses(sale, line) == ["declined", "lapsed", "purchased", "none"]

    shown = anonymous().get(sale)
    expect shown.json_at("warehouses.0.stock.console") == `{"units":1,"held":0,"sold":1}`
    expect shown.text_at("phase") == "finished"
  })
}

test "a sale that nobody enters finishes" with scenarios {
  with_server(() => expect anonymous().get(console_sale([]).0).text_at("phase") == "finished")
}

test "of a claim and a decline at the same time, exactly one counts" with scenarios {
  with_server(() => {
    (sale, line) = console_sale(["ann", "bo"])
    answers = simulate(
      only: [],
      () => tasks.all(
        () => line[0].post("{sale}/offer/claim", "").status(),
        () => line[0].post("{sale}/offer/decline", "").status(),
      ),
    )

    expect answers == (200, 409) or answers == (409, 200)
    expected: List<Text> = if answers.0 == 200 {
      ["purchased", "none"]
    } else {
      ["declined", "open"]
    }

    expect statuses(sale, line) == expected
  })
}

test "a claim at the moment of expiry never sells one unit twice" with scenarios {
  with_server(() => {
    (sale, line) = console_sale(["ann", "bo"])
    claims = simulate(
      only: [],
      () => tasks.all(
        () => move_clock(10m),
        () => tasks.map_index(2, at => line[at].post("{sale}/offer/claim", "").status()),
      ),
    ).1

    expected: List<Text> = match claims[..] {
      [200, _] => ["purchased", "none"]
      [_, 200] => ["lapsed", "purchased"]
      else => ["lapsed", "open"]
    }

    expect claims.count(status => status == 200) <= 1 and statuses(sale, line) == expected
  })
}

test "only the organizer sees the purchases, with where to send and what to charge" with scenarios {
  with_server(() => {
    (sale, line) = console_sale(["ann", "bo"])
    (olga, path) = (log_in("olga"), "{sale}/purchases")
    expect olga.get(path).int_at("items.size") == 0
    expect line[0].post("{sale}/offer/claim", "").status() == 200

    (purchases, entry) = (olga.get(path), line[0].get("{sale}/entry"))
    expect purchases.int_at("items.size") == 1 and purchases.text_at("items.0.item") == "console"
    expect purchases.json_at("items.0.delivery") == entry.json_at("delivery")
    expect purchases.text_at("items.0.payment") == entry.text_at("payment")

    expect olga.put("/reviewers/ann", "").status() == 204
    expect line.all(shopper => shopper.get(path).status() == 403)
  })
}
