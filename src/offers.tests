import tasks
import server/scenarios { anonymous, kill, move_clock, start, wait }
import ./scenes {
  Drawn, Form, announce, cancellation, close, drawn_sale, enter, entry_id, freeze, log_in, offer_of,
  refusal, run_draw, sign_up, with_server,
}

test "each household in turn gets its best item, from a warehouse that delivers" with scenarios {
  with_server(() => {
    olga = log_in("olga")
    sale = announce(olga, """
      [\{"id":"north","delivers_to":["11"],"stock":\{"console":5}},
       \{"id":"south","delivers_to":["56"],"stock":\{"console":1,"phone":1}}]
      """)

    shoppers = ["ann", "bo", "cy"].map(name => {
      enter(sale, name, Form { name, ranking: ["phone", "console"] })
    })

    expect run_draw(olga, sale, shoppers).line.map(each => offer_of(sale, each))
      == ["phone from south, open", "console from south, open", "none"]
  })
}

test "a second account's ranking and address bring its household nothing" with scenarios {
  with_server(() => {
    olga = log_in("olga")
    sale = announce(olga, """
      [\{"id":"north","delivers_to":["11"],"stock":\{"console":5}},
       \{"id":"south","delivers_to":["56"],"stock":\{"console":0,"phone":5}}]
      """)

    shoppers = [
      enter(sale, "eve1", Form { name: "Eve" }),
      enter(sale, "eve2", Form { name: "Eve", postcode: "110001" }),
      enter(sale, "eve3", Form { name: "Eve", ranking: ["phone"] }),
    ]

    expect run_draw(olga, sale, shoppers).line.all(each => offer_of(sale, each) == "none")
  })
}

// Dealing can take this long to see what `move_clock` has made due.
const to_notice_the_clock = 2s

test "an offer that's declined or unclaimed passes to the next household" with scenarios {
  with_server(() => {
    drawn = drawn_sale(`{"console":1}`)
    expect drawn.answer(1, "claim").status() == 404
    expect drawn.answer(0, "decline").status() == 200
    expect drawn.offers() == ["console declined", "console open", "none", "none"]
    expect drawn.answer(0, "claim").status() == 409

    move_clock(10m)
    expect drawn.answer(1, "claim").status() == 409
    wait(to_notice_the_clock)
    expect drawn.offers() == ["console declined", "console lapsed", "console open", "none"]

    move_clock(9m)
    for _ in 0..2 { expect drawn.answer(2, "claim").status() == 200 }

    expect drawn.answer(2, "decline").status() == 409
    move_clock(1h)
    wait(to_notice_the_clock)
    expect drawn.offers() == ["console declined", "console lapsed", "console purchased", "none"]

    shown = anonymous().get(drawn.sale)
    expect shown.json_at("warehouses.0.stock.console") == `{"units":1,"held":0,"sold":1}`
    expect shown.text_at("phase") == "finished"
  })
}

test "an offer's time runs while the server is down, and the next one's starts afterward"
    with scenarios {
  with_server(() => {
    drawn = drawn_sale(`{"console":1}`, names: ["ann", "bo", "cy"])
    expect drawn.offers() == ["console open", "none", "none"]

    kill()
    move_clock(30m)  // An offer lasts for 10 minutes.
    start([])
    expect drawn.offers() == ["console lapsed", "console open", "none"]
    expect refusal(drawn.answer(0, "claim")) == "409 offer_ended"
  })
}

test "a sale that nobody enters finishes" with scenarios {
  with_server(() => {
    drawn = drawn_sale(`{"console":1}`, names: [])
    expect anonymous().get(drawn.sale).text_at("phase") == "finished"
  })
}

test "of a claim and a decline at the same time, exactly one counts" with scenarios {
  with_server(() => {
    drawn = drawn_sale(`{"console":1}`, names: ["ann", "bo"])
    answers = simulate(
      only: [],
      () => tasks.all(
        () => drawn.answer(0, "claim").status(),
        () => drawn.answer(0, "decline").status(),
      ),
    )

    expect answers == (200, 409) or answers == (409, 200)
    expected: List<Text> = if answers.0 == 200 {
      ["console purchased", "none"]
    } else {
      ["console declined", "console open"]
    }

    expect drawn.offers() == expected
  })
}

test "a claim at the moment of expiry never sells one unit twice" with scenarios {
  with_server(() => {
    drawn = drawn_sale(`{"console":1}`, names: ["ann", "bo"])
    claims = simulate(
      only: [],
      () => tasks.all(
        () => move_clock(10m),
        () => tasks.map_index(2, at => drawn.answer(at, "claim").status()),
      ),
    ).1

    expected: List<Text> = match claims[..] {
      [200, _] => ["console purchased", "none"]
      [_, 200] => ["console lapsed", "console purchased"]
      else => ["console lapsed", "console open"]
    }

    wait(to_notice_the_clock)
    expect claims.count(status => status == 200) <= 1 and drawn.offers() == expected
  })
}

test "only the organizer sees the purchases, with where to send and what to charge" with scenarios {
  with_server(() => {
    drawn = drawn_sale(`{"console":1}`, names: ["ann", "bo"])
    (olga, path) = (drawn.olga, "{drawn.sale}/purchases")
    expect olga.get(path).int_at("items.size") == 0
    expect drawn.answer(0, "claim").status() == 200

    (purchases, entry) = (olga.get(path), drawn.line[0].get("{drawn.sale}/entry"))
    expect purchases.int_at("items.size") == 1 and purchases.text_at("items.0.item") == "console"
    expect purchases.json_at("items.0.delivery") == entry.json_at("delivery")
    expect purchases.text_at("items.0.payment") == entry.text_at("payment")

    expect olga.put("/reviewers/ann", "").status() == 204
    expect drawn.line.all(shopper => shopper.get(path).status() == 403)
  })
}

// The positions in the list of open offers, read one to a page. Each offer has to be what its
// account sees on signing in.
fn open_positions(drawn: Drawn) -> List<Int> {
  wait(1s)
  var positions = List<Int>(), from = ""
  loop {
    page = drawn.olga.get("{drawn.sale}/offers?limit=1&from={from}")
    if page.int_at("items.size") == 0 { return positions }
    positions.push(page.int_at("items.0.position"))

    shopper = log_in(page.text_at("items.0.account"))
    (entry, own) = (shopper.get("{drawn.sale}/entry"), shopper.get("{drawn.sale}/offer"))
    expect page.text_at("items.0.household") == entry.text_at("id")
    expect page.int_at("items.0.position") == entry.int_at("household.position")
    for field in ["item", "warehouse", "expires_at"] {
      expect page.text_at("items.0.{field}") == own.text_at(field)
    }

    if page.json_at("next") == "null" { return positions }
    from = page.text_at("next")
  }
}

test "the list of offers has those that are open, and follows a canceled unit" with scenarios {
  with_server(() => {
    drawn = drawn_sale(`{"console":2}`)
    expect open_positions(drawn).sorted() == [1, 2]
    for at in 0..2 { expect drawn.answer(at, "claim").status() == 200 }
    expect open_positions(drawn) == []

    expect drawn.ship(0).status() == 200 and drawn.cancel(1, restock: true).status() == 200
    expect open_positions(drawn) == [3]
    expect drawn.answer(2, "decline").status() == 200
    expect open_positions(drawn) == [4]
    wait(10m)
    expect open_positions(drawn) == []
  })
}

test "offers are listed by expiry and then by household, each with its first account"
    with scenarios {
  with_server(() => {
    olga = log_in("olga")
    sale = announce(olga, `[{"id":"hub","delivers_to":[""],"stock":{"console":2}}]`)
    shoppers = ["ann", "bo", "cy", "di", "ed"].map(name => enter(sale, name, Form { name }))
    for name in ["ann", "bo"] { _ = enter(sale, "{name}2", Form { name }) }
    drawn = run_draw(olga, sale, shoppers)
    expect drawn.correct_stock(`{"hub":{"console":5}}`).status() == 200

    positions: List<Int> = [1, 2, 3, 4, 5]
    expect open_positions(drawn) == positions.sorted_by(n => (n > 2, drawn.household(n - 1)))
  })
}

test "only the organizer lists offers and settles purchases, once the sale is offering"
    with scenarios {
  with_server(() => {
    (olga, rita) = (log_in("olga"), sign_up("rita"))
    expect olga.put("/reviewers/rita", "").status() == 204
    sale = announce(olga)
    ann = enter(sale, "ann", Form { name: "Ann" })
    purchase = "purchases/{entry_id(sale, ann)}"
    requests: List<(Text, Text, Text)> = [
      ("GET", "offers", ""),
      ("POST", "{purchase}/ship", ""),
      ("POST", "{purchase}/cancel", cancellation(true)),
      ("POST", "stock", `{"hub":{"console":3}}`),
    ]

    for phase in ["open", "review", "frozen"] {
      if phase == "review" { close(sale) }
      if phase == "frozen" { freeze(olga, sale) }
      for (method, path, body) in requests[..3] {
        expect refusal(olga.call(method, "{sale}/{path}", body)) == "409 wrong_phase"
      }
    }

    scenes.draw(olga, sale)
    wait(1s)
    expect ann.post("{sale}/offer/claim", "").status() == 200
    for (method, path, body) in requests {
      expect [ann, rita, anonymous()].map(each => each.call(method, "{sale}/{path}", body).status())
        == [403, 403, 401]
      expect olga.call(method, "/sales/unknown/{path}", body).status() == 404
    }

    expect offer_of(sale, ann) == "console from hub, purchased"
  })
}
