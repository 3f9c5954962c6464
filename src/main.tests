// Tests of the whole server: crashes, privacy, and generated requests.
import tasks
import time
import server/access_test { Customer }
import server/request_search
import server/scenarios { TestClient, anonymous, as_user, checkpoint, move_clock, start, wait }
import server/two_worlds
import ./scenes {
  Drawn, Form, announce, cancellation, church_street, close, column, decision, enter, enter_hostel,
  entry_id, hill_road, log_in, offer_of, run_draw, sign_up, wait_for_phase, with_server,
}
import ./lottery

test "whatever fails, a sale ends up with one position for each household" with scenarios {
  set_time_limit(120s)
  with_server(() => {
    olga = log_in("olga")
    sale = announce(olga)
    shoppers = [("ann", "a"), ("bo", "b"), ("cy", "a")].map(((name, card)) => {
      enter(sale, name, Form { name, card })
    })

    simulate(() => {
      move_clock(1h)
      for action in ["freeze", "draw"] {
        wait(3s)
        _ = olga.post("{sale}/{action}", "")
      }

      wait(1s)
    })

    // The organizer repeats whatever didn't get through.
    expect scenarios.becomes_true(5m, () => {
      match olga.get(sale).text_at("phase")[..] {
        "review" => _ = olga.post("{sale}/freeze", "")
        "frozen" => _ = olga.post("{sale}/draw", "")
        else => {}
      }

      shoppers.any(each => offer_of(sale, each) != "none")
    })

    households = [entry_id(sale, shoppers[0]), entry_id(sale, shoppers[1])]
    expect column(olga.get("{sale}/draw"), "household")
      == lottery.line_up(olga.get(sale).text_at("seed"), households)
    expect shoppers.count(each => offer_of(sale, each) == "console from hub, open") == 1
  })
}

test "whatever fails, a unit is passed on once, and a purchase is kept" with scenarios {
  set_time_limit(120s)
  with_server(() => {
    olga = log_in("olga")
    sale = announce(olga)
    shoppers = ["ann", "bo", "cy"].map(name => enter(sale, name, Form { name }))
    line = run_draw(olga, sale, shoppers).line
    claimed = simulate(() => {
      _ = line[0].post("{sale}/offer/decline", "")
      wait(1s)
      line[1].post("{sale}/offer/claim", "")
    })

    if claimed.end is :status(200) {
      expect olga.get("{sale}/purchases").int_at("items.size") == 1
    }

    expect line[0].post("{sale}/offer/decline", "").status() == 200
    expect scenarios.becomes_true(2m, () => line[1].post("{sale}/offer/claim", "").status() == 200)
    wait_for_phase(sale, "finished")
    expect line.map(each => offer_of(sale, each))
      == ["console from hub, declined", "console from hub, purchased", "none"]
  })
}

test "whatever fails, a canceled unit and an added one are each offered once" with scenarios {
  set_time_limit(120s)
  with_server(() => {
    drawn = scenes.drawn_sale(`{"console":1}`, claims: 1)
    wait_for_phase(drawn.sale, "finished")
    cancel_path = "{drawn.sale}/purchases/{drawn.household(0)}/cancel"
    totals = `{"south":{"console":2}}`
    (canceled, corrected) = simulate(() => {
      replies = (drawn.olga.post(cancel_path, cancellation(true)), drawn.correct_stock(totals))
      wait(1s)
      replies
    })

    // The organizer repeats only what got no answer, so a repeat can't wake a forgotten deal.
    if canceled.end is not :status(200) {
      expect scenarios.becomes_true(2m, () => drawn.cancel(0, restock: true).status() == 200)
    }

    if corrected.end is not :status(200) {
      expect scenarios.becomes_true(2m, () => drawn.correct_stock(totals).status() == 200)
    }

    expect scenarios.becomes_true(2m, () => drawn.summary() == "offering, console 2/2/0")
    expect drawn.offers() == ["console canceled", "console open", "console open", "none"]
  })
}

test "whatever fails, a purchase is shipped to the address that was last accepted" with scenarios {
  set_time_limit(120s)
  with_server(() => {
    drawn = scenes.drawn_sale(`{"console":1}`, names: ["ann"], claims: 1)
    (path, purchase) = (drawn.delivery_path(0), "{drawn.sale}/purchases/{drawn.household(0)}")
    (corrected, shipped) =
      simulate(() => (drawn.olga.put(path, church_street), drawn.olga.post("{purchase}/ship", "")))

    expect scenarios.becomes_true(2m, () => drawn.ship(0).status() == 200)
    used = drawn.offered_to(0)
    expect used == church_street or (used == drawn.entered(0) and corrected.end is not :status(200))
    if shipped.end is :status(200) { expect shipped.json_at("delivery") == used }
  })
}

// `two_worlds` can't find arguments for these routes by itself.
fn try_to_manage(outsider: TestClient, sale: Str, household: Str) {
  _ = outsider.post("{sale}/purchases/{household}/ship", "")
  _ = outsider.post("{sale}/purchases/{household}/cancel", cancellation(true))
  _ = outsider.put("{sale}/offers/{household}/delivery", hill_road)
  _ = outsider.post("{sale}/stock", `{"hub":{"console":0}}`)
}

test "while a sale is open, not even staff can tell that Ann has entered" with scenarios {
  set_time_limit(120s)
  two_worlds.run(with_server, worlds => {
    (olga, ann) = (log_in("olga"), sign_up("ann"))
    sale = announce(olga)
    bo = enter(sale, "bo", Form { name: "Bo Rao", street: "9 Hill Road", card: "shared" })
    form = Form { name: "Ann Rao", street: "9 Hill Road", card: "shared" }
    _ = worlds.secretly(
      owner: ann,
      outsiders: [bo, olga, anonymous()],
      () => ann.put("{sale}/entry", form.body()),
    )

    for outsider in [bo, olga] {
      for action in ["freeze", "draw"] { _ = outsider.post("{sale}/{action}", "") }
      _ = outsider.put("{sale}/reviews/{entry_id(sale, bo)}", decision("separate"))
      try_to_manage(outsider, sale, entry_id(sale, bo))
    }
  })
}

test "a reviewer can't tell what Ann ranked, or her payment reference" with scenarios {
  set_time_limit(120s)
  two_worlds.run(with_server, worlds => {
    (olga, ann) = (log_in("olga"), sign_up("ann"))
    sale = announce(olga, `[{"id":"hub","delivers_to":[""],"stock":{"console":1,"phone":1}}]`)
    bo = enter(sale, "bo", Form { name: "Bo Rao", street: "9 Hill Road" })
    form = Form { name: "Ann Rao", street: "9 Hill Road" }
    _ = worlds.secretly_either(
      owner: ann,
      outsiders: [bo, olga, anonymous()],
      () => ann.put("{sale}/entry", form.body()),
      () => ann.put("{sale}/entry", Form { ..form, card: "other", ranking: ["phone"] }.body()),
    )

    close(sale)
    expect olga.get("{sale}/reviews/{entry_id(sale, bo)}/entries").contains("Ann Rao")
    for outsider in [bo, olga] {
      try_to_manage(outsider, sale, entry_id(sale, bo))
      _ = outsider.delete("{sale}/entry")
    }
  })
}

test "no reviewer, housemate or other winner can tell that Ann's address was corrected"
    with scenarios {
  set_time_limit(5m)
  two_worlds.run(with_server, worlds => {
    (olga, rita) = (log_in("olga"), sign_up("rita"))
    expect olga.put("/reviewers/rita", "").status() == 204
    sale = announce(olga, scenes.south_with(`{"console":3}`))
    [ann, housemate, bo] = [("ann", "a"), ("al", "a"), ("bo", "b")].map(((name, card)) => {
      enter(sale, name, Form { name, street: "9 Hill Road", card })
    }) else panic("three have entered")

    close(sale)
    household = entry_id(sale, ann)
    expect rita.put("{sale}/reviews/{household}", decision("separate")).status() == 200
    scenes.freeze(olga, sale)
    scenes.draw(olga, sale)
    wait(1s)
    expect ann.post("{sale}/offer/claim", "").status() == 200

    outsiders = [rita, housemate, bo, anonymous()]
    _ = worlds.secretly(
      owner: ann,
      outsiders: outsiders,
      () => olga.put("{sale}/offers/{household}/delivery", church_street),
    )

    expect rita.get("{sale}/reviews/{household}/entries").contains("9 Hill Road")
    expect bo.post("{sale}/offer/claim", "").status() == 200
    for outsider in outsiders {
      try_to_manage(outsider, sale, household)
      _ = outsider.post("{sale}/offer/decline", "")
      _ = outsider.delete("{sale}/entry")
    }
  })
}

const two_warehouses = """
  [\{"id":"hub","delivers_to":[""],"stock":\{"console":1,"tv":1}},
   \{"id":"far","delivers_to":["11"],"stock":\{"console":0,"tv":0}}]
  """

// A shopper with an open offer in one sale, a doubtful group in another, and an entry in a third
// that's still open. The offer and the third sale outlast the next shopper's set-up. In three more
// sales the shopper has a purchase: one shipped, one canceled and one still to be settled.
fn set_up_shopper(name: Str) -> Customer {
  (olga, shopper, neighbor) = (log_in("olga"), sign_up(name), sign_up("{name}-next-door"))
  drawn = announce(olga, two_warehouses, offer_seconds: 86_400)
  (doubted, open) = (announce(olga), announce(olga, closes_in: 24h))
  (shipped, canceled, bought) = (announce(olga), announce(olga), announce(olga))
  for sale in [drawn, doubted, open, shipped, canceled, bought] {
    expect shopper.put("{sale}/entry", Form { name }.body()).status() == 201
  }

  expect shopper.delete("{open}/entry").status() == 204
  expect shopper.put("{open}/entry", Form { name }.body()).status() == 201
  expect neighbor.put("{doubted}/entry", Form { name, card: "other" }.body()).status() == 201
  _ = run_draw(olga, drawn, [])
  wait_for_phase(doubted, "review")
  (own, other) = (entry_id(doubted, shopper), entry_id(doubted, neighbor))
  partings: List<List<List<Text>>> = [[[own], [other]], [[own, other]]]
  for together in partings {
    expect olga.put("{doubted}/reviews/{own}", decision("separate", together)).status() == 200
  }

  for sale in [shipped, canceled, bought] {
    scenes.freeze(olga, sale)
    scenes.draw(olga, sale)
    wait(1s)
    expect shopper.post("{sale}/offer/claim", "").status() == 200
  }

  for (sale, delivery) in [(drawn, church_street), (shipped, hill_road)] {
    expect olga.put("{sale}/offers/{entry_id(sale, shopper)}/delivery", delivery).status() == 200
  }

  for (sale, action, body) in [(shipped, "ship", ""), (canceled, "cancel", cancellation(true))] {
    expect olga.post("{sale}/purchases/{entry_id(sale, shopper)}/{action}", body).status() == 200
  }

  expect olga.put("/reviewers/{name}-next-door", "").status() == 204
  expect olga.delete("/reviewers/{name}-next-door").status() == 204

  totals = `{"hub":{"console":2,"tv":0},"far":{"console":1,"tv":1}}`
  expect olga.post("{drawn}/stock", totals).status() == 200
  Customer {
    people: [shopper],
    staff: [olga],
    staff_only: [
      "POST /sales",
      "/reviewers/*",
      "/sales/:sale_id/reviews/*",
      "POST /sales/:sale_id/freeze",
      "POST /sales/:sale_id/draw",
      "GET /sales/:sale_id/offers",
      "PUT /sales/:sale_id/offers/:household/delivery",
      "/sales/:sale_id/purchases/*",
      "POST /sales/:sale_id/stock",
    ],
  }
}

test "each route keeps shoppers apart" with scenarios {
  set_time_limit(5m)
  access_test.run(with_server, set_up_shopper, [
    :shared_input("/sales/*", "sale_id"),  // Any shopper may enter any sale.
    :shared_reply("GET /sales"),
    :shared("GET /sales/:sale_id"),
    :shared("GET /sales/:sale_id/households"),
    :shared("GET /sales/:sale_id/draw"),
  ])
}

test "no sequence of requests breaks a rule" (seed: request_search.Seed) with scenarios {
  set_time_limit(5m)
  request_search.run(with_server, seed, set_up_shopper)
}

// ## Stores that earlier releases saved

// Starts the server on a store's files, at a time in RFC 3339.
fn with_saved_store(files: [(Str, [u8])], now: Str, scene: fn()) {
  moment = time.parse(now) else panic("that's a time")
  scenarios.run(main, autostart: false, files: files, () => {
    move_clock(moment - Moment.from_ms(checkpoint().at))
    start([])
    scene()
  })
}

// A scene can't check a password that a real server hashed, so a saved store's users keep the
// tokens that they were given.
fn with_token(name: Str, token: Str) -> TestClient {
  as_user(name).with_header("authorization", "Bearer {token}")
}

// The release before `postcode_length` and `no_name` saved this store. It has one open sale, which
// closes at midnight, and which "?" and Bo Li have entered.
const earlier_store = embed "../test/earlier_store/"

test "entries that an earlier release accepted keep their chance" with scenarios {
  with_saved_store(earlier_store, now: "2027-01-09T23:00:00Z", () => {
    sale = "/sales/0664a1bca17ca00d946a28376b00f3c0"
    olga = with_token("olga", "[REDACTED]")
    ann = with_token("ann", "[REDACTED]")
    bo = with_token("bo", "[REDACTED]")

    shown = anonymous().get(sale)
    expect shown.text_at("phase") == "open" and not shown.contains("postcode_length")
    expect ann.get("{sale}/entry").text_at("delivery.recipient") == "?"
    expect ann.get("{sale}/entry").text_at("delivery.postcode") == "560001 IN"
    expect bo.get("{sale}/entry").text_at("delivery.recipient") == "Bo Li"

    line = run_draw(olga, sale, [ann, bo]).line
    expect olga.get("{sale}/reviews").int_at("items.size") == 0
    expect line.map(each => each.get("{sale}/entry").int_at("household.position")) == [1, 2]
  })
}

// The release before purchases could be settled saved this store. It has a finished sale of one
// console, which Ann bought. Di is next in line, ahead of two others.
const finished_store = embed "../test/finished_store/"

test "a purchase that an earlier release saved can be canceled, and its unit passed on"
    with scenarios {
  with_saved_store(finished_store, now: "2027-01-09T13:00:00Z", () => {
    sale = "/sales/0664a22138ad5061b54547da1eee23e6"
    olga = with_token("olga", "[REDACTED]")
    ann = with_token("ann", "[REDACTED]")
    di = with_token("di", "[REDACTED]")

    expect olga.get(sale).text_at("phase") == "finished"
    expect column(olga.get("{sale}/purchases"), "household") == [entry_id(sale, ann)]
    expect column(olga.get("{sale}/purchases"), "status") == ["purchased"]
    expect offer_of(sale, ann) == "console from south, purchased"

    drawn = Drawn(olga, sale, [ann, di])
    expect drawn.cancel(0, restock: true).status() == 200
    expect drawn.offers() == ["console canceled", "console open"]
    expect drawn.summary() == "offering, console 1/1/0"
  })
}

// The release before addresses could be corrected saved this store. It has a sale of two consoles,
// in which Bo has claimed and Di's offer is open.
const offering_store = embed "../test/offering_store/"

test "offers that an earlier release saved can have their addresses corrected" with scenarios {
  with_saved_store(offering_store, now: "2027-01-09T13:17:00Z", () => {
    sale = "/sales/0664a2e2766750bc8b463d09bbec54be"
    olga = with_token("olga", "[REDACTED]")
    bo = with_token("bo", "[REDACTED]")
    di = with_token("di", "[REDACTED]")

    drawn = Drawn(olga, sale, [bo, di])
    expect drawn.offers() == ["console purchased", "console open"]
    expect column(olga.get("{sale}/purchases"), "delivery.street") == ["1 bo Road"]
    expect drawn.line.map(each => each.get("{sale}/offer").text_at("delivery.street"))
      == ["1 bo Road", "1 di Road"]

    for at, delivery in [church_street, hill_road] {
      expect drawn.correct_delivery(at, delivery).status() == 200
        and drawn.offered_to(at) == delivery
    }
  })
}
