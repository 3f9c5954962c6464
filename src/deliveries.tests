import tasks
import server/scenarios { anonymous, kill, move_clock, start, wait }
import ./scenes {
  Drawn, Form, announce, church_street, close, column, drawn_sale, enter, entry_id, freeze,
  hill_road, log_in, refusal, run_draw, sign_up, south_with, with_server,
}

const two_consoles = `{"console":2}`

// A field of a household's purchase in a list, as JSON.
fn Drawn.listed(self, at: Size, query: Str = "", field: Str = "delivery") -> Text {
  list = @olga.get("{@sale}/purchases{query}")
  row = column(list, "household").find(@household(at)) else panic("the purchase is listed")
  list.json_at("items.{row}.{field}")
}

test "a corrected address is used for that purchase, and nothing else changes" with scenarios {
  with_server(() => {
    drawn = drawn_sale(two_consoles, claims: 2, postcode_length: "6")
    expect drawn.summary() == "finished, console 2/0/2"
    (entry, payment) = (drawn.line[0].get("{drawn.sale}/entry"), drawn.listed(0, field: "payment"))

    reply = drawn.correct_delivery(0, church_street)
    expect reply.status() == 200
    expect reply.body == "\{\"household\":\"{drawn.household(0)}\",\"delivery\":{church_street}}"
    for query in ["", "?status=purchased"] {
      expect drawn.listed(0, query) == church_street and drawn.listed(1, query) == drawn.entered(1)
    }

    expect drawn.listed(0, field: "payment") == payment
    expect drawn.offered_to(0) == church_street and drawn.offered_to(1) == drawn.entered(1)
    expect drawn.line[0].get("{drawn.sale}/entry").body == entry.body
    expect drawn.summary() == "finished, console 2/0/2"
  })
}

test "an open offer shows its corrected address, and keeps its deadline" with scenarios {
  with_server(() => {
    drawn = drawn_sale(two_consoles, postcode_length: "6")
    before = drawn.line[0].get("{drawn.sale}/offer")
    expect before.text_at("status") == "open" and before.json_at("delivery") == drawn.entered(0)

    wait(5m)
    expect drawn.correct_delivery(0, church_street).status() == 200
    expect drawn.line[0].get("{drawn.sale}/offer").body
      == before.body.replace(drawn.entered(0), church_street)
    for _ in 0..2 {
      expect drawn.answer(0, "claim").json_at("delivery") == church_street
    }

    expect drawn.listed(0) == church_street
  })
}

test "an offer that ends keeps its address, and the next household gets its own" with scenarios {
  with_server(() => {
    drawn = drawn_sale(two_consoles, postcode_length: "6")
    for at in 0..2 {
      expect drawn.correct_delivery(at, church_street).status() == 200
    }

    wait(5m)
    expect drawn.answer(0, "decline").json_at("delivery") == church_street
    wait(5m)
    expect drawn.offers() == ["console declined", "console lapsed", "console open", "console open"]
    expect List.filled_by(4, at => drawn.offered_to(at))
      == [church_street, church_street, drawn.entered(2), drawn.entered(3)]
  })
}

test "a correction in one sale leaves the shopper's address in another" with scenarios {
  with_server(() => {
    (olga, ann) = (log_in("olga"), sign_up("ann"))
    paths = [announce(olga), announce(olga)]
    for sale in paths {
      expect ann.put("{sale}/entry", Form { name: "Ann" }.body()).status() == 201
    }

    sales = paths.map(sale => run_draw(olga, sale, [ann]))
    expect sales[1].correct_delivery(0, church_street).status() == 200
    expect sales.map(drawn => drawn.offered_to(0)) == [sales[0].entered(0), church_street]
  })
}

test "the latest address outlasts a restart, and is final once it's shipped" with scenarios {
  with_server(() => {
    drawn = drawn_sale(two_consoles, claims: 1, postcode_length: "6")
    without_unit = hill_road.replace(`"unit":"",`, "")
    expect drawn.correct_delivery(0, church_street).status() == 200
    for _ in 0..2 {
      expect drawn.correct_delivery(0, without_unit).status() == 200
    }

    kill()
    start([])
    expect drawn.listed(0) == hill_road
    expect drawn.ship(0).json_at("delivery") == hill_road
    for body in [church_street, hill_road] {
      expect refusal(drawn.correct_delivery(0, body)) == "409 settled"
    }

    expect drawn.listed(0, "?status=shipped") == hill_road
  })
}

test "a canceled purchase keeps its address, and its unit goes on without it" with scenarios {
  with_server(() => {
    drawn = drawn_sale(two_consoles, claims: 1, postcode_length: "6")
    expect drawn.correct_delivery(0, church_street).status() == 200
    expect drawn.cancel(0, restock: true).json_at("delivery") == church_street
    wait(1s)
    expect drawn.answer(2, "claim").status() == 200
    expect drawn.listed(2) == drawn.entered(2)
    expect refusal(drawn.correct_delivery(0, hill_road)) == "409 settled"
    expect drawn.listed(0, "?status=canceled") == church_street
  })
}

// This has no name, a short postcode and no warehouse, so other refusals have to come first.
const unusable = `{"recipient":"Miss","street":"1 Ring Road","town":"Delhi","postcode":"11001"}`

test "only a household with an open offer or a purchase can be corrected" with scenarios {
  with_server(() => {
    olga = log_in("olga")
    sale = announce(olga, south_with(two_consoles), postcode_length: "6")
    shoppers = ["ann", "bo", "cy", "di"].map(name => enter(sale, name, Form { name }))
    anns = "{sale}/offers/{entry_id(sale, shoppers[0])}/delivery"
    for phase in ["open", "review", "frozen"] {
      if phase == "review" { close(sale) }
      if phase == "frozen" { freeze(olga, sale) }
      for body in [church_street, unusable] {
        expect refusal(olga.put(anns, body)) == "409 wrong_phase"
      }
    }

    expect olga.put(anns, "\{}").status() == 400
    scenes.draw(olga, sale)
    wait(1s)
    drawn = Drawn(olga, sale, shoppers)
    expect drawn.answer(0, "claim").status() == 200 and drawn.ship(0).status() == 200
    expect drawn.answer(1, "decline").status() == 200
    for body in [church_street, unusable] {
      expect refusal(drawn.correct_delivery(0, body)) == "409 settled"
      expect refusal(drawn.correct_delivery(1, body)) == "409 offer_ended"
      expect drawn.correct_delivery(3, body).status() == 404
      expect olga.put("{sale}/offers/unknown/delivery", body).status() == 404
      expect olga.put("/sales/unknown/offers/{drawn.household(0)}/delivery", body).status() == 404
    }

    for at in 0..4 { expect drawn.correct_delivery(at, "\{}").status() == 400 }
  })
}

test "an offer whose time has run out can't be corrected" with scenarios {
  with_server(() => {
    olga = log_in("olga")
    sale = announce(olga, offer_seconds: 1)
    drawn = run_draw(olga, sale, [enter(sale, "ann", Form { name: "Ann" })])
    move_clock(2s)
    expect refusal(drawn.correct_delivery(0, church_street)) == "409 offer_ended"
  })
}

test "an offer ends at its deadline, even if dealing hasn't marked it as lapsed" {
  deadline = Moment.epoch() + 1h
  open = Offer { stock: ("s", "hub", "console"), expires_at: deadline }
  check_delivery_can_change(open, deadline - 1ms)
  expect check_delivery_can_change(open, deadline) fails error.Error { status: 409, .. }
  check_delivery_can_change(Offer { ..open, status: :purchased }, deadline + 1_000h)
}

test "a bad address, or anyone but the organizer, is refused and saves nothing" with scenarios {
  with_server(() => {
    drawn = drawn_sale(two_consoles, claims: 1, postcode_length: "6")
    expect drawn.correct_delivery(0, church_street).status() == 200
    for street in ["", `"street":" ",`, "\"street\":\"{"x".repeat(201)}\","] {
      expect drawn.correct_delivery(0, hill_road.replace(`"street":"31 Hill Road",`, street))
          .status()
        == 400
    }

    for (body, expected) in [
      (hill_road.replace("Ann Rao", "Miss"), "400 no_name"),
      (hill_road.replace("560001", "56001"), "400 bad_postcode"),
      (copy unusable[..], "400 no_name"),
      (unusable.replace("Miss", "Ann Rao"), "400 bad_postcode"),
    ] {
      expect refusal(drawn.correct_delivery(0, body)) == expected
    }

    rita = sign_up("rita")
    expect drawn.olga.put("/reviewers/rita", "").status() == 204
    path = drawn.delivery_path(0)
    expect [drawn.line[0], rita, anonymous()].map(each => each.put(path, hill_road).status())
      == [403, 403, 401]
    expect drawn.listed(0) == church_street
  })
}

test "the offer's own warehouse has to deliver to the new address" with scenarios {
  with_server(() => {
    olga = log_in("olga")
    sale = announce(olga, """
      [\{"id":"north","delivers_to":["11"],"stock":\{"console":5}},
       \{"id":"south","delivers_to":["56","60"],"stock":\{"console":1}}]
      """)

    drawn = run_draw(olga, sale, [enter(sale, "ann", Form { name: "Ann" })])
    for has_claimed in [false, true] {
      if has_claimed { expect drawn.answer(0, "claim").status() == 200 }
      for postcode in ["110001", "999999"] {
        expect refusal(drawn.correct_delivery(0, hill_road.replace("560001", postcode)))
          == "422 undeliverable"
      }
    }

    expect drawn.listed(0) == drawn.entered(0)
    expect drawn.correct_delivery(0, hill_road.replace("560001", "6-00 001")).status() == 200
  })
}

test "a correction to another household's address merges nobody" with scenarios {
  with_server(() => {
    drawn = drawn_sale(two_consoles, claims: 2, postcode_length: "6")
    lists = ["households", "draw", "reviews"]
    before = lists.map(list => drawn.olga.get("{drawn.sale}/{list}").body)
    expect drawn.correct_delivery(0, drawn.entered(1)).status() == 200
    expect drawn.offers() == ["console purchased", "console purchased", "none", "none"]
    expect lists.map(list => drawn.olga.get("{drawn.sale}/{list}").body) == before
    for at in 0..2 {
      expect drawn.listed(at, "?status=purchased") == drawn.entered(1)
    }
  })
}

test "a purchase keeps the address that it was settled with, whatever races" with scenarios {
  with_server(() => {
    drawn = drawn_sale(two_consoles, claims: 1, postcode_length: "6")
    (action, body, status) =
      each(("ship", "", "shipped"), ("cancel", scenes.cancellation(true), "canceled"))
    (path, purchase) = (drawn.delivery_path(0), "{drawn.sale}/purchases/{drawn.household(0)}")
    (first, settled, second) = simulate(
      only: [],
      () => tasks.all(
        () => drawn.olga.put(path, church_street),
        () => drawn.olga.post("{purchase}/{action}", body),
        () => drawn.olga.put(path, hill_road),
      ),
    )

    var accepted = List<Text>()
    for (reply, delivery) in [(first, church_street), (second, hill_road)] {
      if reply.status() == 200 {
        accepted.push(delivery)
      } else {
        expect refusal(reply) == "409 settled"
      }
    }

    used = settled.json_at("delivery")
    expect if accepted.is_empty() { used == drawn.entered(0) } else { accepted.has(used) }
    expect drawn.listed(0, "?status={status}") == used and drawn.offered_to(0) == used
  })
}

test "a correction that races the shopper's answer loses neither" with scenarios {
  with_server(() => {
    drawn = drawn_sale(two_consoles, postcode_length: "6")
    (path, action) = (drawn.delivery_path(0), each("claim", "decline"))
    (corrected, answered) = simulate(
      only: [],
      () => tasks.all(() => drawn.olga.put(path, church_street), () => drawn.answer(0, action)),
    )

    expect answered.status() == 200
    if action == "claim" {
      expect corrected.status() == 200 and drawn.listed(0) == church_street
    } else if corrected.status() == 200 {
      expect answered.json_at("delivery") == church_street
    } else {
      expect refusal(corrected) == "409 offer_ended" and drawn.offered_to(0) == drawn.entered(0)
    }
  })
}
