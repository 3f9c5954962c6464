import tasks
import server/scenarios { kill, move_clock, start, wait }
import ./scenes {
  Drawn, Form, announce, cancellation, column, drawn_sale, enter, log_in, offer_of, refusal,
  run_draw, with_server,
}

test "a shipped purchase stays sold, however often it's shipped or claimed" with scenarios {
  with_server(() => {
    drawn = drawn_sale(`{"console":2}`, claims: 2)
    shipped = drawn.ship(1)
    expect shipped.status() == 200 and shipped.text_at("status") == "shipped"
    expect shipped.text_at("household") == drawn.household(1)
    expect drawn.ship(1).body == shipped.body

    move_clock(1h)
    claimed = drawn.answer(1, "claim")
    expect claimed.status() == 200 and claimed.text_at("status") == "shipped"
    expect refusal(drawn.answer(1, "decline")) == "409 offer_ended"

    expect drawn.summary() == "finished, console 2/0/2"
    expect drawn.offers() == ["console purchased", "console shipped", "none", "none"]
    listed = drawn.olga.get("{drawn.sale}/purchases")
    expect column(listed, "status").sorted() == ["purchased", "shipped"]
  })
}

test "a household that never claimed has no purchase to settle" with scenarios {
  with_server(() => {
    drawn = drawn_sale(`{"console":1}`)
    expect drawn.answer(0, "decline").status() == 200
    wait(10m)
    offers: List<Text> = ["console declined", "console lapsed", "console open", "none"]
    expect drawn.offers() == offers

    for at in 0..4 {
      expect drawn.ship(at).status() == 404 and drawn.cancel(at, restock: true).status() == 404
    }

    expect drawn.olga.post("{drawn.sale}/purchases/unknown/ship", "").status() == 404
    expect drawn.offers() == offers
  })
}

test "a canceled purchase's unit goes down the line, and the sale finishes again" with scenarios {
  with_server(() => {
    drawn = drawn_sale(`{"console":2}`, claims: 2)
    expect drawn.summary() == "finished, console 2/0/2"

    expect drawn.ship(0).status() == 200
    canceled = drawn.cancel(1, restock: true)
    expect canceled.status() == 200 and canceled.text_at("status") == "canceled"
    expect canceled.text_at("reason") == "Card declined" and canceled.json_at("restock") == "true"
    expect drawn.summary() == "offering, console 2/1/1"
    expect drawn.offers() == ["console shipped", "console canceled", "console open", "none"]

    seen = drawn.line[1].get("{drawn.sale}/offer")
    expect seen.text_at("reason") == "Card declined" and not seen.contains("restock")
    for action in ["claim", "decline"] {
      expect refusal(drawn.answer(1, action)) == "409 offer_ended"
    }

    expect drawn.answer(2, "decline").status() == 200
    wait(1s)
    expect drawn.answer(3, "claim").status() == 200
    expect drawn.summary() == "finished, console 2/0/2"
    expect listed(drawn, "") == ["P1 shipped", "P4 purchased"]
    expect listed(drawn, "?status=purchased") == ["P4 purchased"]
    expect listed(drawn, "?status=shipped") == ["P1 shipped"]
    expect listed(drawn, "?status=canceled") == ["P2 canceled"]
    expect drawn.olga.get("{drawn.sale}/purchases?status=canceled").json_at("items.0")
      == canceled.body
  })
}

// Describes a list of purchases, in the order of the line.
fn listed(drawn: Drawn, query: Str) -> List<Text> {
  reply = drawn.olga.get("{drawn.sale}/purchases{query}")
  households = List.filled_by(drawn.line.size, at => drawn.household(at))
  statuses = column(reply, "status")
  var found = List<Text>()
  for row, household in column(reply, "household") {
    at = households.find(household) else panic("a buyer is in the line")
    found.push("P{at + 1} {statuses[row]}")
  }

  found.sorted()
}

test "a unit that isn't restocked is written off, once, and a settlement is final" with scenarios {
  with_server(() => {
    drawn = drawn_sale(`{"console":2}`, claims: 2)
    canceled = drawn.cancel(0, restock: false, reason: "Broken")
    expect canceled.status() == 200 and canceled.json_at("restock") == "false"
    expect drawn.summary() == "finished, console 1/0/1"

    kill()
    start([])
    again = drawn.cancel(0, restock: true)
    expect again.status() == 200 and again.body == canceled.body
    expect refusal(drawn.ship(0)) == "409 settled"

    for _ in 0..2 { expect drawn.ship(1).status() == 200 }
    expect refusal(drawn.cancel(1, restock: true)) == "409 settled"
    expect drawn.summary() == "finished, console 1/0/1"
    expect drawn.offers() == ["console canceled", "console shipped", "none", "none"]
  })
}

test "a household whose purchase is canceled isn't offered the unit again" with scenarios {
  with_server(() => {
    drawn = drawn_sale(`{"console":1}`, names: ["ann"], claims: 1)
    expect drawn.cancel(0, restock: true).status() == 200
    expect drawn.offers() == ["console canceled"]
    expect drawn.summary() == "finished, console 1/0/0"
  })
}

test "a restocked unit is offered for the full time, where its warehouse delivers" with scenarios {
  with_server(() => {
    olga = log_in("olga")
    sale = announce(olga, """
      [\{"id":"south","delivers_to":["56"],"stock":\{"console":1}},
       \{"id":"north","delivers_to":["11"],"stock":\{"console":1}}]
      """)

    homes = [("ann", "560001"), ("bo", "560001"), ("cy", "110001"), ("di", "110001")]
    shoppers = homes.map(((name, postcode)) => enter(sale, name, Form { name, postcode }))
    south = run_draw(olga, sale, shoppers[..2]).line
    north = Drawn(olga, sale, shoppers[2..])
    for winner in [south[0], north.line[0]] {
      expect winner.post("{sale}/offer/claim", "").status() == 200
    }

    wait(1h)
    expect north.cancel(0, restock: true).status() == 200
    wait(598s)
    expect north.offers() == ["console from north, canceled", "console from north, open"]
    wait(2s)
    expect north.offers() == ["console from north, canceled", "console from north, lapsed"]
    expect offer_of(sale, south[1]) == "none"
  })
}

test "canceling needs a reason, and has to say whether to restock" with scenarios {
  with_server(() => {
    drawn = drawn_sale(`{"console":1}`, names: ["ann"], claims: 1)
    for reason in ["", " ", "x".repeat(1_001)] {
      expect drawn.cancel(0, true, reason).status() == 400
    }

    path = "{drawn.sale}/purchases/{drawn.household(0)}/cancel"
    for body in [`{"reason":"x"}`, `{"reason":"x","restock":null}`, `{"restock":true}`, ""] {
      expect drawn.olga.post(path, body).status() == 400
    }

    expect drawn.offers() == ["console purchased"]
    expect drawn.cancel(0, true, "x".repeat(1_000)).status() == 200
  })
}

test "purchases of one status come in pages, and no other status can be asked for" with scenarios {
  with_server(() => {
    drawn = drawn_sale(`{"console":4}`, claims: 4)
    for at in 0..3 { expect drawn.ship(at).status() == 200 }

    path = "{drawn.sale}/purchases?status="
    first = drawn.olga.get("{path}shipped&limit=2")
    second = drawn.olga.get("{path}shipped&limit=2&from={first.text_at("next")}")
    expect first.int_at("items.size") == 2 and second.json_at("next") == "null"
    expect column(first, "household") + column(second, "household")
      == List.filled_by(3, at => drawn.household(at)).sorted()

    for status in ["", "open", "declined", "lapsed", "cancelled", "Shipped", "shipped,canceled"] {
      expect drawn.olga.get("{path}{status}").status() == 400
    }
  })
}

test "of a shipment and two cancellations at the same time, exactly one counts" with scenarios {
  with_server(() => {
    drawn = drawn_sale(`{"console":1}`, names: ["ann", "bo", "cy"], claims: 1)
    purchase = "{drawn.sale}/purchases/{drawn.household(0)}"
    (shipped, restocked, written_off) = simulate(
      only: [],
      () => tasks.all(
        () => drawn.olga.post("{purchase}/ship", ""),
        () => drawn.olga.post("{purchase}/cancel", cancellation(true)),
        () => drawn.olga.post("{purchase}/cancel", cancellation(false)),
      ),
    )

    expect restocked.body == written_off.body
    if shipped.status() == 200 {
      expect refusal(restocked) == "409 settled"
      expect drawn.summary() == "finished, console 1/0/1"
      expect drawn.offers() == ["console shipped", "none", "none"]
    } else if restocked.json_at("restock") == "true" {
      expect refusal(shipped) == "409 settled"
      expect drawn.summary() == "offering, console 1/1/0"
      expect drawn.offers() == ["console canceled", "console open", "none"]
    } else {
      expect refusal(shipped) == "409 settled"
      expect drawn.summary() == "finished, console 0/0/0"
      expect drawn.offers() == ["console canceled", "none", "none"]
    }
  })
}

test "a correction that races a cancellation never takes away an offered unit" with scenarios {
  with_server(() => {
    drawn = drawn_sale(`{"console":1}`, names: ["ann", "bo"], claims: 1)
    purchase = "{drawn.sale}/purchases/{drawn.household(0)}"
    (canceled, corrected) = simulate(
      only: [],
      () => tasks.all(
        () => drawn.olga.post("{purchase}/cancel", cancellation(true)),
        () => drawn.correct_stock(`{"south":{"console":0}}`),
      ),
    )

    expect canceled.status() == 200
    if corrected.status() == 200 {
      expect drawn.summary() == "finished, console 0/0/0"
      expect drawn.offers() == ["console canceled", "none"]
    } else {
      expect refusal(corrected) == "409 promised"
      expect drawn.summary() == "offering, console 1/1/0"
      expect drawn.offers() == ["console canceled", "console open"]
    }
  })
}
