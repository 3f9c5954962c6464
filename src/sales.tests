import server/scenarios { anonymous, kill, start }
import ./scenes {
  Drawn, Form, announce, close, column, draw, drawn_sale, enter, freeze, log_in, refusal,
  sale_terms, sign_up, south_with, with_server,
}

test "only an organizer can announce a sale" with scenarios {
  with_server(() => {
    expect anonymous().post("/sales", sale_terms()).status() == 401
    expect sign_up("ann").post("/sales", sale_terms()).status() == 403
    expect log_in("olga").post("/sales", sale_terms()).status() == 201
  })
}

test "a sale can't close in the past" with scenarios {
  with_server(() => {
    expect log_in("olga").post("/sales", sale_terms(closes_in: -1s)).status() == 400
  })
}

test "anyone can see a sale and its stock" with scenarios {
  with_server(() => {
    sale = announce(log_in("olga"))
    expect anonymous().get(sale).json_at("warehouses.0.stock.console")
      == `{"units":1,"held":0,"sold":0}`
    expect "/sales/{anonymous().get("/sales").text_at("items.0.id")}" == sale
    expect anonymous().get("/sales/unknown").status() == 404
  })
}

test "sales are listed newest first, in pages of 1 to 1,000" with scenarios {
  with_server(() => {
    olga = log_in("olga")
    ids = List.filled_by(3, _ => announce(olga).replace("/sales/", ""))
    first = anonymous().get("/sales?limit=2")
    expect column(first, "id") == [ids[2], ids[1]]
    second = anonymous().get("/sales?limit=2&from={first.text_at("next")}")
    expect column(second, "id") == [ids[0]] and second.json_at("next") == "null"

    expect [0, 1, 1_000, 1_001].map(limit => anonymous().get("/sales?limit={limit}").status())
      == [400, 200, 200, 400]
  })
}

test "a sale needs sensible warehouses" with scenarios {
  with_server(() => {
    olga = log_in("olga")
    hub = `{"id":"hub","delivers_to":["56"],"stock":{"console":1}}`
    for warehouses in [
      "",
      "{hub},{hub}",
      hub.replace(":1", ":-1"),
      hub.replace(`"56"`, ""),
      hub.replace("56", "sw1"),
      hub.replace("console", "a/b"),
    ] {
      expect olga.post("/sales", sale_terms("[{warehouses}]")).status() == 400
    }

    expect anonymous().get("/sales").int_at("items.size") == 0
  })
}

test "a sale shows its postcode length, even after a restart" with scenarios {
  length = each(1, 6, 12)
  with_server(() => {
    announced = log_in("olga").post("/sales", sale_terms(postcode_length: "{length}"))
    expect announced.status() == 201 and announced.int_at("postcode_length") == length

    kill()
    start([])
    expect anonymous().get("/sales/{announced.text_at("id")}").int_at("postcode_length") == length
  })
}

test "a postcode length is a whole number from 1 to 12" with scenarios {
  with_server(() => {
    olga = log_in("olga")
    for length in ["0", "13", "6.5", "-6", `"6"`, "null"] {
      expect olga.post("/sales", sale_terms(postcode_length: length)).status() == 400
    }

    expect anonymous().get("/sales").int_at("items.size") == 0
  })
}

test "added units are offered all at once, and nobody is moved up" with scenarios {
  with_server(() => {
    drawn = drawn_sale(`{"console":0,"tv":1}`, ranking: ["console", "tv"])
    expect drawn.offers() == ["tv open", "none", "none", "none"]
    for _ in 0..2 {
      corrected = drawn.correct_stock(`{"south":{"tv":2,"console":1}}`)
      expect corrected.status() == 200 and corrected.int_at("warehouses.0.stock.tv.units") == 2
      expect drawn.offers() == ["tv open", "console open", "tv open", "none"]
      expect drawn.summary() == "offering, console 1/1/0, tv 2/2/0"
    }
  })
}

test "a correction that's refused changes nothing" with scenarios {
  with_server(() => {
    drawn = drawn_sale(`{"console":2,"tv":5}`, claims: 1)
    for totals in [`{"south":{"console":1,"tv":9}}`, `{"south":{"tv":9,"console":1}}`] {
      expect refusal(drawn.correct_stock(totals)) == "409 promised"
    }

    for totals in [
      `{"south":{"console":1,"phone":1}}`,
      `{"south":{"console":1},"north":{"console":1}}`,
      `{"south":{"tv":9},"north":{}}`,
      `{"south":{"a/b":1}}`,
      `{"south":{"long":1}}`.replace("long", "x".repeat(50_000)),
    ] {
      expect refusal(drawn.correct_stock(totals)) == "400 unknown_item"
    }

    bad_totals = ["-1", "1000001", "1.5", `"3"`, "null"].map(
      total => `{"south":{"phone":1,"console":N}}`.replace("N", total)
    )
    for totals in bad_totals + ["\{}", `{"south":{}}`, `{"north":{}}`, `{"south":3}`, "[]", ""] {
      refused = drawn.correct_stock(totals)
      expect refused.status() == 400 and not refused.contains("unknown_item")
    }

    expect drawn.olga.post("/sales/unknown/stock", `{"south":{"tv":1}}`).status() == 404
    expect drawn.summary() == "offering, console 2/1/1, tv 5/0/0"

    expect drawn.correct_stock(`{"south":{"console":2,"tv":0}}`).status() == 200
    expect drawn.summary() == "offering, console 2/1/1, tv 0/0/0"
    expect drawn.correct_stock(`{"south":{"tv":1000000}}`).status() == 200
    expect drawn.summary() == "offering, console 2/1/1, tv 1000000/0/0"
  })
}

test "only a correction that adds a unit reopens a finished sale" with scenarios {
  with_server(() => {
    drawn = drawn_sale(`{"console":1,"tv":5}`, claims: 1)
    expect drawn.summary() == "finished, console 1/0/1, tv 5/0/0"
    line = drawn.olga.get("{drawn.sale}/draw").body
    expect drawn.correct_stock(`{"south":{"console":1,"tv":4}}`).text_at("phase") == "finished"

    expect drawn.correct_stock(`{"south":{"console":2}}`).text_at("phase") == "offering"
    expect drawn.offers() == ["console purchased", "console open", "none", "none"]
    expect drawn.answer(1, "claim").status() == 200
    expect drawn.summary() == "finished, console 2/0/2, tv 4/0/0"
    expect drawn.olga.get("{drawn.sale}/draw").body == line
  })
}

test "stock that comes before the draw waits for it" with scenarios {
  phase = each("open", "review", "frozen")
  with_server(() => {
    olga = log_in("olga")
    sale = announce(olga, south_with(`{"console":0}`))
    commitment = olga.get(sale).text_at("seed_commitment")
    shoppers = ["ann", "bo", "cy", "di"].map(name => enter(sale, name, Form { name }))
    for now in ["open", "review", "frozen"] {
      if now == "review" { close(sale) }
      if now == "frozen" { freeze(olga, sale) }
      if now != phase { continue }

      corrected = olga.post("{sale}/stock", `{"south":{"console":3}}`)
      expect corrected.status() == 200 and corrected.text_at("phase") == phase
      expect corrected.text_at("seed_commitment") == commitment and not corrected.contains(`"seed"`)
    }

    draw(olga, sale)
    drawn = Drawn(olga, sale, shoppers)
    expect drawn.offers() == ["console open", "console open", "console open", "none"]
  })
}
