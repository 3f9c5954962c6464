import server/scenarios { anonymous, kill, start }
import ./scenes { announce, log_in, sale_terms, sign_up, terms_with_postcode_length, with_server }

test "only an organizer can announce a sale" with scenarios {
  with_server(() => {
    expect anonymous().post("/sales", sale_terms()).status() == 401
    expect sign_up("ann").post("/sales", sale_terms()).status() == 403
    expect log_in("olga").post("/sales", sale_terms()).status() == 201
  })
}

test "a sale can't close in the past" with scenarios {
  with_server(() => {
    expect log_in("olga").post("/sales", sale_terms(closes_in: -1s)).status() == 400
  })
}

test "anyone can see a sale and its stock" with scenarios {
  with_server(() => {
    sale = announce(log_in("olga"))
    expect anonymous().get(sale).json_at("warehouses.0.stock.console")
      == `{"units":1,"held":0,"sold":0}`
    expect "/sales/{anonymous().get("/sales").text_at("items.0.id")}" == sale
    expect anonymous().get("/sales/unknown").status() == 404
  })
}

test "a sale needs sensible warehouses" with scenarios {
  with_server(() => {
    olga = log_in("olga")
    hub = `{"id":"hub","delivers_to":["56"],"stock":{"console":1}}`
    for warehouses in [
      "",
      "{hub},{hub}",
      hub.replace(":1", ":-1"),
      hub.replace(`"56"`, ""),
      hub.replace("56", "sw1"),
      hub.replace("console", "a/b"),
    ] {
      expect olga.post("/sales", sale_terms("[{warehouses}]")).status() == 400
    }

    expect anonymous().get("/sales").int_at("items.size") == 0
  })
}

test "a sale shows its postcode length, even after a restart" with scenarios {
  length = each(1, 6, 12)
  with_server(() => {
    announced = log_in("olga").post("/sales", terms_with_postcode_length("{length}"))
    expect announced.status() == 201 and announced.int_at("postcode_length") == length

    kill()
    start([])
    expect anonymous().get("/sales/{announced.text_at("id")}").int_at("postcode_length") == length
  })
}

test "a postcode length is a whole number from 1 to 12" with scenarios {
  with_server(() => {
    olga = log_in("olga")
    for length in ["0", "13", "6.5", "-6", `"6"`, "null"] {
      expect olga.post("/sales", terms_with_postcode_length(length)).status() == 400
    }

    expect anonymous().get("/sales").int_at("items.size") == 0
  })
}
