import server/scenarios { move_clock, wait }
import ./scenes { column, drawn_sale, refusal, with_server }

test "a shipped purchase stays sold, however often it's shipped or claimed" with scenarios {
  with_server(() => {
    drawn = drawn_sale(`{"console":2}`)
    for at in 0..2 { expect drawn.answer(at, "claim").status() == 200 }
    shipped = drawn.ship(1)
    expect shipped.status() == 200 and shipped.text_at("status") == "shipped"
    expect shipped.text_at("household") == drawn.household(1)
    expect drawn.ship(1).body == shipped.body

    move_clock(1h)
    claimed = drawn.answer(1, "claim")
    expect claimed.status() == 200 and claimed.text_at("status") == "shipped"
    expect refusal(drawn.answer(1, "decline")) == "409 offer_ended"

    expect drawn.summary() == "finished, console 2/0/2"
    expect drawn.offers() == ["console purchased", "console shipped", "none", "none"]
    listed = drawn.olga.get("{drawn.sale}/purchases")
    expect column(listed, "status").sorted() == ["purchased", "shipped"]
  })
}

test "a household that never claimed has no purchase to settle" with scenarios {
  with_server(() => {
    drawn = drawn_sale(`{"console":1}`)
    expect drawn.answer(0, "decline").status() == 200
    wait(10m)
    offers: List<Text> = ["console declined", "console lapsed", "console open", "none"]
    expect drawn.offers() == offers

    for at in 0..4 { expect drawn.ship(at).status() == 404 }
    expect drawn.olga.post("{drawn.sale}/purchases/unknown/ship", "").status() == 404
    expect drawn.offers() == offers
  })
}
