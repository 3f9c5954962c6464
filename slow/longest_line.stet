// Times how long added and freed units take to go down the longest line, on the built server.
//
// Every entry is a household of its own, with its own postcode and a full ranking. Of the twenty
// warehouses, each with the most areas and items, only the last delivers to them. So while that one
// is empty, dealing has to go through the whole line. Run it as largest_sale.stet says.
import error
import json { Json }
import tasks
import web
import ../src/delivery { Delivery }
import ../src/entries { max_entries }
import ../src/entry { Entry }
import ../src/sale { Sale, Terms }
import ../src/state { State }
import ../src/stock { Area, Code, Stock, Warehouse }
import ./largest_sale { body_of, close_sale, fill_store, log_in, start, stop, wait_for_phase }

fn code(n: Int) -> Code { Code(n.zero_pad(40)) }

fn add_sale(edit state: State) {
  terms = Terms { title: "Long", closes_at: Clock.now() + 24h, offer_seconds: 3_600 }
  state.sales.insert("big", Sale(terms))
  state.warehouses.insert("big", List.filled_by(20, n => Warehouse {
    id: code(n),
    delivers_to: List.filled_by(500, area => Area("{(20 - n) * 1_000 - area}".pad_start(6, '0'))),
  }))

  for warehouse in 0..20 {
    for item in 0..50 {
      state.stocks.insert(("big", code(warehouse), code(item)), Stock { units: 0 })
    }
  }
}

// Nobody ranks the last item.
fn entry_for(n: Int) -> Entry {
  Entry {
    ranking: List.filled_by(20, rank => code((n + rank) % 49)),
    delivery: Delivery {
      recipient: "Shopper {n}",
      street: "{n} Hill Road",
      town: "Pune",
      postcode: "000501{n.zero_pad(6)}",
    },
    payment: "card-of-{n}",
  }
}

// Gives these warehouses the same total of each of their first `items` items.
fn correct_stock(api: web.Client, warehouses: [Int], items: Size, units: Int) {
  stock = Map.of_pairs(List.filled_by(items, item => (code(item), units)))
  _ = api.post("/sales/big/stock", :json(json.encode(Map.of(warehouses, n => (code(n), stock)))))
}

fn timed(what: Literal, work: fn() fails error.Error) {
  began = Clock.monotonic()
  work()
  took = Clock.monotonic() - began
  Console.print("{what}: {took}")
  if took > 20s { panic("that should take only seconds") }
}

data Own is Json { id: Text }
data Listed is Json { household: Text }
data Page is Json { items: List<Listed>, next: Text? }

// Reads the list as it grows. New offers expire last, so only the last page has to be read again.
fn wait_for_offers(api: web.Client, count: Int) {
  began = Clock.monotonic()
  var from = "", earlier = 0
  loop {
    if Clock.monotonic() - began > 5m { panic("the sale is stuck") }
    page = api.get_json<Page>("/sales/big/offers?limit=1000&from={from}")
    if earlier + page.items.size == count { return }
    if page.next is some(next) {
      from = next
      earlier += page.items.size
    } else {
      _ = tasks.sleep(50ms)
    }
  }
}

// Gives the first page of open offers the longest address.
fn correct_addresses(api: web.Client) {
  line = "Long Name ".repeat(20)
  body = json.encode(Delivery {
    recipient: line,
    street: line,
    unit: line[..60],
    town: line,
    postcode: "000501999999",
  })

  for offer in api.get_json<Page>("/sales/big/offers?limit=1000").items {
    _ = api.request("/sales/big/offers/{offer.household}/delivery", web.Request {
      method: "PUT",
      body: :json(body),
    })
  }
}

fn main() {
  fill_store(max_entries - 1, add_sale, entry_for)
  while_open = start()
  api = log_in()

  // The organizer enters too, for the last item, so that there's a purchase to cancel.
  body = body_of(Entry { ..entry_for(max_entries), ranking: [code(49)] })
  _ = api.request("/sales/big/entry", web.Request { method: "PUT", body: :json(body) })
  household = api.get_json<Own>("/sales/big/entry").id
  stop(while_open)

  close_sale()
  server = start()
  wait_for_phase(api, "review")
  _ = api.post("/sales/big/freeze", :empty)
  wait_for_phase(api, "frozen")
  _ = api.post("/sales/big/draw", :empty)
  wait_for_phase(api, "finished")

  timed("950 stocks that reach nobody", () => {
    correct_stock(api, List.filled_by(19, n => n), items: 50, units: 1_000_000)
    wait_for_phase(api, "finished")
  })

  // Between them, these two go down the whole line.
  timed("a unit that's added, bought and restocked", () => {
    totals = json.object().object(code(19), json.object().put(code(49), 1))
    _ = api.post("/sales/big/stock", :json(totals.finish()))
    wait_for_offers(api, 1)
    _ = api.post("/sales/big/offer/claim", :empty)
    cancellation = `{"reason":"Card declined","restock":true}`
    _ = api.post("/sales/big/purchases/{household}/cancel", :json(cancellation))
    wait_for_phase(api, "finished")
  })

  timed("an offer for everyone else, and the list of them", () => {
    correct_stock(api, [19], items: 49, units: 1_000_000)
    wait_for_offers(api, max_entries - 1)
  })

  timed("1,000 corrected addresses", () => correct_addresses(api))
  stop(server)
}
