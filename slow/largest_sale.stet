// Runs a sale with the most entries and warehouses that are allowed through the built server.
//
// Signing up that many shoppers would take hours, so this writes their entries straight into the
// store. Half are one hostel, a quarter are one person's accounts, an eighth are another's with a
// new card and a new first number in her street each time, and the rest live alone.
// Run it in an empty folder, with the built server's path in PROGRAM, a free port in PORT and that
// port's address in URL. It takes about a minute.
import error
import exec
import json { Json }
import settings
import tasks
import web
import server/members
import server/private_rows { Private }
import server/rules
import server/saved_state
import ../src/closing
import ../src/delivery { Delivery }
import ../src/entries { max_entries }
import ../src/entry { Entry }
import ../src/sale { Sale, Terms }
import ../src/state { State, database }
import ../src/stock { Area, Code, Stock, Warehouse }

const password = "a long password"

fn add_sale(edit state: State) {
  state.sales.insert("big", Sale(Terms {
    title: "Big",
    closes_at: Clock.now() + 24h,
    offer_seconds: 5,
    postcode_length: 6,
  }))

  // Every shopper's area is the last that's tried.
  areas = List.filled_by(500, n => Area("{911 - n}"))
  warehouses = List.filled_by(20, n => Warehouse { id: "w{n}", delivers_to: areas })
  for warehouse in warehouses {
    for item in 0..50 {
      state.stocks.insert(("big", warehouse.id, "item{item}"), Stock { units: 100 })
    }
  }

  state.warehouses.insert("big", warehouses)
}

fn entry_for(n: Int) -> Entry {
  padding = "Long Name ".repeat(17)
  (person, house) = if n % 8 == 3 { (3, n) } else if n % 2 == 0 { (n, 0) } else { (n, n) }
  Entry {
    ranking: List.filled_by(20, rank => Code("item{(n + rank) % 49}")),
    delivery: Delivery {
      recipient: "{padding} {person}",
      street: "{house} {padding} Road 1",
      town: padding,
      postcode: "412001",
    },
    payment: "{if n % 4 == 1 { 1 } else { n }}".pad_start(128, 'x'),
  }
}

pub fn fill_store(count: Size, make_sale: fn(edit State), make_entry: fn(Int) -> Entry) {
  opened = database.open_in("data")
  operator = opened.operator()
  with saved_state.Store = take opened {
    database.change(rules.no_caller(), (state, tx) => {
      tx.skip_proof()  // This is only a fixture. The rules still check it.
      make_sale(edit state)
    })

    _ = tasks.map_index(count, max_tasks: 500, n => {
      database.change(rules.no_caller(), (state, tx) => {
        tx.skip_proof()
        shopper = members.add_account(edit tx, "shopper{n}", members.no_password(), database)
        tx.act_for(operator, shopper.id)
        state.entries.insert(("big", tx.new_id()), Private(tx.user_id, make_entry(n)))
      })
    })

    database.close()
  }
}

// The entry period has to outlast the filling on any machine, so it's ended early.
pub fn close_sale() {
  with saved_state.Store = database.open_in("data") {
    database.change(rules.no_caller(), (state, tx) => closing.close(edit state, edit tx, "big"))
    database.close()
  }
}

pub fn start() -> exec.Child {
  program = settings.program("PROGRAM") else panic("PROGRAM isn't set")
  organizer: List<exec.EnvVar> = [
    exec.EnvVar { name: "ORGANIZER_NAME", value: "olga" },
    exec.EnvVar { name: "ORGANIZER_PASSWORD", value: password },
  ]

  options = exec.Start {
    output: :pipe,
    error: :inherit,
    settings: organizer,
    overrides: exec.any_environment(),
  }

  :started(server) = exec.start(program, options) else panic("the server didn't start")
  if Exec.stream(server, :output)?.next() is none { panic("the server didn't start") }
  server
}

data Session is Json { token: Text }
data Shown is Json { phase: Text }
data Item is Json { id: Text, entries: Int = 1 }
data Page is Json { items: List<Item>, next: Text? }
data NewEntry is Json { ranking: List<Code>, delivery: Delivery, payment: Text }

pub fn stop(take server: exec.Child) {
  if exec.stop(server, :term, 30s) is not :exited(0) { panic("the server didn't stop cleanly") }
}

pub fn log_in() -> web.Client {
  url = settings.url("URL") else panic("URL isn't set")
  var api = web.Client { site: web.site(url) }
  login = json.object().put("name", "olga").put("password", password).finish()
  api.auth = web.bearer_from_secret(api.post_json<Session>("/login", login).token, url)
  api
}

fn all_items(get_page: fn(Str) -> Page fails error.Error) -> List<Item> {
  var items = List<Item>(), cursor: Text? = ""
  while cursor is some(from) {
    page = get_page(from)
    items.extend(page.items)
    cursor = page.next
  }

  items
}

pub fn wait_for_phase(api: web.Client, phase: Literal) {
  began = Clock.monotonic()
  while api.get_json<Shown>("/sales/big").phase != phase {
    if Clock.monotonic() - began > 5m { panic("the sale is stuck") }
    _ = tasks.sleep(200ms)
  }

  Console.print("{phase} after {Clock.monotonic() - began}")
}

data NewWarehouse is Json { id: Text, delivers_to: List<Text>, stock: Map<Text, Int> }

fn announce_largest_sale(api: web.Client) {
  warehouses = List.filled_by(20, n => NewWarehouse {
    id: n.zero_pad(40),
    delivers_to: List.filled_by(500, area => area.zero_pad(12)),
    stock: Map.of_pairs(List.filled_by(50, item => (item.zero_pad(40), 1_000_000))),
  })

  terms =
    json.object().put("title", "Wide").put("closes_at", Clock.now() + 24h).put("offer_seconds", 1)
  _ = api.post("/sales", :json(terms.put("warehouses", warehouses).finish()))
}

pub fn body_of(entry: Entry) -> Text {
  Entry { ranking, delivery, payment } = entry
  json.encode(NewEntry { ranking, delivery, payment })
}

fn check_sale_is_full(api: web.Client) {
  body = body_of(entry_for(0))
  sent = api.send("/sales/big/entry", web.Request { method: "PUT", body: :json(body) })
  if sent.status() != some(409) { panic("a full sale didn't refuse an entry") }
}

// About as many ids as fit in one decision.
const merged = 29_000

fn review_groups(api: web.Client) {
  doubtful = api.get_json<Page>("/sales/big/reviews").items.sorted_by(group => group.entries)
  [reworded, hostel] = doubtful else panic("two groups are doubtful")
  if reworded.entries != max_entries / 8 { panic("a reworded street left its group") }
  decide(api, reworded.id, "one_household", [])

  guests = all_items(
    from => api.get_json<Page>("/sales/big/reviews/{hostel.id}/entries?limit=1000&from={from}")
  )
  if guests.size != max_entries / 2 { panic("the hostel has the wrong entries") }

  decide(api, hostel.id, "separate", [guests[..merged].map(guest => guest.id)])
}

fn decide(api: web.Client, group_id: Str, verdict: Str, together: List<List<Text>>) {
  decision = json.object().put("verdict", verdict).put("together", together).put("reason", "x")
  _ = api.request("/sales/big/reviews/{group_id}", web.Request {
    method: "PUT",
    body: :json(decision.finish()),
  })
}

fn main() {
  fill_store(max_entries, add_sale, entry_for)
  while_open = start()
  api = log_in()
  announce_largest_sale(api)
  check_sale_is_full(api)
  stop(while_open)

  close_sale()
  server = start()
  wait_for_phase(api, "review")
  review_groups(api)

  _ = api.post("/sales/big/freeze", :empty)
  wait_for_phase(api, "frozen")
  roster = all_items(from => api.get_json<Page>("/sales/big/households?limit=1000&from={from}"))
  if roster.size != max_entries / 8 * 5 + 2 - (merged - 1)
      or roster.sum(each => each.entries) != max_entries {
    panic("the roster has the wrong households")
  }

  // Nobody claims, so each offer lapses and is passed on.
  _ = api.post("/sales/big/draw", :empty)
  wait_for_phase(api, "finished")
  stop(server)
}
