// Steps that the scenario tests share.
import json { Json }
import server/scenarios {
  Reply, TestClient, anonymous, as_user, becomes_true, checkpoint, move_clock, wait,
}
import ./delivery { Delivery }
import ./main

fn password_of(name: Str) -> Text { "a long password for {name}" }

pub fn with_server(scene: fn()) {
  settings = ["ORGANIZER_NAME=olga", "ORGANIZER_PASSWORD={password_of("olga")}"]
  scenarios.run(main.main, settings: settings, scene)
}

// `path` is "/join" or "/login". The password is the account's own, unless another is given.
pub fn send_password(path: Str, name: Str, password: Str? = none) -> Reply {
  sent: Text = password else password_of(name)
  anonymous().post(path, "name={name.percent_encode()}&password={sent.percent_encode()}", :form)
}

pub fn sign_up(name: Str) -> TestClient { as_user(name).with_login(send_password("/join", name)) }
pub fn log_in(name: Str) -> TestClient { as_user(name).with_login(send_password("/login", name)) }
pub fn account_id(name: Str) -> Text { send_password("/login", name).text_at("id") }

pub const one_console = `[{"id":"hub","delivers_to":[""],"stock":{"console":1}}]`

// One warehouse, which delivers to "56". `stock` is JSON.
pub fn south_with(stock: Str) -> Text {
  "[\{\"id\":\"south\",\"delivers_to\":[\"56\"],\"stock\":{stock}}]"
}

fn raw(text: Str) -> json.RawJson {
  json.decode<json.RawJson>(text) catch _ { panic("that isn't JSON") }
}

// `warehouses` and `postcode_length` are JSON, so that a test can send what should be refused.
pub fn sale_terms(
  warehouses: Str = one_console,
  closes_in: Duration = 1h,
  offer_seconds: Int = 600,
  postcode_length: Str? = none,
) -> Text {
  terms = json.object()
    .put("title", "Festival")
    .put("closes_at", Moment.from_ms(checkpoint().at) + closes_in)
    .put("offer_seconds", offer_seconds)
    .put("warehouses", raw(warehouses))

  length = postcode_length else return terms.finish()
  terms.put("postcode_length", raw(length)).finish()
}

// Returns the new sale's path.
pub fn announce(
  organizer: TestClient,
  warehouses: Str = one_console,
  closes_in: Duration = 1h,
  offer_seconds: Int = 600,
  postcode_length: Str? = none,
) -> Text {
  terms = sale_terms(warehouses, closes_in, offer_seconds, postcode_length)
  reply = organizer.post("/sales", terms)
  expect reply.status() == 201
  "/sales/{reply.text_at("id")}"
}

// An entry to send. By default the shopper has a house and a card of their own.
pub data Form {
  name: Text,
  street: Text? = none,
  unit: Text = "",
  postcode: Text = "560001",
  card: Text? = none,
  ranking: List<Text> = ["console"],
}

data FormBody is Json { ranking: List<Text>, delivery: Delivery, payment: Text }

pub fn Form.delivery(self) -> Delivery {
  street = @street else "1 {@name} Road"
  Delivery { recipient: @name, street, unit: @unit, town: "Pune", postcode: @postcode }
}

pub fn Form.payment(self) -> Text { "card-of-{@card else @name.replace(" ", "-")}" }

pub fn Form.body(self) -> Text {
  json.encode(FormBody { ranking: @ranking, delivery: @delivery(), payment: @payment() })
}

// Enters the sale from a new account.
pub fn enter(sale: Str, account: Str, form: Form) -> TestClient {
  shopper = sign_up(account)
  expect shopper.put("{sale}/entry", form.body()).status() == 201
  shopper
}

pub fn wait_for_phase(sale: Str, phase: Str) {
  expect becomes_true(5m, () => anonymous().get(sale).text_at("phase") == phase)
}

pub fn close(sale: Str) {
  move_clock(1h)
  wait_for_phase(sale, "review")
}

pub fn entry_id(sale: Str, shopper: TestClient) -> Text {
  shopper.get("{sale}/entry").text_at("id")
}

// Four entries from one building with no units. The last two have the same card.
pub fn enter_hostel(sale: Str) -> List<TestClient> {
  [("ann", "a"), ("bo", "b"), ("cy", "c"), ("di", "c")].map(((name, card)) => {
    enter(sale, name, Form { name, street: "9 Hill Road", card })
  })
}

// The body of a reviewer's decision.
pub fn decision(verdict: Str, together: List<List<Text>> = []) -> Text {
  json.object().put("verdict", verdict).put("together", together).put("reason", "I phoned").finish()
}

pub fn freeze(organizer: TestClient, sale: Str) {
  expect organizer.post("{sale}/freeze", "").status() == 202
  wait_for_phase(sale, "frozen")
}

// How many entries each household has, in the order of their first entries.
pub fn household_sizes(sale: Str) -> List<Int> {
  roster = anonymous().get("{sale}/households")
  List.filled_by(roster.int_at("items.size"), at => roster.int_at("items.{at}.entries"))
}

pub fn draw(organizer: TestClient, sale: Str) {
  expect organizer.post("{sale}/draw", "").status() == 202
  expect becomes_true(5m, () => anonymous().get("{sale}/draw").status() == 200)
}

// One field of each item in a list.
pub fn column(list: Reply, field: Str) -> List<Text> {
  List.filled_by(list.int_at("items.size"), at => list.text_at("items.{at}.{field}"))
}

// Describes a shopper's offer, as in "console from hub, open".
pub fn offer_of(sale: Str, shopper: TestClient) -> Text {
  reply = shopper.get("{sale}/offer")
  if reply.status() == 404 { return "none" }
  "{reply.text_at("item")} from {reply.text_at("warehouse")}, {reply.text_at("status")}"
}

// A sale that has been drawn, with its organizer and some of its shoppers in line.
pub type Drawn {
  pub readonly sale: Text,
  pub readonly olga: TestClient,
  pub readonly line: List<TestClient>,
}

// This fails the scene if the sale hasn't been drawn.
pub fn Drawn.new(olga: TestClient, sale: Str, shoppers: [TestClient]) -> Drawn {
  expect anonymous().get("{sale}/draw").status() == 200
  line = shoppers.sorted_by(each => each.get("{sale}/entry").int_at("household.position"))
  Drawn { sale, olga, line }
}

// Runs a sale that has no doubtful groups up to its first offers.
pub fn run_draw(organizer: TestClient, sale: Str, shoppers: [TestClient]) -> Drawn {
  close(sale)
  freeze(organizer, sale)
  draw(organizer, sale)
  wait(1s)
  Drawn(organizer, sale, shoppers)
}

// Draws a sale from "south" for households that all have the same ranking. The first `claims` of
// them claim their offers.
pub fn drawn_sale(
  stock: Str,
  names: List<Text> = ["ann", "bo", "cy", "di"],
  ranking: List<Text> = ["console"],
  claims: Size = 0,
  postcode_length: Str? = none,
) -> Drawn {
  olga = log_in("olga")
  sale = announce(olga, south_with(stock), postcode_length: postcode_length)
  drawn = run_draw(olga, sale, names.map(name => enter(sale, name, Form { name, ranking })))
  for at in 0..claims { expect drawn.answer(at, "claim").status() == 200 }
  drawn
}

// `action` is "claim" or "decline".
pub fn Drawn.answer(self, at: Size, action: Str) -> Reply {
  @line[at].post("{@sale}/offer/{action}", "")
}

pub fn Drawn.household(self, at: Size) -> Text { entry_id(@sale, @line[at]) }

pub fn Drawn.ship(self, at: Size) -> Reply {
  @olga.post("{@sale}/purchases/{@household(at)}/ship", "")
}

pub fn cancellation(restock: Bool, reason: Str = "Card declined") -> Text {
  json.object().put("reason", reason).put("restock", restock).finish()
}

pub fn Drawn.cancel(self, at: Size, restock: Bool, reason: Str = "Card declined") -> Reply {
  @olga.post("{@sale}/purchases/{@household(at)}/cancel", cancellation(restock, reason))
}

pub fn Drawn.correct_stock(self, totals: Str) -> Reply { @olga.post("{@sale}/stock", totals) }

// Two addresses, as a reply shows them.
pub const church_street = `{"recipient":"Ann Rao","street":"90 Church Street","unit":"Flat 7",`
  + `"town":"Bengaluru","postcode":"560 034"}`

pub const hill_road = `{"recipient":"Ann Rao","street":"31 Hill Road","unit":"",`
  + `"town":"Bengaluru","postcode":"560001"}`

pub fn Drawn.delivery_path(self, at: Size) -> Text { "{@sale}/offers/{@household(at)}/delivery" }

pub fn Drawn.correct_delivery(self, at: Size, delivery: Str) -> Reply {
  @olga.put(@delivery_path(at), delivery)
}

// The address that a household's entry shows, as JSON.
pub fn Drawn.entered(self, at: Size) -> Text { @line[at].get("{@sale}/entry").json_at("delivery") }

// The address that its offer shows.
pub fn Drawn.offered_to(self, at: Size) -> Text {
  @line[at].get("{@sale}/offer").json_at("delivery")
}

// Lets dealing catch up, and describes the sale and each stock of its first warehouse, as in
// "offering, console 2/1/0" for 2 units, 1 held and 0 sold.
pub fn Drawn.summary(self) -> Text {
  wait(1s)
  shown = @olga.get(@sale)
  stock = json.try_decode<Map<Text, Counts>>(shown.json_at("warehouses.0.stock"))
    else panic("that's a warehouse's stock")
  counts = stock.map((item, row) => "{item} {row.units}/{row.held}/{row.sold}")
  "{shown.text_at("phase")}, {counts.join(", ")}"
}

data Counts is Json { units: Int, held: Int, sold: Int }

// Lets dealing catch up, and describes each household's offer, leaving out "from south".
pub fn Drawn.offers(self) -> List<Text> {
  wait(1s)
  @line.map(each => offer_of(@sale, each).replace(" from south,", ""))
}

// A refusal's status and code, as in "409 settled".
pub fn refusal(reply: Reply) -> Text { "{reply.status()} {reply.text_at("error")}" }
