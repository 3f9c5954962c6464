// These deal generated sales on a plain State, in small batches, and compare with a plain model.
import error
import server/private_rows { Private }
import ./delivery { Delivery }
import ./entry { Entry }
import ./offer { Cancellation, Status }
import ./sale { Sale, Terms }
import ./stock { Code, Stock }

type Item = console | phone | camera
type Region = north | south
type Few = Int where 0 <= it <= 2

data Household { region: Region, first: Item, others: List<Item> }
data Depot { serves_north: Bool, serves_south: Bool, units: [Few; 3] }
data Setup { line: List<Household>, depots: [Depot; 2], batch: Few }

// An answer is for the nth open offer, and a settlement for the nth purchase that has had none.
type Event =
  | buy(Few)
  | decline(Few)
  | ship(Few)
  | cancel(Few, Bool)
  | correct_stock(StockCorrection)
  | pass_half_a_window

data StockCorrection { is_second_depot: Bool, item: Item, units: Few }

fn StockCorrection.depot(self) -> Size {
  if @is_second_depot { 1 } else { 0 }
}

fn Household.ranking(self) -> List<Item> {
  var ranking: List<Item> = [@first]
  for item in @others { ranking.push_unique(item) }
  ranking
}

fn Depot.serves(self, region: Region) -> Bool {
  if region is :north { @serves_north } else { @serves_south }
}

// A household's id is its index in the line, and a warehouse's is its index among the depots.
fn Setup.state(self) -> State {
  var state = State {}
  state.sales.insert("s", Sale(Terms {
    title: "Sale",
    closes_at: Moment.epoch(),
    offer_seconds: 60,
  }))

  state.move_on("s", :offering)
  state.deal_at("s", Moment.epoch())

  var warehouses = List<Warehouse>()
  for at, depot in @depots {
    regions = Region.all.filter(region => depot.serves(region))
    warehouses.push(Warehouse {
      id: "{at}",
      delivers_to: regions.map(each => each.name.upper_ascii()),
    })

    for item in Item.all {
      state.stocks.insert(("s", "{at}", item.name), Stock { units: depot.units[Int(item)] })
    }
  }

  state.warehouses.insert("s", warehouses)
  for at, household in @line {
    postcode = "{household.region.name} 1"
    delivery = Delivery { recipient: "A", street: "B", town: "C", postcode }
    ranking = household.ranking().map(item => Code(item.name))
    state.entries.insert(("s", "{at}"), Private("{at}", Entry {
      ranking,
      delivery,
      payment: "a-card-{at}",
    }))

    state.places.insert(("s", at + 1), "{at}")
  }

  state
}

data Given { depot: Int, item: Item, status: Status, made: Moment }

fn given_in(state: State, line_size: Size) -> List<Given?> {
  List.filled_by(line_size, at => state.offers.get(("s", "{at}")).map(found => Given {
    depot: found.stock.1.to_int() else panic("a warehouse's id is a number"),
    item: Item.from_name(found.stock.2) else panic("it's a known item"),
    status: found.status,
    made: found.expires_at - 60s,
  }))
}

fn is_due(state: State, now: Moment) -> Bool {
  state.sale("s").next_deal is some(due) and due <= now + 1ms
}

// Does what the routes and the clock would. Returns the index of the household whose offer changed.
fn Event.happen(self, edit state: State, edit now: Moment, line_size: Size) -> (Int, Status)? {
  (nth, status) = match self {
    :buy(n) => (n, Status.purchased)
    :decline(n) => (n, Status.declined)
    :ship(n) => (n, Status.shipped)
    :cancel(n, restock) => (n, Status.canceled(Cancellation { reason: "Unpaid", restock }))
    :correct_stock(new) => {
      key: StockKey = ("s", "{new.depot()}", new.item.name)
      state.correct_units(key, new.units, now) catch error.Error { status: 409, .. } {}
      return none
    }
    :pass_half_a_window => {
      now += 30s
      return none
    }
  }

  all = List.filled_by(line_size, at => at)
  if status is :shipped | :canceled(_) {
    at = try all.filter(each => state.offers.get(("s", "{each}"))?.status == :purchased).get(nth)
    state.settle(("s", "{at}"), status, now)
    return (at, status)
  }

  at = try all
    .filter(each => state.offers.get(("s", "{each}"))?.can_be_answered(now) == true)
    .get(nth)
  state.end_offer(("s", "{at}"), status)
  state.deal_at("s", now)
  (at, status)
}

fn taken_in(given: [Given?], depot: Int, item: Item) -> Int {
  given.count(each => {
    each is some(g)
      and g.depot == depot
      and g.item == item
      and g.status is :open | :purchased | :shipped
  })
}

// The model keeps no counts and no place in the line, and starts from the front every time.
fn Setup.settle(self, edit given: List<Given?>, now: Moment) {
  for edit each in given {
    if edit each is some(made) and made.status is :open and now >= made.made + 60s {
      made.status = :lapsed
    }
  }

  for at, household in @line {
    for item in household.ranking() {
      for depot in 0..2 {
        taken = taken_in(given, depot, item)
        can_send =
          @depots[depot].serves(household.region) and taken < @depots[depot].units[Int(item)]
        if can_send and given[at] is none {
          given[at] = Given { depot, item, status: :open, made: now }
        }
      }
    }
  }
}

test "offers match a model that searches the whole line each time" (
  setup: Setup,
  events: List<Event>,
) {
  var state = setup.state(), now = Moment.epoch(), model = List<Given?>()
  var stocked = copy setup
  model.grow_to(setup.line.size, none)
  for at in 0..=events.size {
    while is_due(state, now) { deal(edit state, "s", now, setup.batch + 1) }
    stocked.settle(edit model, now)
    expect given_in(state, model.size) == model
    expect state.is_in("s", :finished) == model.all(each => each?.status != :open)
    for depot in 0..2 {
      for item in Item.all {
        expect state.stocks.get(("s", "{depot}", item.name))?.units
          == stocked.depots[depot].units[Int(item)]
      }
    }

    event = events.get(at) else break
    if event.happen(edit state, edit now, model.size) is some((who, status)) {
      edit given = model[who] else panic("the household had an offer")
      given.status = status
      if status is :canceled(made) and not made.restock {
        stocked.depots[given.depot].units[Int(given.item)] -= 1
      }
    }

    if event is :correct_stock(new) and new.units >= taken_in(model, new.depot(), new.item) {
      stocked.depots[new.depot()].units[Int(new.item)] = new.units
    }
  }
}

// Here answers, cancellations, corrections and expiries land between the batches of one search.
test "nobody is offered what someone ahead of them still waits for" (
  setup: Setup,
  events: List<Event>,
) {
  var state = setup.state(), now = Moment.epoch()
  for event in events {
    if is_due(state, now) { deal(edit state, "s", now, setup.batch + 1) }
    _ = event.happen(edit state, edit now, setup.line.size)

    given = given_in(state, setup.line.size)
    for behind, each in given {
      made = each else continue
      for ahead, household in setup.line[..behind] {
        is_eligible =
          household.ranking().has(made.item) and setup.depots[made.depot].serves(household.region)
        expect given[ahead] is not none or not is_eligible
      }
    }
  }
}
