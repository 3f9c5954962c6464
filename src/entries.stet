// The routes for a shopper's own entry.
import error
import json { Json }
import server/http { Request, Response, SignedIn }
import server/private_rows { Private }
import server/verbs { Verbs }
import ./access
import ./delivery { Delivery }
import ./entry { Entry, Payment, Ranking }
import ./state { State, database }

pub fn add_routes(edit router: http.Router<Text>) {
  // allow(mass-assignment): the shopper gives every field of their address
  router.write("PUT /sales/:sale_id/entry", enter)
  router.read("GET /sales/:sale_id/entry", show)
  router.write("DELETE /sales/:sale_id/entry", withdraw)
}

// A sale is grouped in memory, all at once.
pub const max_entries = 250_000

data NewEntry is Json { ranking: Ranking, delivery: Delivery, payment: Payment }

// An entry that's replaced keeps its id.
fn enter(caller: SignedIn<Text>, request: Request, sale_id: Str, new: NewEntry) -> Response {
  entry = Entry { ranking: new.ranking, delivery: new.delivery, payment: new.payment }
  database.write(request, caller, (state, tx) => {
    check_is_open(state, sale_id, tx.now)
    entry.delivery.check_fits(state.sale(sale_id).terms)
    check_can_be_sent(state, sale_id, entry)
    earlier = access.writer_for(tx).entry_in(state, sale_id)
    if earlier is none and state.entries.count_under(sale_id) >= max_entries {
      fail error.conflict("this sale can't take any more entries", code: "sale_full")
    }

    id = earlier?.id else tx.new_id()
    if earlier is none and state.entries.has((sale_id, id)) { panic("a new id is in use") }
    state.entries.put((sale_id, id), Private(tx.user_id, entry))
    http.json_of(if earlier is none { 201 } else { 200 }, view(state, sale_id, id, entry))
  })
}

fn withdraw(caller: SignedIn<Text>, request: Request, sale_id: Str) -> Response {
  database.write(request, caller, (state, tx) => {
    own = error.found(access.writer_for(tx).entry_in(state, sale_id))
    check_is_open(state, sale_id, tx.now)
    state.entries.remove((sale_id, own.id))
    http.empty(204)
  })
}

fn check_is_open(state: State, sale_id: Str, now: Moment) {
  if not error.found(state.sales.get(sale_id)).takes_entries(now) {
    fail error.conflict("the entry period is over", code: "closed")
  }
}

// The shopper is told now if the entry could never win, while there's time to change it.
fn check_can_be_sent(state: State, sale_id: Str, entry: Entry) {
  postcode = entry.delivery.postcode_key()
  warehouses = state.warehouses_of(sale_id)
  for item in entry.ranking {
    is_sold = warehouses.any(each => state.stocks.has((sale_id, each.id, item)))
    error.check(is_sold, "the ranking has an item that isn't in this sale", code: "unknown_item")
  }

  can_be_sent = warehouses.any(each => {
    each.reaches(postcode) and entry.ranking.any(item => state.stocks.has((sale_id, each.id, item)))
  })

  if not can_be_sent {
    fail error.new(422, "none of these items can be sent to that postcode", code: "undeliverable")
  }
}

fn show(caller: SignedIn<Text>, request: Request, sale_id: Str) -> EntryView {
  database.read(request, state => {
    own = error.found(access.shopper_for(caller).entry_in(state, sale_id))
    view(state, sale_id, own.id, own.entry)
  })
}

// Only a household's first entry counts. Its ranking and its address stand for the household.
data HouseholdView { id: Text, this_entry_counts: Bool, position: Int? }

data EntryView is Json {
  id: Text,
  ranking: Ranking,
  delivery: Delivery,
  payment: Text,
  household: HouseholdView?,
}

fn view(state: State, sale_id: Str, id: Str, entry: Entry) -> EntryView {
  household = state.memberships.get((sale_id, id)).map(first => HouseholdView {
    id: first,
    this_entry_counts: first == id,
    position: state.position_of(sale_id, first),
  })

  EntryView {
    id,
    ranking: entry.ranking,
    delivery: entry.delivery,
    payment: entry.payment,
    household,
  }
}
