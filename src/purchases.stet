// The routes for the purchases that the shop has to fulfill.
import error
import json { Json }
import server/http { Request, Response }
import server/verbs { Verbs }
import ./access { Organizer }
import ./entry { Delivery }
import ./offer { Offer, Status }
import ./paging { Listing, Wanted }
import ./state { EntryKey, State, database }

pub fn add_routes(edit router: http.Router<Text>) {
  router.read("GET /sales/:sale_id/purchases", list)
  router.write("POST /sales/:sale_id/purchases/:household/ship", ship)
}

data Purchase is Json {
  household: Text,
  item: Text,
  warehouse: Text,
  delivery: Delivery,
  payment: Text,
  status: Status,
}

fn view(state: State, key: EntryKey, offer: Offer) -> Purchase {
  (sale_id, household) = key
  (_, warehouse, item) = offer.stock
  first = access.closed_entry(state, sale_id, household)
  Purchase {
    household,
    item,
    warehouse,
    delivery: first.delivery,
    payment: first.payment,
    status: offer.status,
  }
}

fn list(_: Organizer, request: Request, sale_id: Str, wanted: Wanted) -> Listing<Purchase> {
  database.read(request, state => {
    state.check_has_reached(sale_id, :offering)
    rows = state.offers.all_with_key(it => it.purchases, sale_id)
    paging.listing(rows.page(wanted.from, wanted.limit, (key, offer) => view(state, key, offer)))
  })
}

// Shipping again changes nothing, so a client can always retry.
fn ship(organizer: Organizer, request: Request, sale_id: Str, household: Str) -> Response {
  database.write(request, organizer.caller, (state, tx) => {
    access.check_is_for_organizer(tx)
    state.check_has_reached(sale_id, :offering)
    key: EntryKey = (sale_id, household)
    offer = error.found(state.offers.get(key))
    match offer.status {
      :open | :declined | :lapsed => fail error.not_found()
      :purchased => state.ship(key)
      :shipped => {}
    }

    http.json_of(200, view(state, key, state.offer(key)))
  })
}
