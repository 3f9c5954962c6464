// The routes for the purchases that the shop has to fulfill.
import error
import json { Json }
import server/http { Request, Response }
import server/verbs { Verbs }
import ./access { Organizer }
import ./delivery { Delivery }
import ./offer { Cancellation, Offer, Status, status_name }
import ./paging { Listing, Wanted }
import ./state { EntryKey, State, database }

pub fn add_routes(edit router: http.Router<Text>) {
  router.read("GET /sales/:sale_id/purchases", list)
  router.write("POST /sales/:sale_id/purchases/:household/ship", ship)
  router.write("POST /sales/:sale_id/purchases/:household/cancel", cancel)
}

data Purchase is Json {
  household: Text,
  item: Text,
  warehouse: Text,
  delivery: Delivery,
  payment: Text,
  status: Text,
  reason: Text?,
  restock: Bool?,
}

fn view(organizer: Organizer, state: State, key: EntryKey, offer: Offer) -> Purchase {
  // A purchase goes to its own household's address, and never to another's.
  claim result.household == key.1
  claim result.delivery
    == (access.stored_corrected_delivery(state, key)
      else access.stored_entry(state, key.0, key.1)?.delivery)

  (sale_id, household) = key
  (_, warehouse, item) = offer.stock
  first = access.closed_entry(state, sale_id, household)
  Purchase {
    household,
    item,
    warehouse,
    delivery: access.corrected_delivery(organizer, state, key) else first.delivery,
    payment: first.payment,
    status: status_name(offer.status),
    reason: offer.cancellation()?.reason,
    restock: offer.cancellation()?.restock,
  }
}

type PurchaseStatus = purchased | shipped | canceled

data Filter { status: PurchaseStatus? }
Filter is http.Query { null_is_none = false }

fn list(
  organizer: Organizer,
  request: Request,
  sale_id: Str,
  filter: Filter,
  wanted: Wanted,
) -> Listing<Purchase> {
  database.read(request, state => {
    state.check_has_reached(sale_id, :offering)
    rows = if filter.status is some(status) {
      state.offers.all_with_key(it => it.purchase_status, (sale_id, status.name))
    } else {
      state.offers.all_with_key(it => it.purchases, sale_id)
    }

    paging.listing(rows.page(wanted.from, wanted.limit, (key, offer) => {
      view(organizer, state, key, offer)
    }))
  })
}

fn ship(organizer: Organizer, request: Request, sale_id: Str, household: Str) -> Response {
  settle(organizer, request, (sale_id, household), :shipped)
}

fn cancel(
  organizer: Organizer,
  request: Request,
  sale_id: Str,
  household: Str,
  cancellation: Cancellation,
) -> Response {
  settle(organizer, request, (sale_id, household), :canceled(cancellation))
}

// Settling a purchase the same way again changes nothing, so a client can always retry.
fn settle(organizer: Organizer, request: Request, key: EntryKey, status: Status) -> Response {
  database.write(request, organizer.caller, (state, tx) => {
    access.check_is_for_organizer(tx)
    state.check_has_reached(key.0, :offering)
    match (error.found(state.offers.get(key)).status, status) {
      (:open | :declined | :lapsed, _) => fail error.not_found()
      (:purchased, _) => state.settle(key, status, tx.now)
      (:shipped, :shipped) | (:canceled(_), :canceled(_)) => {}
      else => fail error.conflict("this purchase was settled the other way", code: "settled")
    }

    http.json_of(200, view(organizer, state, key, state.offer(key)))
  })
}
