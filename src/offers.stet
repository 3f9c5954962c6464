// The routes for a household's offer, and for the open offers that the shop has to tell people of.
import error
import json { Json }
import server/http { Request, Response, SignedIn }
import server/verbs { Verbs }
import ./access { Organizer }
import ./delivery { Delivery }
import ./offer { Offer, Status, status_name }
import ./paging { Listing, Wanted }
import ./state { database }

pub fn add_routes(edit router: http.Router<Text>) {
  router.read("GET /sales/:sale_id/offer", show)
  router.write("POST /sales/:sale_id/offer/claim", claim_offer)
  router.write("POST /sales/:sale_id/offer/decline", decline)
  router.read("GET /sales/:sale_id/offers", list_open)
}

data OfferView is Json {
  item: Text,
  warehouse: Text,
  delivery: Delivery,
  expires_at: Moment,
  status: Text,
  reason: Text?,
}

fn view(offer: Offer, take delivery: Delivery) -> OfferView {
  (_, warehouse, item) = offer.stock
  OfferView {
    item,
    warehouse,
    delivery,
    expires_at: offer.expires_at,
    status: status_name(offer.status),
    reason: offer.cancellation()?.reason,
  }
}

// An offer is saved under its household's first entry, so only that entry's shopper finds it.
fn show(caller: SignedIn<Text>, request: Request, sale_id: Str) -> OfferView {
  database.read(request, state => {
    shopper = access.shopper_for(caller)
    own = error.found(shopper.entry_in(state, sale_id))
    view(error.found(state.offers.get((sale_id, own.id))), shopper.delivery_in(state, sale_id, own))
  })
}

fn claim_offer(caller: SignedIn<Text>, request: Request, sale_id: Str) -> Response {
  answer(caller, request, sale_id, :purchased)
}

fn decline(caller: SignedIn<Text>, request: Request, sale_id: Str) -> Response {
  answer(caller, request, sale_id, :declined)
}

// Giving the same answer again changes nothing, so a client can always retry.
fn answer(caller: SignedIn<Text>, request: Request, sale_id: Str, status: Status) -> Response {
  database.write(request, caller, (state, tx) => {
    shopper = access.writer_for(tx)
    own = error.found(shopper.entry_in(state, sale_id))
    offer = error.found(state.offers.get((sale_id, own.id)))
    delivery = shopper.delivery_in(state, sale_id, own)
    is_repeat = if status is :purchased { offer.is_sold() } else { offer.status == status }
    if is_repeat { return http.json_of(200, view(offer, delivery)) }
    if not offer.can_be_answered(tx.now) {
      fail error.conflict("this offer is no longer open", code: "offer_ended")
    }

    state.end_offer((sale_id, own.id), status)
    state.deal_at(sale_id, tx.now)
    http.json_of(200, view(Offer { ..offer, status }, delivery))
  })
}

// `account` is the sign-in name of the shopper who can answer it.
data OpenOffer is Json {
  household: Text,
  position: Int,
  item: Text,
  warehouse: Text,
  expires_at: Moment,
  account: Text,
}

// The offer that expires soonest comes first.
fn list_open(_: Organizer, request: Request, sale_id: Str, wanted: Wanted) -> Listing<OpenOffer> {
  accounts = database.members()
  database.read(request, state => {
    state.check_has_reached(sale_id, :offering)
    rows = state.offers.all_by(it => it.expiry).under(sale_id)
    paging.listing(rows.page(wanted.from, wanted.limit, ((_, household), offer) => {
      (_, warehouse, item) = offer.stock
      position = state.position_of(sale_id, household) else panic("offers go down the line")
      first = state.entries.get((sale_id, household)) else panic("a closed sale keeps its entries")
      shopper = accounts.get(first.owner) else panic("an account is never removed")
      OpenOffer {
        household,
        position,
        item,
        warehouse,
        expires_at: offer.expires_at,
        account: shopper.name,
      }
    }))
  })
}
