// The routes for a household's offer.
import error
import json { Json }
import server/http { Request, SignedIn }
import server/verbs { Verbs }
import ./access
import ./offer { Offer, Status }
import ./state { database }

pub fn add_routes(edit router: http.Router<Text>) { router.read("GET /sales/:sale_id/offer", show) }

data OfferView is Json { item: Text, warehouse: Text, expires_at: Moment, status: Status }

fn view(offer: Offer) -> OfferView {
  (_, warehouse, item) = offer.stock
  OfferView { item, warehouse, expires_at: offer.expires_at, status: offer.status }
}

// An offer is saved under its household's first entry, so only that entry's shopper finds it.
fn show(caller: SignedIn<Text>, request: Request, sale_id: Str) -> OfferView {
  database.read(request, state => {
    own = error.found(access.shopper_for(caller).entry_in(state, sale_id))
    view(error.found(state.offers.get((sale_id, own.id))))
  })
}
