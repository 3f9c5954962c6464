// The routes that announce a sale.
import error
import json { Json }
import server/http { Created, Reply, Request, Response }
import server/verbs { Verbs }
import ./access { Organizer }
import ./sale { OfferSeconds, Sale, Title }
import ./state { database }

pub fn add_routes(edit router: http.Router<Text>) { router.write("POST /sales", create) }

data NewSale is Json { title: Title, closes_at: Moment, offer_seconds: OfferSeconds }
data SaleView is Json { id: Text, title: Text, closes_at: Moment, offer_seconds: Int }

fn create(organizer: Organizer, request: Request, new: NewSale) -> Response {
  database.write(request, organizer.caller, (state, tx) => {
    error.check(tx.now < new.closes_at, "closes_at has to be in the future", code: "already_closed")
    id = tx.new_id()
    NewSale { title, closes_at, offer_seconds } = new
    state.sales.insert(id, Sale { title, closes_at, offer_seconds })
    Created(SaleView { id, title, closes_at, offer_seconds }).respond()
  })
}
