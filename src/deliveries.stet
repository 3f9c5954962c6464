// The route by which the shop corrects where a winner's purchase goes. The new address is saved
// apart from the entry, so it changes no group, position or offer.
import error
import json { Json }
import server/http { Request, Response }
import server/verbs { Verbs }
import ./access { Organizer }
import ./delivery { Delivery }
import ./offer { Offer }
import ./state { State, database }

pub fn add_routes(edit router: http.Router<Text>) {
  // allow(mass-assignment): the organizer gives every field of the address
  router.write("PUT /sales/:sale_id/offers/:household/delivery", correct_delivery)
}

data CorrectedDelivery is Json { household: Text, delivery: Delivery }

fn correct_delivery(
  organizer: Organizer,
  request: Request,
  sale_id: Str,
  household: Str,
  delivery: Delivery,
) -> Response {
  claim before State.correct_delivery(_, key, saved) {
    key.0 == sale_id and key.1 == household and saved == delivery
  }

  database.write(request, organizer.caller, (state, tx) => {
    access.check_is_for_organizer(tx)
    state.check_has_reached(sale_id, :offering)
    offer = error.found(state.offers.get((sale_id, household)))
    check_delivery_can_change(offer, tx.now)
    delivery.check_fits(state.sale(sale_id).terms)
    check_is_in_reach(state, offer, delivery)
    state.correct_delivery((sale_id, household), delivery)
    http.json_of(200, CorrectedDelivery { household, delivery })
  })
}

fn check_delivery_can_change(offer: Offer, now: Moment) {
  if offer.status is :shipped | :canceled(_) {
    fail error.conflict("this purchase is already shipped or canceled", code: "settled")
  }

  if offer.status is not :purchased and not offer.can_be_answered(now) {
    fail error.conflict("this offer is no longer open", code: "offer_ended")
  }
}

// The offer keeps its warehouse, so it doesn't help that another one delivers there.
fn check_is_in_reach(state: State, offer: Offer, delivery: Delivery) {
  (sale_id, warehouse_id, _) = offer.stock
  postcode = delivery.postcode_key()
  if not state.warehouses_of(sale_id)
      .any(each => each.id == warehouse_id and each.reaches(postcode)) {
    fail error.new(422, "this offer's warehouse doesn't deliver there", code: "undeliverable")
  }
}
