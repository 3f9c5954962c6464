// What a change that deals offers has to keep, so that the rules can be proved of it. dealing.stet
// claims each of these, and they never run.
part of state

pub spec fn keeps_terms(before: State, after: State) -> Bool {
  identical(after.warehouses, before.warehouses)
    and every id: Text {
      after.sales.row(id)?.terms == before.sales.row(id)?.terms
        and after.sales.row(id)?.secret() == before.sales.row(id)?.secret()
    }
    and every key: StockKey {
      after.stocks.row(key)?.units == before.stocks.row(key)?.units
    }
}

pub spec fn keeps_counts(before: State, after: State) -> Bool {
  after.stocks.has_same_origin(before.stocks)
    and after.offers.has_same_origin(before.offers)
    and every key: StockKey {
      held = (after.stocks.row(key)?.held else 0) - (before.stocks.row(key)?.held else 0)
      sold = (after.stocks.row(key)?.sold else 0) - (before.stocks.row(key)?.sold else 0)
      after.offers.sum_change(before.offers, offer => held_by(offer, key)) == held
        and after.offers.sum_change(before.offers, offer => sold_by(offer, key)) == sold
    }
}

spec fn held_by(offer: Offer, key: StockKey) -> Int {
  if offer.stock == key and offer.status is :open { 1 } else { 0 }
}

spec fn sold_by(offer: Offer, key: StockKey) -> Int {
  if offer.stock == key and offer.status is :purchased | :shipped { 1 } else { 0 }
}

// Only offers that were open, or are new, have changed, and each is now open or has lapsed.
pub spec fn keeps_purchases(before: State, after: State) -> Bool {
  every key: EntryKey {
    (was, now) = (before.offers.row(key), after.offers.row(key))
    identical(was, now)
      or (was?.status is none | some(:open) and now?.status is some(:open | :lapsed))
  }
}

// The household's first entry ranks the stock's item, and its warehouse delivers to that entry.
pub spec fn State.is_eligible(self, household_id: Str, key: StockKey) -> Bool {
  (sale_id, warehouse_id, item) = key
  first = access.stored_entry(self, sale_id, household_id) else return false
  warehouses = @warehouses.row(sale_id) else return false
  (any ranked in first.ranking { ranked == item }) and any each in warehouses {
    each.id == warehouse_id and each.reaches(first.delivery.postcode_key())
  }
}

pub spec fn adds_only_wanted_offers(before: State, after: State) -> Bool {
  every key: EntryKey {
    if after.offers.row(key) is some(offer) and before.offers.row(key)?.stock != offer.stock {
      offer.stock.0 == key.0 and before.is_eligible(key.1, offer.stock)
    }
  }
}
