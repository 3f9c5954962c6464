// Goes down the line, and offers the free stock to the households that it can be sent to. A unit
// whose offer is declined or lapses is free again, and so is one that's restocked or added.
import server/http
import server/jobs
import server/saved_state { Tx }
import ./access
import ./offer { Shelf, Want }
import ./state {
  State, adds_only_wanted_offers, database, keeps_counts, keeps_purchases, keeps_terms,
}
import ./stock { Coverage, Stock, StockKey, Warehouse }

pub fn add_routes(edit router: http.Router<Text>) {
  router.background(() => jobs.when_due(database, s => s.sales.times(it => it.next_deal), step))
}

fn step(edit state: State, edit tx: Tx, sale_id: Str) {
  deal(edit state, sale_id, tx.now, batch_size: 500)
}

// Does a batch of the sale's work, and says when to go on.
fn deal(edit state: State, sale_id: Str, now: Moment, batch_size: Size) {
  claim keeps_terms(old state, state), keeps_counts(old state, state)
  claim adds_only_wanted_offers(old state, state), keeps_purchases(old state, state)
  claim if (old state).is_fair() { state.is_fair() }

  if not state.is_in(sale_id, :offering) { panic("a sale is only dealt while it's offering") }
  expired = state.offers
    .all_by(it => it.expiry)
    .under(sale_id)
    .through((sale_id, now))
    .limit(batch_size)
    .keys()
  for key in expired {
    invariant keeps_terms(old state, state), keeps_counts(old state, state)
    invariant adds_only_wanted_offers(old state, state), keeps_purchases(old state, state)
    invariant if (old state).is_fair() { state.is_fair() }

    state.end_offer(key, :lapsed)
  }

  // All that has expired comes back before any of it is offered. Otherwise the next household might
  // get its second choice a moment before its first came free.
  has_more = expired.size == batch_size or offer_free_stock(edit state, sale_id, now, batch_size)
  next = if has_more { some(now + 1ms) } else { state.next_expiry(sale_id) }
  state.deal_at(sale_id, next)
  if next is none { state.move_on(sale_id, :finished) }
}

// Returns whether there's more of the line to search.
//
// Each stock remembers how far down the line it has been passed over. A household that couldn't use
// it then never will, so a unit that comes back starts from there and not from the front.
fn offer_free_stock(edit state: State, sale_id: Str, now: Moment, batch_size: Size) -> Bool {
  proved require state.has_closed(sale_id)
  claim keeps_terms(old state, state), keeps_counts(old state, state)
  claim adds_only_wanted_offers(old state, state), keeps_purchases(old state, state)
  claim if (old state).is_fair() { state.is_fair() }
  claim before State.make_offer(saved, household_id, key, _) {
    is_best_left(key, household_id, saved)
  }

  warehouses = state.warehouses_of(sale_id)
  line_size = state.places.count_under(sale_id)
  var (shelves, start) = free_shelves(state, sale_id, warehouses)
  if start >= line_size { return false }

  // A unit may have to go down the whole line, so each household has to take little work.
  (index, coverages) = (offer.index_of(shelves), warehouses.map(each => each.coverage()))
  end = min(start + batch_size, line_size)
  expires_at = now + Duration.from_seconds(state.sale(sale_id).terms.offer_seconds)

  for position in start + 1..end + 1 {
    invariant every each in warehouses { has_all_free_stock(shelves, state, sale_id, each.id) }
    invariant offer.has_every_shelf(index, shelves)
    invariant keeps_terms(old state, state), keeps_counts(old state, state)
    invariant adds_only_wanted_offers(old state, state), keeps_purchases(old state, state)
    invariant if (old state).is_fair() {
      state.is_fair() and can_deal_after(position - 1, shelves, state, sale_id)
    }

    household_id = state.places.get((sale_id, position)) else panic("the line has no gaps")
    if state.offers.has((sale_id, household_id)) { continue }

    want = want_of(state, sale_id, household_id, coverages)
    at = offer.best_shelf(want, shelves, index) else continue
    edit shelf = shelves[at]
    key = (sale_id, shelf.warehouse, shelf.item)
    state.make_offer(household_id, key, expires_at)
    shelf.free -= 1
    if shelf.free == 0 { state.mark_searched(key, position) }
  }

  for shelf in shelves {
    invariant keeps_terms(old state, state), keeps_counts(old state, state)
    invariant adds_only_wanted_offers(old state, state), keeps_purchases(old state, state)
    invariant if (old state).is_fair() {
      state.is_fair() and can_deal_after(end, shelves, state, sale_id)
    }

    if shelf.free > 0 {
      state.mark_searched((sale_id, shelf.warehouse, shelf.item), end)
    }
  }

  free_shelves(state, sale_id, warehouses).1 < line_size
}

// The free stock, with preferred warehouses first, and how much of the line none of it can go to.
fn free_shelves(state: State, sale_id: Str, warehouses: [Warehouse]) -> (List<Shelf>, Int) {
  claim are_in_stock(result.0, result.1, state, sale_id)
  claim every each in warehouses { has_all_free_stock(result.0, state, sale_id, each.id) }

  var shelves = List<Shelf>(), searched = state.places.count_under(sale_id)
  for done, warehouse in warehouses {
    invariant are_in_stock(shelves, searched, state, sale_id)
    invariant every i in 0..done {
      has_all_free_stock(shelves, state, sale_id, warehouses[i].id)
    }

    rows = state.stocks.all().under((sale_id, warehouse.id)).to_list()
    for at, ((_, _, item), row) in rows {
      invariant every i in 0..done {
        has_all_free_stock(shelves, state, sale_id, warehouses[i].id)
      }

      invariant every i in 0..at { has_shelf_for(rows[i].0, rows[i].1, shelves) }
      invariant are_in_stock(shelves, searched, state, sale_id)

      if row.free() == 0 { continue }
      shelves.push(Shelf { warehouse: warehouse.id, item, free: row.free() })
      searched = min(searched, row.searched)
    }
  }

  (shelves, searched)
}

// Only the first entry counts. If the others' rankings or addresses did, each extra account would
// widen the household's chances.
fn want_of(state: State, sale_id: Str, household_id: Str, coverages: [Coverage]) -> Want {
  proved require state.warehouses.row(sale_id) is some(listed)
    and listed.size == coverages.size
    and every at, each in coverages { each.is_of(listed[at]) }
  claim access.stored_entry(state, sale_id, household_id) is some(entry)
    and result.ranking.size == entry.ranking.size
    and every rank, item in entry.ranking { result.ranking[rank] == item }
  claim every warehouse: Text {
    every item: Text {
      (result.ranking.has(item) and result.warehouses.has(warehouse))
        == state.is_eligible(household_id, (sale_id, warehouse, item))
    }
  }

  first = access.closed_entry(state, sale_id, household_id)
  postcode = first.delivery.postcode_key()
  Want {
    ranking: first.ranking.map(item => copy item[..]),
    warehouses: coverages.filter_map(each => if each.covers(postcode) {
      copy each.warehouse
    } else {
      none
    }),
  }
}

// ## For the claims above

// Nothing that the household ranked higher is free at a warehouse that delivers to it.
spec fn is_best_left(key: StockKey, household_id: Str, state: State) -> Bool {
  first = access.stored_entry(state, key.0, household_id) else return false
  any rank in 0..first.ranking.size {
    first.ranking[rank] == key.2 and every better in 0..rank {
      every warehouse: Text {
        other = (key.0, warehouse, first.ranking[better])
        not (state.stocks.row(other) is some(row)
          and row.free() > 0
          and state.is_eligible(household_id, other))
      }
    }
  }
}

// Nobody up to this position is waiting for a shelf that has stock left.
spec fn can_deal_after(position: Int, shelves: [Shelf], state: State, sale_id: Str) -> Bool {
  every shelf in shelves {
    if shelf.free > 0 {
      state.nobody_waits_for((sale_id, shelf.warehouse, shelf.item), position)
    }
  }
}

spec fn are_in_stock(shelves: [Shelf], searched: Int, state: State, sale_id: Str) -> Bool {
  every shelf in shelves {
    state.stocks.row((sale_id, shelf.warehouse, shelf.item)) is some(row)
      and shelf.free == row.free()
      and searched <= row.searched
  }
}

spec fn has_all_free_stock(shelves: [Shelf], state: State, sale_id: Str, warehouse: Text) -> Bool {
  every key: StockKey {
    if key.0 == sale_id and key.1 == warehouse and state.stocks.row(key) is some(row) {
      has_shelf_for(key, row, shelves)
    }
  }
}

spec fn has_shelf_for(key: StockKey, row: Stock, shelves: [Shelf]) -> Bool {
  row.free() == 0 or any shelf in shelves {
    shelf.warehouse == key.1 and shelf.item == key.2 and shelf.free >= row.free()
  }
}
