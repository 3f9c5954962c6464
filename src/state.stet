// The stored data. rules.stet has the rules that every change to it has to follow.
part rules, dealing_specs, fairness

import error
import server/private_rows { Private }
import server/saved_state { Tx }
import server/store
import ./access
import ./address/names
import ./delivery { Delivery }
import ./entry { Entry }
import ./household { Match, Review }
import ./lottery
import ./offer { Offer, Status, status_name }
import ./sale { Phase, Sale }
import ./stock { Stock, StockKey, Units, Warehouse }

pub type EntryKey = (Text, Text)  // a sale and an entry, whose ids are in order of time

pub data Deals {}
pub data SaleIndexes { closes: store.Due, next_deal: store.Due<Deals> }

pub SaleIndexes is store.Indexes<Text, Sale> {
  fn add_keys(edit self, _id: Text, sale: Sale) {
    if sale.phase is :open { @closes.add(sale.terms.closes_at) }
    @next_deal.add(sale.next_deal)
  }
}

pub data EntryIndexes { account: store.Index<(Text, Text)> }

pub EntryIndexes is store.Indexes<EntryKey, Private<Entry>> {
  fn add_keys(edit self, key: EntryKey, entry: Private<Entry>) {
    @account.add_unique((key.0, entry.owner))
  }
}

pub data MatchIndexes { group: store.Index<(Text, Text)> }

pub MatchIndexes is store.Indexes<EntryKey, Match> {
  fn add_keys(edit self, key: EntryKey, found: Match) { @group.add((key.0, found.group)) }
}

pub data ReviewIndexes { is_decided: store.Index<(Text, Int)> }

pub ReviewIndexes is store.Indexes<EntryKey, Review> {
  fn add_keys(edit self, key: EntryKey, review: Review) {
    @is_decided.add((key.0, if review.decision is none { 0 } else { 1 }))
  }
}

// `firsts` has each household once, by its first entry.
pub data MembershipIndexes { household: store.Index<(Text, Text)>, firsts: store.Index<Text> }

pub MembershipIndexes is store.Indexes<EntryKey, Text> {
  fn add_keys(edit self, key: EntryKey, household_id: Text) {
    @household.add((key.0, household_id))
    if household_id == key.1 { @firsts.add(key.0) }
  }
}

// A household can't be saved at two positions.
pub data PlaceIndexes { household: store.Index<(Text, Text)> }

pub PlaceIndexes is store.Indexes<(Text, Int), Text> {
  fn add_keys(edit self, key: (Text, Int), household_id: Text) {
    @household.add_unique((key.0, household_id))
  }
}

// Only open offers are in `expiry`, and `purchases` leaves out the canceled ones.
pub data OfferIndexes {
  expiry: store.Index<(Text, Moment)>,
  purchases: store.Index<Text>,
  purchase_status: store.Index<(Text, Text)>,
}

pub OfferIndexes is store.Indexes<EntryKey, Offer> {
  fn add_keys(edit self, key: EntryKey, offer: Offer) {
    if offer.status is :open { @expiry.add((key.0, offer.expires_at)) }
    if offer.is_sold() { @purchases.add(key.0) }
    if offer.status is :purchased | :shipped | :canceled(_) {
      @purchase_status.add((key.0, status_name(offer.status)))
    }
  }
}

// Every key begins with a sale's id.
pub type State {
  pub sales: store.Table<Text, Sale, store.InMemory, SaleIndexes> = store.Table(),
  pub warehouses: store.Table<Text, List<Warehouse>> = store.Table(),  // in order of preference
  pub stocks: store.Table<StockKey, Stock> = store.Table(),
  pub entries: store.Table<EntryKey, Private<Entry>, store.InMemory, EntryIndexes> = store.Table(),
  pub matches: store.Table<EntryKey, Match, store.InMemory, MatchIndexes> = store.Table(),
  pub reviews: store.Table<EntryKey, Review, store.InMemory, ReviewIndexes> = store.Table(),
  // each entry's household
  pub memberships: store.Table<EntryKey, Text, store.InMemory, MembershipIndexes> = store.Table(),
  // the household at each position of the draw, counting from 1
  pub places: store.Table<(Text, Int), Text, store.InMemory, PlaceIndexes> = store.Table(),
  // by household, so that none has two
  pub offers: store.Table<EntryKey, Offer, store.InMemory, OfferIndexes> = store.Table(),
  // by household, for those whose address the shop has corrected
  pub deliveries: store.Table<EntryKey, Private<Delivery>> = store.Table(),
}

pub State is store.Tables

pub const database = saved_state.Database<State>.new()

// For an id that's known to be a sale's.
pub fn State.sale(self, sale_id: Str) -> Sale {
  @sales.get(sale_id) else panic("a sale is never removed")
}

pub fn State.warehouses_of(self, sale_id: Str) -> List<Warehouse> {
  @warehouses.get(sale_id) else panic("a sale is saved with its warehouses")
}

pub fn State.is_in(self, sale_id: Str, phase: Phase) -> Bool { @sales.get(sale_id)?.phase == phase }

pub fn State.check_is_in(self, sale_id: Str, phase: Phase) {
  sale = error.found(@sales.get(sale_id))
  if sale.phase != phase {
    fail error.conflict("that needs the phase {phase}, and it's {sale.phase}", code: "wrong_phase")
  }
}

pub fn State.check_has_reached(self, sale_id: Str, phase: Phase) {
  if not error.found(@sales.get(sale_id)).has_reached(phase) {
    fail error.conflict("the sale hasn't reached the phase {phase}", code: "wrong_phase")
  }
}

pub fn State.undecided_count(self, sale_id: Str) -> Int {
  @reviews.count_by(it => it.is_decided, (sale_id, 0))
}

pub fn State.household_count(self, sale_id: Str) -> Int {
  @memberships.count_by(it => it.firsts, sale_id)
}

pub fn State.position_of(self, sale_id: Str, household_id: Str) -> Int? {
  ((_, position), _) = try @places.find(it => it.household, (sale_id, household_id))
  position
}

pub fn State.move_on(edit self, sale_id: Str, phase: Phase) {
  var sale = @sale(sale_id)
  sale.phase = phase
  @sales.put(sale_id, sale)
}

pub fn State.deal_at(edit self, sale_id: Str, time: Moment?) {
  var sale = @sale(sale_id)
  sale.next_deal = time
  @sales.put(sale_id, sale)
}

fn State.stock(self, key: StockKey) -> Stock {
  @stocks.get(key) else panic("stock is never removed")
}

pub fn State.offer(self, key: EntryKey) -> Offer {
  @offers.get(key) else panic("an offer is never removed")
}

pub fn State.mark_searched(edit self, key: StockKey, position: Int) {
  row = @stock(key)
  @stocks.put(key, Stock { ..row, searched: max(row.searched, position) })
}

pub fn State.make_offer(edit self, household_id: Str, key: StockKey, expires_at: Moment) {
  row = @stock(key)
  if row.free() == 0 { panic("only free stock is offered") }
  @stocks.put(key, Stock { ..row, held: row.held + 1 })
  @offers.insert((key.0, household_id), Offer { stock: key, expires_at })
}

pub fn State.end_offer(edit self, key: EntryKey, status: Status) {
  require status is :purchased | :declined | :lapsed

  offer = @offer(key)
  if offer.status is not :open { panic("an offer ends only once") }
  row = @stock(offer.stock)
  sold = if status is :purchased { row.sold + 1 } else { row.sold }
  @stocks.put(offer.stock, Stock { ..row, held: row.held - 1, sold })
  @offers.put(key, Offer { ..offer, status })
}

pub fn State.settle(edit self, key: EntryKey, status: Status, now: Moment) {
  require status is :shipped | :canceled(_)

  offer = @offer(key)
  if offer.status is not :purchased { panic("a purchase is settled only once") }
  @offers.put(key, Offer { ..offer, status })

  :canceled(cancellation) = status else return
  row = @stock(offer.stock)
  units = if cancellation.restock { row.units } else { row.units - 1 }
  @stocks.put(offer.stock, Stock { ..row, units, sold: row.sold - 1 })
  if cancellation.restock { @pass_on_free_stock(key.0, now) }
}

// The address belongs to the shopper whose entry counts, and not to the organizer who gave it.
pub fn State.correct_delivery(edit self, key: EntryKey, delivery: Delivery) {
  claim access.stored_corrected_delivery(self, key) == delivery
  claim every other: EntryKey {
    other == key or identical(@deliveries.row(other), (old self).deliveries.row(other))
  }

  first = @entries.get(key) else panic("a closed sale keeps its entries")
  @deliveries.put(key, Private(first.owner, delivery))
}

pub fn State.correct_units(edit self, key: StockKey, units: Units, now: Moment) {
  row = @stock(key)
  if units < row.held + row.sold {
    fail error.conflict("more than that is already held or sold", code: "promised")
  }

  @stocks.put(key, Stock { ..row, units })
  if units > row.units { @pass_on_free_stock(key.0, now) }
}

// Call this when a unit is freed or added. Before the draw, the unit just waits for the first deal.
fn State.pass_on_free_stock(edit self, sale_id: Str, now: Moment) {
  if not @sale(sale_id).has_reached(:offering) { return }
  @move_on(sale_id, :offering)
  @deal_at(sale_id, now)
}

// When the sale's next open offer expires.
pub fn State.next_expiry(self, sale_id: Str) -> Moment? {
  @offers.all_by(it => it.expiry).under(sale_id).limit(1).values().first()?.expires_at
}
