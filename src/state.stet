// The stored data, and the rules that every change to it has to follow.
import error
import server/private_rows { Private }
import server/saved_state { Tx }
import server/store
import ./entry { Entry }
import ./household { Match, Review }
import ./sale { Phase, Sale }
import ./stock { Stock, Warehouse }

pub type StockKey = (Text, Text, Text)  // a sale, a warehouse and an item
pub type EntryKey = (Text, Text)        // a sale and an entry, whose ids are in order of time

pub data SaleIndexes { next_step: store.Due }

pub SaleIndexes is store.Indexes<Text, Sale> {
  fn add_keys(edit self, _id: Text, sale: Sale) { @next_step.add(sale.next_step) }
}

pub data EntryIndexes { account: store.Index<(Text, Text)> }

pub EntryIndexes is store.Indexes<EntryKey, Private<Entry>> {
  fn add_keys(edit self, key: EntryKey, entry: Private<Entry>) {
    @account.add_unique((key.0, entry.owner))
  }
}

pub data MatchIndexes { group: store.Index<(Text, Text)> }

pub MatchIndexes is store.Indexes<EntryKey, Match> {
  fn add_keys(edit self, key: EntryKey, found: Match) { @group.add((key.0, found.group)) }
}

pub data ReviewIndexes { is_decided: store.Index<(Text, Int)> }

pub ReviewIndexes is store.Indexes<EntryKey, Review> {
  fn add_keys(edit self, key: EntryKey, review: Review) {
    @is_decided.add((key.0, if review.decision is none { 0 } else { 1 }))
  }
}

// Every key begins with a sale's id.
pub type State {
  pub sales: store.Table<Text, Sale, store.InMemory, SaleIndexes> = store.Table(),
  pub warehouses: store.Table<Text, List<Warehouse>> = store.Table(),  // in order of preference
  pub stocks: store.Table<StockKey, Stock> = store.Table(),
  pub entries: store.Table<EntryKey, Private<Entry>, store.InMemory, EntryIndexes> = store.Table(),
  pub matches: store.Table<EntryKey, Match, store.InMemory, MatchIndexes> = store.Table(),
  pub reviews: store.Table<EntryKey, Review, store.InMemory, ReviewIndexes> = store.Table(),
}

pub State is store.Tables

pub const database = saved_state.Database<State>.new()

pub fn State.warehouses_of(self, sale_id: Str) -> List<Warehouse> {
  @warehouses.get(sale_id) else panic("a sale is saved with its warehouses")
}

pub fn State.is_in(self, sale_id: Str, phase: Phase) -> Bool { @sales.get(sale_id)?.phase == phase }

pub fn State.check_is_in(self, sale_id: Str, phase: Phase) {
  sale = error.found(@sales.get(sale_id))
  if sale.phase != phase {
    fail error.conflict("that needs the phase {phase}, and it's {sale.phase}", code: "wrong_phase")
  }
}

pub fn State.check_has_reached(self, sale_id: Str, phase: Phase) {
  if not error.found(@sales.get(sale_id)).has_reached(phase) {
    fail error.conflict("the sale hasn't reached the phase {phase}", code: "wrong_phase")
  }
}

pub fn State.move_on(edit self, sale_id: Str, phase: Phase, next_step: Moment? = none) {
  var sale = @sales.get(sale_id) else panic("a sale is never removed")
  sale.phase = phase
  sale.next_step = next_step
  @sales.put(sale_id, sale)
}

pub State is saved_state.Stored {
  keeps_members = true
  keeps_jobs = true

  fn rules(before: State, after: State, edit tx: Tx) {
    // A new table won't compile until it's listed here.
    State { sales, warehouses, stocks, entries, matches, reviews } = after

    terms_are_fixed = sales.all_changes(before.sales, (_, was, now) => {
      was is none or now?.terms == was?.terms
    })
      and warehouses.all_old_rows(before.warehouses, _ => false)
      and stocks.all_old_rows(before.stocks, _ => false)
    tx.guard_rule("a sale's terms are fixed", terms_are_fixed)

    phases_in_order = sales.all_changes(before.sales, (_, was, now) => match (was, now) {
      (none, some(sale)) => sale.phase is :open
      (some(earlier), some(sale)) => 0 <= Int(sale.phase) - Int(earlier.phase) <= 1
      (_, none) => false
    })

    tx.guard_rule("a sale goes through its phases in order", phases_in_order)

    entries_are_sealed = entries.all_changes(before.entries, ((sale_id, _), was, now) => {
      before.sales.get(sale_id) is some(sale)
        and sale.takes_entries(tx.now)
        and (was?.owner else tx.user_id) == tx.user_id
        and (now?.owner else tx.user_id) == tx.user_id
    })

    tx.guard_rule("only its shopper changes an entry, and only before closing", entries_are_sealed)

    groups_are_frozen = matches.all_changes(
      before.matches,
      (key, _, _) => before.is_in(key.0, :grouping),
    )
      and reviews.all_changes(before.reviews, (key, _, _) => {
        before.is_in(key.0, :grouping) or before.is_in(key.0, :review)
      })

    tx.guard_rule("groups change only before they're frozen", groups_are_frozen)
  }
}
