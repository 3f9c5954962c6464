// Who may do what. An entry or a corrected address can only be read through these functions.
import error
import server/http
import server/private_rows { Private, Reader }
import server/saved_state { Tx }
import server/verbs
import ./delivery { Delivery }
import ./entry { Entry }
import ./state { EntryKey, State }

// Each role may also do whatever a lower one may.
pub const shopper_role = 0
pub const reviewer_role = 1
pub const organizer_role = 2

pub type Organizer = verbs.HasRole<Text, organizer_role>

// Who is asking.
pub check Shopper { reader: Reader }

pub fn shopper_for(caller: http.SignedIn<Text>) -> Shopper {
  claim result.reader.owner == caller.id

  Shopper { reader: private_rows.read_as(caller.id) }
}

// Who a change is for.
pub fn writer_for(tx: Tx) -> Shopper {
  claim result.reader.owner == tx.user_id

  Shopper { reader: private_rows.read_as(tx.user_id) }
}

// Returns none if the entry is someone else's.
pub fn Shopper.read(self, stored: Private<Entry>) -> read Entry? { stored.read(@reader) }

pub data OwnEntry { id: Text, entry: Entry }

pub fn Shopper.entry_in(self, state: State, sale_id: Str) -> OwnEntry? {
  claim if result is some(own) { state.entries.row((sale_id, own.id))?.owner == @reader.owner }

  ((_, id), stored) = try state.entries.find(it => it.account, (sale_id, @reader.owner))
  OwnEntry { id, entry: stored.read(@reader) else panic("the index has each entry's owner") }
}

// Where the shopper's purchase goes: their corrected address, or else the one that they entered.
pub fn Shopper.delivery_in(self, state: State, sale_id: Str, own: OwnEntry) -> Delivery {
  claim result == (stored_corrected_delivery(state, (sale_id, own.id)) else own.entry.delivery)
  claim (state.deliveries.row((sale_id, own.id))?.owner else @reader.owner) == @reader.owner

  stored = state.deliveries.get((sale_id, own.id)) else return own.entry.delivery
  stored.read(@reader) else panic("a corrected address belongs to its entry's shopper")
}

// For grouping, the draw and staff, once the entry period is over.
pub fn closed_entry(state: State, sale_id: Str, entry_id: Str) -> Entry {
  claim state.sales.row(sale_id) is some(sale) and sale.phase is not :open
  claim result == stored_entry(state, sale_id, entry_id)

  if state.sale(sale_id).phase is :open { panic("entries are sealed while their sale is open") }
  stored = state.entries.get((sale_id, entry_id)) else panic("a closed sale keeps its entries")
  stored.read(private_rows.read_as(stored.owner)) else panic("a row's owner can read it")
}

// For claims, which never run.
pub spec fn stored_entry(state: State, sale_id: Str, entry_id: Str) -> Entry? {
  stored = try state.entries.row((sale_id, entry_id))
  stored.read(private_rows.read_as(stored.owner))
}

pub spec fn stored_corrected_delivery(state: State, key: EntryKey) -> Delivery? {
  stored = try state.deliveries.row(key)
  stored.read(private_rows.read_as(stored.owner))
}

// Returns none if the household's address hasn't been corrected.
pub fn corrected_delivery(_: Organizer, state: State, key: EntryKey) -> Delivery? {
  claim result == stored_corrected_delivery(state, key)

  stored = try state.deliveries.get(key)
  stored.read(private_rows.read_as(stored.owner)) else panic("a row's owner can read it")
}

// For the rules. Returns none unless the change is an organizer's.
pub fn delivery_seen_by(tx: Tx, stored: Private<Delivery>) -> read Delivery? {
  claim (result is not none) == (tx.role >= organizer_role)

  if not is_for_organizer(tx) { return none }
  stored.read(private_rows.read_as(stored.owner))
}

pub fn check_is_organizer(staff: http.Staff<Text>) {
  if staff.role < organizer_role { fail error.forbidden() }
}

pub fn is_for_organizer(tx: Tx) -> Bool { tx.role >= organizer_role }

// The rules see only a change's own role, and not the caller that its route let in.
pub fn check_is_for_organizer(tx: Tx) {
  if not is_for_organizer(tx) { fail error.forbidden() }
}

// Only staff decide a group, and nobody decides one that has their own entry in it.
pub fn may_decide(state: State, tx: Tx, sale_id: Str, group_id: Str) -> Bool {
  claim if result {
    tx.role >= reviewer_role and every id: Text {
      if state.entries.row((sale_id, id))?.owner == tx.user_id {
        state.matches.row((sale_id, id))?.group != group_id
      }
    }
  }

  if tx.role < reviewer_role { return false }
  own = writer_for(tx).entry_in(state, sale_id) else return true
  state.matches.get((sale_id, own.id))?.group != group_id
}

pub fn check_may_decide(state: State, tx: Tx, sale_id: Str, group_id: Str) {
  if not may_decide(state, tx, sale_id, group_id) {
    fail error.forbidden("another reviewer has to decide your own group", code: "own_group")
  }
}
